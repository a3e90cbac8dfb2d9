// A round of the drill: up to ten questions, each chosen in the light of those before it.
import random
import ./attempt { Attempt, Reply }
import ./evidence { Evidence }
import ./facts { FactId }
import ./notebook { Notebook }
import ./problems { rests_on }
import ./questions { Answer }
import ./schedule { Situation }

pub const round_length = 10

pub type Round {
  // This is none once the round is over.
  pub readonly current: Attempt? = none,
  pub readonly finished: List<Attempt> = [],
  rng: random.Rng,
}

pub fn Round.new(evidence: Evidence, notebook: Notebook, now: Moment, seed: Int) -> Round {
  var round = Round { rng: random.new(seed) }
  round.go_on(evidence, notebook, now)
  round
}

pub fn Round.reply(edit self, choice: Answer?) -> Reply? {
  if edit @current is some(attempt) { attempt.reply(choice) } else { none }
}

// Moves to the next question. If the current one was never answered, it doesn't count.
pub fn Round.go_on(edit self, evidence: Evidence, notebook: Notebook, now: Moment) {
  claim if @current is some(attempt) {
    rests_on(attempt.card.problem, evidence)
      and every probe in attempt.probes { rests_on(probe.problem, evidence) }
  }

  if @current.take() is some(attempt) and not attempt.replies.is_empty() { @finished.push(attempt) }
  if @finished.size >= round_length { return }

  // A question may be asked again if the canon has since changed its facts.
  asked = @finished.flat_map(done => done.replies.map(reply => reply.card.problem))
  situation = Situation {
    evidence,
    notebook,
    now,
    asked: asked.filter(problem => notebook.is_current(problem)),
    traced: @forgotten_in(notebook),
  }

  pick = situation.pick(edit @rng) else return
  @current = Attempt(evidence, pick, edit @rng)
}

// The facts that this round's misses were traced to, apart from any that have changed since.
pub fn Round.forgotten_in(self, notebook: Notebook) -> List<FactId> {
  slips = @finished.flat_map(attempt => attempt.slips()).filter(slip => notebook.is_current(slip))
  Set.of(slips.map(slip => slip.question.facts[0])).keys()
}

pub fn Round.score(self) -> Int { @finished.count(attempt => attempt.is_right()) }
