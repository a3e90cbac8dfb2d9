// A round of the drill: up to ten questions, each chosen in the light of those before it.
import random
import ./attempt { Attempt, Reply }
import ./evidence { Evidence }
import ./facts { FactId }
import ./focus { scope_of }
import ./notebook { Notebook }
import ./problems { Problem, problems_using, rests_on }
import ./questions { Answer }
import ./schedule { Situation }

pub const round_length = 10

pub type Round {
  // This is none once the round is over.
  pub readonly current: Attempt? = none,
  pub readonly finished: List<Attempt> = [],
  // Whether each of those was answered rightly, or none if an edit had withdrawn it.
  pub readonly marks: List<Bool?> = [],
  rng: random.Rng,
}
  claim @marks.size == @finished.size

pub fn Round.new(evidence: Evidence, notebook: Notebook, now: Moment, seed: Int) -> Round {
  claim result.finished.is_empty() and result.has_chosen_well(evidence, notebook)
  claim result.current is not none or has_nothing_to_ask(evidence, notebook)
  claim result.keeps_to_focus(evidence, notebook)
  claim result.current is not some(attempt) or attempt.gives_old_answers(evidence, notebook)

  var round = Round { rng: random.new(seed) }
  round.go_on(evidence, notebook, now)
  round
}

pub fn Round.reply(edit self, choice: Answer?) -> Reply? {
  if edit @current is some(attempt) { attempt.reply(choice) } else { none }
}

// Moves to the next question. If the current one was never answered, it doesn't count.
pub fn Round.go_on(edit self, evidence: Evidence, notebook: Notebook, now: Moment) {
  claim if @current is some(attempt) {
    rests_on(attempt.card.problem, evidence)
      and every probe in attempt.probes { rests_on(probe.problem, evidence) }
  }

  claim @has_chosen_well(evidence, notebook)
  claim @reuses_what_was_forgotten(evidence, notebook)
  claim @keeps_to_focus(evidence, notebook)
  claim @current is not some(attempt) or attempt.gives_old_answers(evidence, notebook)
  claim @current is not none or not @finished.is_empty() or has_nothing_to_ask(evidence, notebook)
  claim @finished
    == old @finished + match old @current {
      some(attempt) if not attempt.replies.is_empty() => [attempt]
      else => []
    }

  // Nobody is marked against facts that have been changed or contradicted under their question.
  claim if old @current is some(attempt) and not attempt.replies.is_empty() {
    rests_on(attempt.card.problem, evidence) or @marks.last() == some(none)
  }

  if @current.take() is some(attempt) and not attempt.replies.is_empty() {
    @marks.push(if attempt.still_stands(evidence) { attempt.is_right() } else { none })
    @finished.push(attempt)
  }

  if @finished.size >= round_length { return }

  situation = Situation {
    evidence,
    notebook,
    now,
    asked: @asked_in(notebook),
    traced: @forgotten_in(notebook),
    scope: scope_of(evidence, notebook.focus),
  }

  prove every problem: Problem { situation.is_fresh(problem) != @has_asked(problem, notebook) }
  prove every id, _ in evidence.sound {
    if situation.scope.has(id) and @has_more_on(id, evidence, notebook) {
      not situation.fresh_problems(id).is_empty()
    }
  }

  prove every id: FactId {
    if @can_mend(id, evidence, notebook) { situation.can_mend(id) }
  }

  pick = situation.pick(edit @rng) else return
  @current = Attempt(evidence, notebook, pick, edit @rng)
}

// A question may be asked again if the canon has since changed its facts.
fn Round.asked_in(self, notebook: Notebook) -> List<Problem> {
  claim if @finished.is_empty() { result.is_empty() }
  claim every problem: Problem {
    result.any(other => other.finding.ask == problem.finding.ask) == @has_asked(problem, notebook)
  }

  asked = @finished.flat_map(done => done.replies.map(reply => reply.card.problem))
  asked.filter(problem => notebook.is_current(problem))
}

// With no focus, every fact is in it.
spec fn is_in_focus(id: FactId, evidence: Evidence, notebook: Notebook) -> Bool {
  scope_of(evidence, notebook.focus).has(id)
}

spec fn uses_focus(problem: Problem, evidence: Evidence, notebook: Notebook) -> Bool {
  notebook.focus.is_empty()
    or any id in problem.question.facts { is_in_focus(id, evidence, notebook) }
}

spec fn has_nothing_to_ask(evidence: Evidence, notebook: Notebook) -> Bool {
  every id, _ in evidence.sound { not is_in_focus(id, evidence, notebook) }
}

spec fn Round.keeps_to_focus(self, evidence: Evidence, notebook: Notebook) -> Bool {
  @current is not some(attempt) or uses_focus(attempt.card.problem, evidence, notebook)
}

// What a round owes its player whenever it moves on.
spec fn Round.has_chosen_well(self, evidence: Evidence, notebook: Notebook) -> Bool {
  match @current {
    // It only ends when it's full, or has asked all that there is to ask on the focus.
    none => @finished.size >= round_length or every id, _ in evidence.sound {
      not (is_in_focus(id, evidence, notebook) and @has_more_on(id, evidence, notebook))
    }
    // Otherwise it asks something new, which needs a weak or revised fact if any question left
    // needs one in the focus.
    some(attempt) => @finished.size < round_length
      and attempt.replies.is_empty()
      and not @has_asked(attempt.card.problem, notebook)
      and every id, _ in evidence.sound {
        if is_in_focus(id, evidence, notebook)
            and is_shaky(notebook, id)
            and @can_mend(id, evidence, notebook) {
          any used in attempt.card.problem.question.facts {
            is_shaky(notebook, used) and attempt.card.problem.needs(used, evidence.family)
          }
        }
      }
  }
}

// While a fact that a miss was traced to is still weak, and a question that needs it and uses the
// focus is left, such a fact is next.
spec fn Round.reuses_what_was_forgotten(self, evidence: Evidence, notebook: Notebook) -> Bool {
  forgotten = @forgotten_in(notebook)
  @current is not some(attempt) or every id in forgotten {
    if notebook.facts.get(id) is some(:weak(_)) and @can_mend(id, evidence, notebook) {
      any used in attempt.card.problem.question.facts { forgotten.has(used) }
    }
  }
}

spec fn is_shaky(notebook: Notebook, id: FactId) -> Bool {
  notebook.facts.get(id) is some(:weak(_) | :revised(_))
}

spec fn Round.has_more_on(self, id: FactId, evidence: Evidence, notebook: Notebook) -> Bool {
  any problem in problems_using(evidence, id) { not @has_asked(problem, notebook) }
}

spec fn Round.can_mend(self, id: FactId, evidence: Evidence, notebook: Notebook) -> Bool {
  any problem in problems_using(evidence, id) {
    problem.needs(id, evidence.family)
      and uses_focus(problem, evidence, notebook)
      and not @has_asked(problem, notebook)
  }
}

spec fn Round.has_asked(self, problem: Problem, notebook: Notebook) -> Bool {
  any done in @finished {
    any reply in done.replies {
      reply.card.problem.finding.ask == problem.finding.ask
        and notebook.is_current(reply.card.problem)
    }
  }
}

// The facts that this round's misses were traced to, apart from any that have changed since.
pub fn Round.forgotten_in(self, notebook: Notebook) -> List<FactId> {
  slips = @finished.flat_map(attempt => attempt.slips()).filter(slip => notebook.is_current(slip))
  Set.of(slips.map(slip => slip.question.facts[0])).keys()
}
