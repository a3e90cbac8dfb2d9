// One question from start to finish. After a miss, each supporting fact is asked by itself.
import random { Rng }
import ./cards { Card, deal, is_fair, is_honest, tempts }
import ./evidence { Evidence }
import ./facts { FactId }
import ./notebook { Notebook }
import ./problems { Problem, pose, rests_on }
import ./questions { Answer, Ask, Finding, Question, recall_of }
import ./schedule { Pick, Reason }

// The choice is none for "I don't know".
pub data Reply { card: Card, choice: Answer? }

pub fn Reply.is_right(self) -> Bool { @card.is_right(@choice) }

pub type Attempt {
  pub readonly reason: Reason,
  pub readonly card: Card,
  // A card for each supporting fact. A question that is one bare fact has none.
  pub readonly probes: List<Card>,
  // The reply to the question, and then those to the probes.
  pub readonly replies: List<Reply> = [],
}
  claim @replies.size <= @probes.size + 1
  claim every i, reply in @replies {
    reply.card == if i == 0 { @card } else { @probes[i - 1] }
  }

pub fn Attempt.new(evidence: Evidence, notebook: Notebook, pick: Pick, edit rng: Rng) -> Attempt {
  proved require rests_on(pick.problem, evidence)
  spec question = pick.problem.question
  claim result.card.problem == pick.problem and result.replies.is_empty()
  claim every probe in result.probes { rests_on(probe.problem, evidence) }
  claim result.gives_old_answers(evidence, notebook)
  claim question.kind == :recall or every id in question.facts {
    any probe in result.probes { probe.problem.question == recall_of(id) }
  }

  var probes = List<Card>()
  if pick.problem.question.kind != :recall {
    for id in probing_order(pick.problem.question) {
      bare = pose(evidence, recall_of(id)) else panic("a sound fact can always be recalled")
      probes.push(deal(evidence, notebook, bare, edit rng))
    }
  }

  Attempt { reason: pick.reason, card: deal(evidence, notebook, pick.problem, edit rng), probes }
}

pub spec fn Attempt.gives_old_answers(self, evidence: Evidence, notebook: Notebook) -> Bool {
  every card in [@card] + @probes {
    is_honest(card, notebook) and tempts(card, evidence, notebook)
  }
}

// Each branch of a family is asked from the bottom up, so no probe names the answer to a later one
// on that branch.
fn probing_order(question: Question) -> List<FactId> {
  claim every id in question.facts { result.has(id) }

  :kinship(up) = question.kind else return question.facts
  question.facts[..up] + question.facts[up..].reversed()
}

// The card that's waiting for a reply, or none once the attempt is over.
pub fn Attempt.waiting(self) -> Card? {
  claim if result is some(card) { card == @card or @probes.has(card) }

  // It isn't over until the question is answered and, after a miss, so is every probe.
  claim (result is none) == (@is_right() or @replies.size == @probes.size + 1)

  first = @replies.first() else return @card
  if first.is_right() { none } else { @probes.get(@replies.size - 1) }
}

pub fn Attempt.reply(edit self, choice: Answer?) -> Reply? {
  claim result == (old self).waiting().map(card => Reply { card, choice })
  claim if result is some(reply) {
    @replies == old @replies + [reply]
  } else {
    identical(self, old self)
  }

  reply = Reply { card: try @waiting(), choice }
  @replies.push(reply)
  reply
}

// Saves the latest reply. If that's the last, the verdict follows, and gives the answer to the
// question and to each probe that was put.
pub fn Attempt.record_in(self, edit notebook: Notebook, now: Moment) {
  spec has_verdict = @waiting() is none and (old notebook).is_current(@card.problem)
  claim has_verdict or identical(notebook.shown, old notebook.shown)
  claim if has_verdict {
    asked = @card.problem.finding.as_learned()
    notebook.has_shown(asked.ask, asked.answer)
  }

  claim @shows_just_what_was_put(old notebook, notebook)

  latest = @replies.last() else return
  notebook.record(latest.card.problem, latest.is_right(), now)
  if @waiting() is not none or not notebook.is_current(@card.problem) { return }
  for reply in @replies[1..] { notebook.show(reply.card.problem) }
  notebook.show(@card.problem)
}

spec fn Attempt.shows_just_what_was_put(self, before: Notebook, after: Notebook) -> Bool {
  every ask: Ask {
    every answer: Answer {
      if after.has_shown(ask, answer) and not before.has_shown(ask, answer) {
        any reply in @replies {
          reply.card.problem.finding.as_learned() == Finding { ask, answer }
        }
      }
    }
  }
}

pub fn Attempt.is_right(self) -> Bool {
  claim result == (@replies.size > 0 and @replies[0].choice == @card.problem.finding.answer)

  @replies.first()?.is_right() else false
}

// The reply that was given when this fact was asked by itself.
pub fn Attempt.reply_on(self, id: FactId) -> Reply? {
  @replies.first_where(reply => reply.card.problem.question == recall_of(id))
}

// The bare facts that were asked and missed.
pub fn Attempt.slips(self) -> List<Problem> {
  missed = @replies.filter(reply => not reply.is_right()).map(reply => reply.card.problem)
  missed.filter(problem => problem.question.kind == :recall)
}

pub fn Attempt.still_stands(self, evidence: Evidence) -> Bool {
  // Whichever of its cards is shown, no edit has changed or contradicted that card's facts.
  claim if result {
    every card in [@card] + @probes {
      rests_on(card.problem, evidence) and is_fair(card, evidence.canon)
    }
  }

  @card.still_stands(evidence) and @probes.all(probe => probe.still_stands(evidence))
}
