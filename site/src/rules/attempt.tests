import random
import ./facts { Fact }
import ./helpers { born, canon_of, fact_at, parent, problem_in }
import ./questions { Kind }

const cousins = canon_of([parent(2, 4), parent(1, 2), parent(1, 3), parent(3, 5)])

fn attempt_on(kind: Kind, positions: [Int]) -> Attempt {
  var rng = random.new(1)
  evidence = Evidence(cousins)
  question = problem_in(cousins, kind, positions).question
  problem = pose(evidence, question) else panic("it has just been posed")
  Attempt(evidence, Notebook(cousins), Pick { problem, reason: :unseen }, edit rng)
}

fn Attempt.forgotten(self) -> List<FactId> { @slips().flat_map(slip => slip.question.facts) }

test "a right answer ends the attempt, and a second reply is ignored" {
  var attempt = attempt_on(:kinship(2), [0, 1, 2, 3])
  _ = attempt.reply(attempt.card.problem.finding.answer)
  expect attempt.is_right() and attempt.waiting() is none
  expect attempt.reply(none) is none and attempt.forgotten() == []
}

test "a miss asks each fact from the bottom up, and blames only the one that slips" {
  var attempt = attempt_on(:kinship(2), [0, 1, 2, 3]), asked = List<FactId>()
  _ = attempt.reply(none)
  while attempt.waiting() is some(probe) {
    id = probe.problem.question.facts[0]
    asked.push(id)
    _ = attempt.reply(if id == fact_at(2) { none } else { probe.problem.finding.answer })
  }

  expect asked == [0, 1, 3, 2].map(fact_at)
  expect not attempt.is_right() and attempt.forgotten() == [fact_at(2)]
}

test "an attempt stands until an edit revises, contradicts or outdates its chain" {
  // The search only asks about these two cousins this way round.
  attempt = attempt_on(:kinship(2), [3, 2, 1, 0])
  var unrelated = cousins, revised = cousins, contradicted = cousins, closer = cousins
  _ = unrelated.add_fact(Fact { statement: born(1, 10) })
  revised.replace_fact(fact_at(2), Fact { statement: parent(9, 3) })
  _ = contradicted.add_fact(Fact { statement: parent(5, 3) })
  _ = closer.add_fact(Fact { statement: parent(2, 5) })
  stands = [unrelated, revised, contradicted, closer].map(it => attempt.still_stands(Evidence(it)))
  expect stands == [true, false, false, false]
}

test "a bare fact that's missed isn't asked again at once" {
  var attempt = attempt_on(:recall, [1])
  _ = attempt.reply(none)
  expect attempt.waiting() is none and attempt.forgotten() == [fact_at(1)]
}
