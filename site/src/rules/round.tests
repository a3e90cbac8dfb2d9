import ./facts { Fact }
import ./problems { pose }
import ./questions { recall_of }
import ./sample { sample_canon }
import ./helpers { Sketch, born, canon_of, died, fact_at, parent, reigned, sketched, start }

// Plays a round as an editor who knows everything but the forgotten facts.
fn play(edit notebook: Notebook, forgotten: [FactId], seed: Int) -> Round {
  evidence = Evidence(notebook.canon)
  var round = Round(evidence, notebook, start, seed)
  while round.current is some(attempt) {
    if attempt.waiting() is some(card) {
      is_known = not card.problem.question.facts.any(id => forgotten.has(id))
      reply = round.reply(if is_known { card.problem.finding.answer } else { none })
      notebook.record(card.problem, reply?.is_right() else false, start)
    } else {
      round.go_on(evidence, notebook, start)
    }
  }

  round
}

test "the one forgotten fact is found, and the next question reuses it" {
  world = [born(1, 15), died(1, 60), reigned(2, 10, 30), born(3, 20), parent(2, 1), parent(2, 3)]
  var notebook = Notebook(canon_of(world))
  round = play(edit notebook, [fact_at(0)], each(0..20))
  expect round.forgotten_in(notebook) == [fact_at(0)]
  expect notebook.facts.filter((_, memory) => memory is :weak(_)).keys() == [fact_at(0)]

  missed = round.finished.find_where(attempt => not attempt.is_right()) else panic("one is missed")
  (first, next) = (round.finished[missed].card.problem, round.finished[missed + 1].card.problem)
  expect next.question.facts.has(fact_at(0)) and next.question != first.question
}

test "a fact that has just slipped is reused ahead of the revised facts that are waiting" {
  world = [born(1, 15), died(1, 60), reigned(2, 10, 30), born(3, 200), died(3, 260)]
  var notebook = Notebook(canon_of([]))
  for statement in world { _ = notebook.add_for_review(Fact { statement }) }
  round = play(edit notebook, [fact_at(0)], each(0..20))
  missed = round.finished.find_where(attempt => not attempt.is_right()) else panic("one is missed")
  expect round.finished[missed + 1].card.problem.question.facts.has(fact_at(0))
}

test "a weak or revised fact comes before all that's new" {
  var notebook = Notebook(sample_canon())
  evidence = Evidence(notebook.canon)
  id = evidence.sound.keys()[each(0, 20, 40)]
  if each(true, false) {
    notebook.record(pose(evidence, recall_of(id)) else panic("it's sound"), false, start)
  } else {
    statement = evidence.sound[id]
    notebook.strike(id)
    _ = notebook.add_for_review(Fact { statement })
  }

  shaky = notebook.facts.keys()[0]
  round = play(edit notebook, [], each(0..3))
  expect round.finished.size == 10
  expect round.finished[0].card.problem.question.facts.has(shaky)
}

test "a round ends, repeats no question, and blames only forgotten facts" (
  sketches: List<Sketch>,
  gaps: List<u8>,
  seed: u8,
) {
  var notebook = Notebook(canon_of(sketches.first_items(10).map(sketched)))
  forgotten = gaps.first_items(3).map(gap => fact_at(gap % 10))
  round = play(edit notebook, forgotten, seed)
  expect round.finished.size <= 10
  expect round.finished.is_empty() == Evidence(notebook.canon).sound.is_empty()
  expect Set.of(round.finished.map(it => it.card.problem.question)).size == round.finished.size
  expect round.forgotten_in(notebook).all(id => forgotten.has(id))
  expect notebook.facts.all(
    (id, memory) => (memory is :weak(_)) == round.forgotten_in(notebook).has(id)
  )
}
