import ./facts { Fact }
import ./problems { pose }
import ./questions { recall_of }
import ./sample { sample_canon }
import ./helpers {
  Sketch, all_problems, born, canon_of, cited, died, fact_at, parent, picks_of, problem_in, reigned,
  sketched, start, study,
}
import ./canon { Canon }

// Plays a round as an editor who knows everything but the forgotten facts.
fn play(edit notebook: Notebook, forgotten: [FactId], seed: Int) -> Round {
  evidence = Evidence(notebook.canon)
  var round = Round(evidence, notebook, start, seed)
  while round.current is some(attempt) {
    if attempt.waiting() is some(card) {
      is_known = not card.problem.question.facts.any(id => forgotten.has(id))
      _ = round.reply(if is_known { card.problem.finding.answer } else { none })
      (round.current else panic("it's still open")).record_in(edit notebook, start)
    } else {
      round.go_on(evidence, notebook, start)
    }
  }

  round
}

test "the one forgotten fact is found, and the next question reuses it" {
  world = [born(1, 15), died(1, 60), reigned(2, 10, 30), born(3, 20), parent(2, 1), parent(2, 3)]
  var notebook = Notebook(canon_of(world))
  round = play(edit notebook, [fact_at(0)], each(0..20))
  expect round.forgotten_in(notebook) == [fact_at(0)]
  expect notebook.facts.filter((_, memory) => memory is :weak(_)).keys() == [fact_at(0)]

  missed = round.finished.find_where(attempt => not attempt.is_right()) else panic("one is missed")
  (first, next) = (round.finished[missed].card.problem, round.finished[missed + 1].card.problem)
  expect next.question.facts.has(fact_at(0)) and next.question != first.question
}

test "a fact that has just slipped is reused ahead of the revised facts that are waiting" {
  world = [born(1, 15), died(1, 60), reigned(2, 10, 30), born(3, 200), died(3, 260)]
  var notebook = Notebook(canon_of([]))
  for statement in world { _ = notebook.add_for_review(Fact { statement }) }
  round = play(edit notebook, [fact_at(0)], each(0..20))
  missed = round.finished.find_where(attempt => not attempt.is_right()) else panic("one is missed")
  expect round.finished[missed + 1].card.problem.question.facts.has(fact_at(0))
}

test "a weak or revised fact comes before all that's new" {
  var notebook = Notebook(sample_canon())
  evidence = Evidence(notebook.canon)
  id = evidence.sound.keys()[each(0, 20, 40)]
  if each(true, false) {
    study(edit notebook, pose(evidence, recall_of(id)) else panic("it's sound"), false, start)
  } else {
    statement = evidence.sound[id]
    notebook.strike(id)
    _ = notebook.add_for_review(Fact { statement })
  }

  shaky = notebook.facts.keys()[0]
  round = play(edit notebook, [], each(0..3))
  expect round.finished.size == 10
  expect round.finished[0].card.problem.question.facts.has(shaky)
}

test "a round ends, repeats no question, and blames only forgotten facts" (
  sketches: List<Sketch>,
  gaps: List<u8>,
  seed: u8,
) {
  var notebook = Notebook(canon_of(sketches.first_items(10).map(sketched)))
  forgotten = gaps.first_items(3).map(gap => fact_at(gap % 10))
  round = play(edit notebook, forgotten, seed)
  expect round.finished.size <= 10
  expect round.finished.is_empty() == Evidence(notebook.canon).sound.is_empty()
  expect Set.of(round.finished.map(it => it.card.problem.question)).size == round.finished.size
  expect round.forgotten_in(notebook).all(id => forgotten.has(id))
  expect notebook.facts.all(
    (id, memory) => (memory is :weak(_)) == round.forgotten_in(notebook).has(id)
  )
}

fn aimed_at(canon: Canon, book: Str) -> Notebook {
  var notebook = Notebook(canon)
  notebook.set_focus(picks_of(canon, [book]))
  notebook
}

test "every question on Book 3 has one of its facts, and they all come up" {
  var notebook = aimed_at(sample_canon(), "Book 3")
  book = notebook.canon.facts.filter((_, fact) => fact.source == "Book 3").keys()
  seed = each(0..5)
  rounds = [play(edit notebook, [], seed), play(edit notebook, [], seed)]
  chains = rounds.flat_map(round => round.finished.map(it => it.card.problem.question.facts))
  expect chains.size == 20 and chains.all(chain => chain.any(id => book.has(id)))
  expect book.all(id => chains.any(chain => chain.has(id)))
}

test "no question on Book 1 uses the birth that another book contradicts" {
  var notebook = aimed_at(sample_canon(), "Book 1")
  wren = notebook.canon.find_character("Wren") else panic("Wren is a Heron")
  for seed in 0..5 {
    chains = play(edit notebook, [], seed).finished.map(it => it.card.problem.chain)
    expect chains.size == 10 and not chains.any(chain => chain.has(:born(wren, 251)))
  }
}

test "an outside fact that a miss is traced to comes back in that round, and not in the next" {
  world = [born(1, 240), born(4, 242), reigned(2, 230, 245), reigned(3, 245, 260)]
  canon = cited(world, ["Book 1", "Book 1", "Book 2", "Book 2"])
  var notebook = aimed_at(canon, "Book 1")
  study(edit notebook, problem_in(canon, :ruler, [0, 2]), false, start)
  seed = each(0..10)
  first = play(edit notebook, [fact_at(2)], seed).finished
  expect first[1].reason == :weak and first[1].card.problem == problem_in(canon, :ruler, [1, 2])
  next = play(edit notebook, [], seed).finished
  expect next.all(it => it.reason != :weak)
  expect (first + next).all(it => it.card.problem.question.kind != :successor)
}

test "a focused round keeps to its book, whatever is weak, revised or missed outside it" (
  sketches: List<(Sketch, Bool)>,
  gaps: List<u8>,
  replaced: List<(u8, Sketch, Bool)>,
  seed: u8,
) {
  drawn = sketches.first_items(10)
  sources: List<Text> = drawn.map(it => if it.1 { "In" } else { "Out" })
  var notebook = Notebook(cited(drawn.map(it => sketched(it.0)), sources))
  forgotten = gaps.first_items(3).map(gap => fact_at(gap % 10))
  _ = play(edit notebook, forgotten, seed)
  for (position, sketch, is_revised) in replaced.first_items(2) {
    id = fact_at(position % 10)
    source = copy (notebook.canon.facts.get(id)?.source else continue)
    fact = Fact { statement: sketched(sketch), source }
    if notebook.canon.find_fact(fact.statement) is not none { continue }
    if is_revised {
      notebook.revise(id, fact)
    } else {
      notebook.strike(id)
      _ = notebook.add_fact(fact)
    }
  }

  notebook.set_focus(Map.of_pairs([(:book("in"), "In")]))
  evidence = Evidence(notebook.canon)
  book = evidence.sound.keys().filter(id => evidence.canon.facts[id].source == "In")
  given = all_problems(evidence)
  round = play(edit notebook, forgotten, seed)
  expect round.finished.is_empty() == book.is_empty()
  for attempt in round.finished {
    problem = attempt.card.problem
    expect problem.question.facts.any(id => book.has(id)) and given.has(problem)
    expect attempt.is_right() or problem.question.facts.all(id => attempt.reply_on(id) is not none)
  }

  // It only ends early once it has asked all that uses the book.
  asked = round.finished.flat_map(it => it.replies.map(reply => reply.card.problem.finding.ask))
  expect round.finished.size == 10 or given.all(problem => {
    asked.has(problem.finding.ask) or not problem.question.facts.any(id => book.has(id))
  })
}
