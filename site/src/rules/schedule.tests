import random
import ./canon { Canon }
import ./facts { Fact, Statement }
import ./helpers {
  all_known, all_problems, born, canon_of, died, fact_at, parent, problem_in, reigned, restate,
  start, study,
}
import ./invent { invent }
import ./lessons { answer_all, lesson_of, retold }
import ./questions { Ask }
import ./sample { sample_canon }

const world = canon_of([born(1, 15), died(1, 60), reigned(2, 10, 30), born(3, 20), parent(4, 5)])

test "an empty canon has nothing to ask" { expect answer_all(Notebook(canon_of([])), 1) == [] }

test "every fact is met before any is merely practised" {
  made = answer_all(Notebook(world), each(0..10))
  first_meetings = made.filter(pick => pick.reason == :unseen)
  expect made.starts_with(first_meetings)
  expect Set.of(first_meetings.flat_map(pick => pick.problem.question.facts)).size == 5
}

test "kinship takes turns with dates" {
  evidence = Evidence(sample_canon())
  notebook = Notebook(evidence.canon)
  var rng = random.new(each(0..5)), asked = List<Problem>()
  for _ in 0..4 {
    pick = Situation { evidence, notebook, now: start, asked }.pick(edit rng)
      else panic("there are many")
    asked.push(pick.problem)
  }

  expect asked.map(problem => problem.question.kind is :kinship(_)) == [true, false, true, false]
}

test "a weak fact is reused in two different questions, and not asked bare" {
  var notebook = all_known(world)
  study(edit notebook, problem_in(world, :recall, [0]), false, start)
  made = answer_all(notebook, each(0..10))
  expect made[..2].all(pick => pick.reason == :weak and pick.problem.question.facts.has(fact_at(0)))
  expect made[..2].all(pick => pick.problem.question.kind != :recall)
  expect made[0].problem.question.kind != made[1].problem.question.kind
  expect made[2].reason == :missed
}

test "a revised fact is asked bare, and then come the questions that it reset" {
  var notebook = all_known(world)
  reset = [problem_in(world, :age, [0, 1]), problem_in(world, :ruler, [0, 2])]
  for problem in reset { study(edit notebook, problem, true, start) }
  restate(edit notebook, 0, born(1, 16))
  made = answer_all(notebook, each(0..10))
  expect made[..4].map(pick => pick.reason) == [:revised, :revised, :revised, :practice]
  expect made[0].problem.finding.answer == :year(16)
  expect Set.of(made[1..3].map(pick => pick.problem.question))
    == Set.of(reset.map(it => it.question))
}

test "facts come due the next day" {
  expect answer_all(all_known(world), 1, now: start + 23h)[0].reason == :practice
  expect answer_all(all_known(world), 1, now: start + 24h)[0].reason == :due
}

test "whatever was answered from a revised fact is reviewed, if the drill still asks it" {
  set_time_limit(120s)
  seed = each(0..60)
  var rng = random.new(seed), notebook = Notebook(invent(seed, size: 7))
  before = copy notebook.canon
  answered = all_problems(Evidence(before))
  for problem in answered { study(edit notebook, problem, true, start) }
  for _ in 0..rng.between(1, 3) {
    id = before.facts.keys()[rng.below(before.facts.size)]
    statement = retold(notebook, notebook.canon.facts[id].statement, edit rng)
    if notebook.canon.find_fact(statement) is none { notebook.revise(id, Fact { statement }) }
  }

  evidence = Evidence(notebook.canon)
  offered = Set.of(all_problems(evidence).map(problem => problem.finding.ask))
  reset = answered.filter(problem => not notebook.is_current(problem))

  // An untouched parent or reign doesn't stand in for one that has been revised and contradicted.
  askable = reset.filter(problem => {
    problem.finding.ask is not :parent_of(_) | :reign_of(_, _)
      or evidence.sound.has(problem.question.facts[0])
  })

  owed = askable.map(problem => problem.finding.ask).filter(ask => offered.has(ask))

  // Each is picked in a round of its own, so the review only ends once they're all on record.
  var reviewed = List<Ask>()
  while Situation { evidence, notebook, now: start }.pick(edit rng) is some(pick)
      and pick.reason == :revised {
    reviewed.push(pick.problem.finding.ask)
    study(edit notebook, pick.problem, true, start)
    expect reviewed.size <= answered.size
  }

  expect owed.filter(ask => not reviewed.has(ask)) == []
}

// A family that intermarries, and has no contradictions.
fn sound_family(edit rng: Rng) -> Canon {
  var links = List<Statement>()
  for child in 3..=9 {
    for _ in 0..2 {
      links.push(parent(rng.between(max(1, child - 4), child - 1), child))
    }
  }

  canon_of(links)
}

test "a weak or revised link is chosen for, and mended by, just the answers that need it" {
  set_time_limit(120s)
  var rng = random.new(each(0..60))
  var notebook = Notebook(sound_family(edit rng))
  position = rng.below(notebook.canon.facts.size)
  (id, canon) = (fact_at(position), copy notebook.canon)
  if rng.chance(0.5) {
    study(edit notebook, problem_in(canon, :recall, [position]), false, start)
  } else {
    for fact in [Fact { statement: parent(10, 9) }, canon.facts[id]] { notebook.revise(id, fact) }
  }

  // An answer needs the link unless a canon without it gives that answer too.
  var without = copy canon
  without.remove_fact(id)
  needless = all_problems(Evidence(without)).map(problem => lesson_of(canon, problem))
  for problem in problems_using(Evidence(canon), id) {
    var after = copy notebook
    study(edit after, problem, true, start)
    expect (after.facts[id] == notebook.facts[id]) == needless.has(lesson_of(canon, problem))
  }

  made = answer_all(notebook, rng.below(100))
  for pick in made.filter(it => it.reason is :weak | :revised) {
    expect not needless.has(lesson_of(canon, pick.problem))
  }

  asked = made.map(pick => lesson_of(canon, pick.problem).question)
  expect needless.all(lesson => asked.has(lesson.question))
}

test "siblings whose links are all weak are still asked about, as practice" {
  canon = canon_of([parent(1, 3), parent(1, 4), parent(2, 3), parent(2, 4)])
  var notebook = Notebook(canon)
  for i in 0..4 {
    study(edit notebook, problem_in(canon, :recall, [i]), false, start)
  }

  evidence = Evidence(canon)
  asked = all_problems(evidence).filter(problem => problem.chain.size == 1)
  var rng = random.new(1)
  expect Situation { evidence, notebook, now: start, asked }.pick(edit rng)?.reason == :practice
}
