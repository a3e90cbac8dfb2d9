import json
import random
import ./adoption { adopt, start_over }
import ./cards { deal }
import ./deduce { deduce }
import ./evidence { Evidence }
import ./facts { Fact, Statement, Year }
import ./focus { Scope }
import ./helpers {
  all_known, all_problems, born, canon_of, died, fact_at, opened, parent, problem_in, reigned,
  restate, sentences, start, state, study,
}
import ./lessons { Lesson, add_or_strike, answer_all, lesson_of, neutral_dynasty, review }
import ./notebook { Notebook }
import ./questions { Finding, Kind }
import ./schedule { Situation, changed_outside }

test "an answer that changes back is a revision only if the other was shown" {
  var notebook = all_known(canon_of([born(1, 240)]))
  steps: List<(Year, List<Text>)> = [(240, []), (250, ["250"]), (240, ["240"])]
  for (year, revisions) in steps {
    notebook.strike_all(notebook.canon.facts.keys())
    state(edit notebook, born(1, year))
    expect review(edit notebook) == revisions
  }
}

test "a changed answer is called a revision even when it's chosen for a weak fact" {
  var notebook = all_known(canon_of([born(1, 15), died(1, 60)]))
  study(edit notebook, problem_in(notebook.canon, :age, [0, 1]), false, start)
  study(edit notebook, problem_in(notebook.canon, :recall, [0]), false, start)
  notebook.strike(fact_at(1))
  state(edit notebook, died(1, 70))
  expect review(edit notebook) == ["About 55", "70"]
}

test "a changed answer is asked if its chain has a fact of the focus, and otherwise waits" {
  var notebook =
    all_known(canon_of([born(1, 240), reigned(2, 230, 245), reigned(3, 245, 260), born(4, 9)]))
  study(edit notebook, problem_in(notebook.canon, :ruler, [0, 1]), true, start)
  if each(true, false) {
    restate(edit notebook, 0, born(1, 250))
  } else {
    notebook.strike(fact_at(0))
    state(edit notebook, born(1, 250))
  }

  // The reign that used to give the answer, the one that gives it now, and a fact that's in
  // neither.
  cases: List<(Int, Text?, Int)> = [(1, none, 2), (2, "P3", 1), (3, none, 2)]
  (position, asked, waiting) = cases[each(0..3)]
  (evidence, scope) = (Evidence(notebook.canon), Scope.only(Set.of([fact_at(position)])))
  var rng = random.new(1)
  pick = Situation { evidence, notebook, now: start, scope }.pick(edit rng) else panic("it's sound")
  revision = if pick.reason == :revised {
    some(lesson_of(evidence.canon, pick.problem).answer)
  } else {
    none
  }

  expect revision == asked and changed_outside(evidence, notebook, scope).size == waiting
}

test "a new world has nothing to review, though it has the same names" {
  var notebook = all_known(canon_of([born(1, 240), born(2, 300)]))
  if each(true, false) {
    start_over(edit notebook, canon_of([born(1, 250), born(2, 300)]))
  } else {
    _ = adopt(edit notebook, canon_of([died(3, 9)]))
    state(edit notebook, born(1, 250))
  }

  expect notebook.shown.is_empty() and review(edit notebook) == []
}

test "a second parent or reign is no revision, but each that takes another's place is" {
  var notebook = all_known(canon_of([parent(1, 3), reigned(1, 10, 20)]))
  for statement in [parent(2, 3), reigned(1, 30, 40)] { state(edit notebook, statement) }
  expect review(edit notebook) == []

  notebook = all_known(canon_of([parent(1, 3), parent(2, 3)]))
  notebook.strike(fact_at(1))
  expect review(edit notebook) == []
  study(edit notebook, problem_in(notebook.canon, :recall, [0]), true, start)
  notebook.strike(fact_at(0))
  for statement in [parent(4, 3), parent(5, 3)] { state(edit notebook, statement) }
  expect review(edit notebook) == ["P4"]
  expect review(edit notebook) == ["P5"]
  expect review(edit notebook) == []
}

// One of five parents of P9, or of five reigns of P1.
fn one_of_five(is_reign: Bool, number: Int) -> Statement {
  if is_reign {
    reigned(1, Year(20 * number), Year(20 * number + 5))
  } else {
    parent(number + 1, 9)
  }
}

test "a parent or reign replaces just those that were shown before the canon gave it" {
  set_time_limit(120s)
  seed = each(0..400)
  var rng = random.new(seed), notebook = Notebook(canon_of([]))

  // Each answer that hasn't yet been told as the old one, with the canon as it was when shown.
  var untold = Map<Answer, List<Statement>>(), ever_shown = Set<Answer>()
  for _ in 0..16 {
    fact = Fact { statement: one_of_five(seed % 2 == 0, rng.below(5)) }
    ids = notebook.canon.facts.keys()
    if notebook.canon.find_fact(fact.statement) is some(id) {
      notebook.strike(id)
    } else if ids.size >= 2 + seed % 3 or (ids.size > 0 and rng.chance(0.2)) {
      notebook.revise(ids[rng.below(ids.size)], fact)
    } else {
      _ = notebook.add_fact(fact)
    }

    notebook = opened(json.encode(notebook))
    evidence = Evidence(notebook.canon)
    stated = evidence.canon.facts.map((_, it) => it.statement)
    given = stated.filter_map(it => deduce(:recall, [it])?.answer)
    for problem in all_problems(evidence).filter(it => it.question.kind == :recall) {
      answer = problem.finding.answer
      replaced = untold.filter((it, then) => not given.has(it) and not then.has(problem.chain[0]))
      told = deal(evidence, notebook, problem, edit rng).old_answer
      expect told is not some(before) or replaced.has(before)
      expect told is not none or replaced.is_empty() or ever_shown.has(answer)

      // With a focus on just this fact, it's a revision if it has an old answer or was revised.
      scope = Scope.only(Set.of(problem.question.facts))
      asked = all_problems(evidence).filter(it => it.question.kind != :recall)
      pick = Situation { evidence, notebook, now: start, asked, scope }.pick(edit rng)
      is_revised = notebook.standing(problem.question.facts[0], start) == :revised
      expect (pick?.reason == :revised) == (told is not none or is_revised)
      if rng.chance(0.6) { continue }
      study(edit notebook, problem, true, start)
      untold.retain((it, _) => told != it)
      untold[answer] = stated
      ever_shown.add(answer)
    }
  }
}

// What any one, two or three sound dates give, without the search.
fn findings_from_dates(evidence: Evidence) -> List<Finding> {
  dates = evidence.sound.values()
  ones = dates.map(date => [date].list())
  twos = ones.flat_map(chain => dates.map(date => chain + [date]))
  chains = ones + twos + twos.flat_map(chain => dates.map(date => chain + [date]))
  kinds: List<Kind> = [:recall, :age, :elder, :alive]
  kinds.flat_map(kind => chains.filter_map(chain => deduce(kind, chain)?.as_learned()))
}

test "every changed answer is asked at any distance, and no other comparison beyond 12 years" {
  set_time_limit(120s)
  seed = each(0..150)
  var rng = random.new(seed), dates = List<Statement>()
  for person in 1..=4 {
    dates.extend([
      born(person, Year(rng.between(240, 255))),
      died(person, Year(rng.between(250, 275))),
    ])
  }

  var notebook = Notebook(canon_of(dates))
  shown = answer_all(notebook, seed).map(pick => pick.problem)
  for problem in shown { study(edit notebook, problem, true, start) }
  var edited = copy notebook
  for position in Set.of([rng.below(8), rng.below(8)]) {
    (person, year) = (position / 2 + 1, Year(rng.between(190, 330)))
    statement = if position % 2 == 0 { born(person, year) } else { died(person, year) }
    if rng.chance(0.5) {
      edited.revise(fact_at(position), Fact { statement })
    } else {
      edited.strike(fact_at(position))
      state(edit edited, statement)
    }
  }

  if seed % 3 == 0 { _ = adopt(edit notebook, edited.canon) } else { notebook = edited }
  evidence = Evidence(notebook.canon)
  before = Map.of(shown.map(it => it.finding.as_learned()), it => (it.ask, it.answer))
  changed =
    findings_from_dates(evidence).filter(it => (before.get(it.ask) else it.answer) != it.answer)
  expect Set.of(changed_outside(evidence, notebook, :only(Set())))
    == Set.of(changed.map(it => it.ask))

  made = answer_all(notebook, seed)
  reviewed = made.filter(it => it.reason == :revised).map(it => it.problem.finding.as_learned())
  expect changed.filter(it => not reviewed.has(it)) == []
  for problem in made.map(pick => pick.problem) {
    expect deal(evidence, notebook, problem, edit rng).still_stands(evidence)
    if problem.question.kind is not :elder | :alive { continue }
    years = problem.chain.filter_map(date => date.year()).map(year => Int(year)).reversed()
    expect years[1..].any(it => (it - years[0]).abs() <= 12)
      or changed.has(problem.finding.as_learned())
  }
}

test "however the canon is changed, an answer that replaces one that was shown is reviewed" {
  set_time_limit(120s)
  seed = each(0..300)
  is_by_file = seed % 3 == 0
  first = neutral_dynasty(seed)
  var rng = random.new(seed), notebook = Notebook(first), shown = List<Lesson>()
  var stated_when_shown = Map<Lesson, List<Text>>()
  for _ in 0..rng.between(1, 6) {
    for problem in all_problems(Evidence(notebook.canon)) {
      if rng.chance(0.8) { continue }
      study(edit notebook, problem, rng.chance(0.7), start)
      shown.push(lesson_of(notebook.canon, problem))
      stated_when_shown[lesson_of(notebook.canon, problem)] = sentences(notebook.canon)
    }

    var edited = json.decode<Notebook>(json.encode(notebook))
    add_or_strike(edit edited, first, edit rng)
    if is_by_file { _ = adopt(edit notebook, edited.canon) } else { notebook = edited }
  }

  evidence = Evidence(notebook.canon)
  given = all_problems(evidence).map(problem => lesson_of(evidence.canon, problem))
  stated = sentences(evidence.canon)
  wrong = shown.filter(it => not given.has(it) and not stated.any(words => it.fact == words))
  owed = wrong.filter(lesson => {
    others = given.filter(it => it.question == lesson.question)
    shown.last_where(it => it.question == lesson.question) == lesson
      and others.any(
        it => it.fact is not some(words)
          or not (shown.has(it) or stated_when_shown[lesson].has(words))
      )
  })

  revisions = answer_all(notebook, seed).filter(pick => pick.reason == :revised)
  reviewed = revisions.map(pick => lesson_of(evidence.canon, pick.problem).question)
  expect owed.filter(lesson => not reviewed.has(lesson.question)) == []

  // Nothing else is called a revision, apart from the facts that a file changes.
  expect is_by_file or reviewed.all(question => wrong.any(it => it.question == question))
}
