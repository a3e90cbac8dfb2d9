import json
import random
import ./adoption { adopt, start_over }
import ./canon { Canon, Character }
import ./cards { Card, deal }
import ./deduce { deduce }
import ./drafts { FactDraft, draft_of }
import ./facts { Fact, Reign, Statement, Year }
import ./family { Family, links_in }
import ./helpers {
  all_known, all_problems, born, canon_of, died, fact_at, opened, parent, problem_in, reigned,
  restate, saved_before, sentences, start, state, study,
}
import ./invent { invent }
import ./kin { routes_between }
import ./questions { Answer, Ask }
import ./sample { sample_canon }
import ./wording { label, prompt, sentence }

const world = canon_of([born(1, 15), died(1, 60), reigned(2, 10, 30), born(3, 20), parent(4, 5)])

// Answers every pick rightly, until the questions run out, and returns those picks.
fn answer_all(take notebook: Notebook, seed: Int, now: Moment = start) -> List<Pick> {
  evidence = Evidence(notebook.canon)
  var rng = random.new(seed), made = List<Pick>()
  loop {
    asked = made.map(pick => pick.problem)
    pick = Situation { evidence, notebook, now, asked }.pick(edit rng) else return made
    study(edit notebook, pick.problem, true, now)
    made.push(pick)
  }
}

test "an empty canon has nothing to ask" { expect answer_all(Notebook(canon_of([])), 1) == [] }

test "every fact is met before any is merely practised" {
  made = answer_all(Notebook(world), each(0..10))
  first_meetings = made.filter(pick => pick.reason == :unseen)
  expect made.starts_with(first_meetings)
  expect Set.of(first_meetings.flat_map(pick => pick.problem.question.facts)).size == 5
}

test "kinship takes turns with dates" {
  evidence = Evidence(sample_canon())
  notebook = Notebook(evidence.canon)
  var rng = random.new(each(0..5)), asked = List<Problem>()
  for _ in 0..4 {
    pick = Situation { evidence, notebook, now: start, asked }.pick(edit rng)
      else panic("there are many")
    asked.push(pick.problem)
  }

  expect asked.map(problem => problem.question.kind is :kinship(_)) == [true, false, true, false]
}

test "a weak fact is reused in two different questions, and not asked bare" {
  var notebook = all_known(world)
  study(edit notebook, problem_in(world, :recall, [0]), false, start)
  made = answer_all(notebook, each(0..10))
  expect made[..2].all(pick => pick.reason == :weak and pick.problem.question.facts.has(fact_at(0)))
  expect made[..2].all(pick => pick.problem.question.kind != :recall)
  expect made[0].problem.question.kind != made[1].problem.question.kind
  expect made[2].reason == :missed
}

test "a revised fact is asked bare, and then come the questions that it reset" {
  var notebook = all_known(world)
  reset = [problem_in(world, :age, [0, 1]), problem_in(world, :ruler, [0, 2])]
  for problem in reset { study(edit notebook, problem, true, start) }
  restate(edit notebook, 0, born(1, 16))
  made = answer_all(notebook, each(0..10))
  expect made[..4].map(pick => pick.reason) == [:revised, :revised, :revised, :practice]
  expect made[0].problem.finding.answer == :year(16)
  expect Set.of(made[1..3].map(pick => pick.problem.question))
    == Set.of(reset.map(it => it.question))
}

test "facts come due the next day" {
  expect answer_all(all_known(world), 1, now: start + 23h)[0].reason == :practice
  expect answer_all(all_known(world), 1, now: start + 24h)[0].reason == :due
}

// The same kind of statement, with another year, parent or end.
fn retold(notebook: Notebook, statement: Statement, edit rng: Rng) -> Statement {
  people = notebook.canon.characters.keys()
  shift = rng.between(-15, 15)
  match statement {
    :born(person, year) => :born(person, Year(year + shift))
    :died(person, year) => :died(person, Year(year + shift))
    :parent(_, child) => :parent(people[rng.below(people.size)], child)
    :reigned(reign) => :reigned(Reign { ..reign, until: Year(reign.end() - shift.abs()) })
  }
}

test "whatever was answered from a revised fact is reviewed, if the drill still asks it" {
  set_time_limit(120s)
  seed = each(0..60)
  var rng = random.new(seed), notebook = Notebook(invent(seed, size: 7))
  before = copy notebook.canon
  answered = all_problems(Evidence(before))
  for problem in answered { study(edit notebook, problem, true, start) }
  for _ in 0..rng.between(1, 3) {
    id = before.facts.keys()[rng.below(before.facts.size)]
    statement = retold(notebook, notebook.canon.facts[id].statement, edit rng)
    if notebook.canon.find_fact(statement) is none { notebook.revise(id, Fact { statement }) }
  }

  evidence = Evidence(notebook.canon)
  offered = Set.of(all_problems(evidence).map(problem => problem.finding.ask))
  reset = answered.filter(problem => not notebook.is_current(problem))

  // An untouched parent or reign doesn't stand in for one that has been revised and contradicted.
  askable = reset.filter(problem => {
    problem.finding.ask is not :parent_of(_) | :reign_of(_, _)
      or evidence.sound.has(problem.question.facts[0])
  })

  owed = askable.map(problem => problem.finding.ask).filter(ask => offered.has(ask))

  // Each is picked in a round of its own, so the review only ends once they're all on record.
  var reviewed = List<Ask>()
  while Situation { evidence, notebook, now: start }.pick(edit rng) is some(pick)
      and pick.reason == :revised {
    reviewed.push(pick.problem.finding.ask)
    study(edit notebook, pick.problem, true, start)
    expect reviewed.size <= answered.size
  }

  expect owed.filter(ask => not reviewed.has(ask)) == []
}

// What any one, two or three sound dates give, without the search.
fn findings_from_dates(evidence: Evidence) -> List<Finding> {
  dates = evidence.sound.values()
  ones = dates.map(date => [date].list())
  twos = ones.flat_map(chain => dates.map(date => chain + [date]))
  chains = ones + twos + twos.flat_map(chain => dates.map(date => chain + [date]))
  kinds: List<Kind> = [:recall, :age, :elder, :alive]
  kinds.flat_map(kind => chains.filter_map(chain => deduce(kind, chain)?.as_learned()))
}

test "every changed answer is asked at any distance, and no other comparison beyond 12 years" {
  set_time_limit(120s)
  seed = each(0..150)
  var rng = random.new(seed), dates = List<Statement>()
  for person in 1..=4 {
    dates.extend([
      born(person, Year(rng.between(240, 255))),
      died(person, Year(rng.between(250, 275))),
    ])
  }

  var notebook = Notebook(canon_of(dates))
  shown = answer_all(notebook, seed).map(pick => pick.problem)
  for problem in shown { study(edit notebook, problem, true, start) }
  var edited = copy notebook
  for position in Set.of([rng.below(8), rng.below(8)]) {
    (person, year) = (position / 2 + 1, Year(rng.between(190, 330)))
    statement = if position % 2 == 0 { born(person, year) } else { died(person, year) }
    if rng.chance(0.5) {
      edited.revise(fact_at(position), Fact { statement })
    } else {
      edited.strike(fact_at(position))
      state(edit edited, statement)
    }
  }

  if seed % 3 == 0 { _ = adopt(edit notebook, edited.canon) } else { notebook = edited }
  evidence = Evidence(notebook.canon)
  before = Map.of(shown.map(it => it.finding.as_learned()), it => (it.ask, it.answer))
  changed =
    findings_from_dates(evidence).filter(it => (before.get(it.ask) else it.answer) != it.answer)
  expect Set.of(changed_outside(evidence, notebook, :only(Set())))
    == Set.of(changed.map(it => it.ask))

  made = answer_all(notebook, seed)
  reviewed = made.filter(it => it.reason == :revised).map(it => it.problem.finding.as_learned())
  expect changed.filter(it => not reviewed.has(it)) == []
  for problem in made.map(pick => pick.problem) {
    expect deal(evidence, notebook, problem, edit rng).still_stands(evidence)
    if problem.question.kind is not :elder | :alive { continue }
    years = problem.chain.filter_map(date => date.born_by()).map(year => Int(year)).reversed()
    expect years[1..].any(it => (it - years[0]).abs() <= 12)
      or changed.has(problem.finding.as_learned())
  }
}

// A problem as an editor knows it, which is by its words. A child may have two parents, and a ruler
// two reigns, so such an answer holds for as long as its one fact does.
data Lesson { question: Text, answer: Text, fact: Text? }

fn lesson_of(canon: Canon, problem: Problem) -> Lesson {
  ask = problem.finding.ask
  Lesson {
    question: match ask {
      :elder_of(a, b) => "Elder: {[canon.name(a), canon.name(b)].sorted().join(", ")}"
      else => prompt(canon, ask)
    },
    answer: label(canon, ask, problem.finding.answer),
    fact: if ask is :parent_of(_) | :reign_of(_, _) {
      sentence(canon, problem.chain[0])
    } else {
      none
    },
  }
}

// Changes the canon in some way that revises no fact. What's refused is left out.
fn add_or_strike(edit notebook: Notebook, first: Canon, edit rng: Rng) {
  id = first.facts.keys()[rng.below(first.facts.size)]
  (statement, draft) = (first.facts[id].statement, draft_of(first, id))
  var other = Notebook(first)
  other.revise(id, Fact { statement: retold(other, statement, edit rng) }) catch _ {}
  way = rng.below(5)
  if way <= 2 {
    notebook.strike_all(notebook.canon.facts.keys().filter(it => {
      now = draft_of(notebook.canon, it)
      now.kind == draft.kind and now.person == draft.person and now.parent == draft.parent
    }))
  }

  if way == 4 and notebook.canon.find_character(draft.person) is some(person) {
    notebook.remove_character(person)
  }

  entered: List<FactId> = match way {
    0 => []
    4 => other.canon.facts_about(statement.subject())
    else => [id]
  }

  for again in entered {
    _ = FactDraft { ..draft_of(other.canon, again), id: none }.save(edit notebook) catch _ {
      continue
    }
  }
}

test "however the canon is changed, an answer that replaces one that was shown is reviewed" {
  set_time_limit(120s)
  seed = each(0..300)
  is_by_file = seed % 3 == 0

  // A character whom a fact brings back is "they", and the same answers must keep the same words.
  var first = invent(seed, size: 7)
  for id, character in copy first.characters {
    first.change_character(id, Character { ..character, pronouns: :they })
  }

  var rng = random.new(seed), notebook = Notebook(first), shown = List<Lesson>()
  var stated_when_shown = Map<Lesson, List<Text>>()
  for _ in 0..rng.between(1, 6) {
    for problem in all_problems(Evidence(notebook.canon)) {
      if rng.chance(0.8) { continue }
      study(edit notebook, problem, rng.chance(0.7), start)
      shown.push(lesson_of(notebook.canon, problem))
      stated_when_shown[lesson_of(notebook.canon, problem)] = sentences(notebook.canon)
    }

    var edited = json.decode<Notebook>(json.encode(notebook))
    add_or_strike(edit edited, first, edit rng)
    if is_by_file { _ = adopt(edit notebook, edited.canon) } else { notebook = edited }
  }

  evidence = Evidence(notebook.canon)
  given = all_problems(evidence).map(problem => lesson_of(evidence.canon, problem))
  stated = sentences(evidence.canon)
  wrong = shown.filter(it => not given.has(it) and not stated.any(words => it.fact == words))
  owed = wrong.filter(lesson => {
    others = given.filter(it => it.question == lesson.question)
    shown.last_where(it => it.question == lesson.question) == lesson
      and others.any(
        it => it.fact is not some(words)
          or not (shown.has(it) or stated_when_shown[lesson].has(words))
      )
  })

  revisions = answer_all(notebook, seed).filter(pick => pick.reason == :revised)
  reviewed = revisions.map(pick => lesson_of(evidence.canon, pick.problem).question)
  expect owed.filter(lesson => not reviewed.has(lesson.question)) == []

  // Nothing else is called a revision, apart from the facts that a file changes.
  expect is_by_file or reviewed.all(question => wrong.any(it => it.question == question))
}

test "however the canon is changed, the old answer is the one that was shown, and is offered" {
  set_time_limit(120s)
  seed = each(0..120)
  var first = invent(seed, size: 7)
  for id, character in copy first.characters {
    first.change_character(id, Character { ..character, pronouns: :they })
  }

  var rng = random.new(seed), notebook = Notebook(first), shown = List<Lesson>()
  for _ in 0..5 {
    evidence = Evidence(notebook.canon)
    problems = all_problems(evidence)
    given = problems.map(problem => lesson_of(evidence.canon, problem))
    for problem in problems {
      if rng.chance(0.6) { continue }
      card = deal(evidence, notebook, problem, edit rng)
      expect_old_answer(evidence.canon, card, shown, given)
      study(edit notebook, problem, rng.chance(0.7), start)
      shown.push(lesson_of(evidence.canon, problem))
    }

    var edited = json.decode<Notebook>(json.encode(notebook))
    add_or_strike(edit edited, first, edit rng)
    id = edited.canon.facts.keys()[rng.below(edited.canon.facts.size)]
    edited.revise(id, Fact {
      statement: retold(edited, edited.canon.facts[id].statement, edit rng),
    }) catch _ {}

    if seed % 2 == 0 { _ = adopt(edit notebook, edited.canon) } else { notebook = edited }
  }
}

// Judges a card by words alone: those that were `shown`, and those that the canon has `given` now.
fn expect_old_answer(canon: Canon, card: Card, shown: [Lesson], given: [Lesson]) {
  (ask, now) = (card.problem.finding.ask, lesson_of(canon, card.problem))
  earlier = shown.filter(it => it.question == now.question).map(it => it.answer)
  right = given.filter(it => it.question == now.question).map(it => it.answer)
  choices = card.choices.map(choice => label(canon, ask, choice))
  told = card.old_answer.map(answer => label(canon, ask, answer))
  expect Set.of(choices).size == choices.size <= 4 and choices.count(it => right.has(it)) == 1
  if told is some(words) {
    expect earlier.has(words) and not right.has(words) and earlier.last() != now.answer
    expect choices.has(words) or match (card.old_answer, card.problem.finding.answer) {
      (some(:age(before)), :age(age)) => (before - age).abs() == 1
      (some(:kin(kinship)), _) => ask is :relation(a, b)
        and routes_between(Family(links_in(canon)), a, b)
          .any(it => it.kinship().as_named() == kinship)
      else => false
    }
  }

  // With one answer at a time, it's simply the last that was shown, if that's another.
  if ask is not :parent_of(_) | :reign_of(_, _) | :relation(_, _) {
    expect told == if earlier.last() == now.answer { none } else { earlier.last() }
  }
}

// The answers that come up as revisions, which are then on record.
fn review(edit notebook: Notebook) -> List<Text> {
  revisions = answer_all(notebook, 1).filter(pick => pick.reason == :revised)
  for pick in revisions { study(edit notebook, pick.problem, true, start) }
  revisions.map(pick => lesson_of(notebook.canon, pick.problem).answer)
}

test "a changed answer is asked if its chain has a fact of the focus, and otherwise waits" {
  var notebook =
    all_known(canon_of([born(1, 240), reigned(2, 230, 245), reigned(3, 245, 260), born(4, 9)]))
  study(edit notebook, problem_in(notebook.canon, :ruler, [0, 1]), true, start)
  if each(true, false) {
    restate(edit notebook, 0, born(1, 250))
  } else {
    notebook.strike(fact_at(0))
    state(edit notebook, born(1, 250))
  }

  // The reign that used to give the answer, the one that gives it now, and a fact that's in
  // neither.
  cases: List<(Int, Text?, Int)> = [(1, none, 2), (2, "P3", 1), (3, none, 2)]
  (position, asked, waiting) = cases[each(0..3)]
  (evidence, scope) = (Evidence(notebook.canon), Scope.only(Set.of([fact_at(position)])))
  var rng = random.new(1)
  pick = Situation { evidence, notebook, now: start, scope }.pick(edit rng) else panic("it's sound")
  revision = if pick.reason == :revised {
    some(lesson_of(evidence.canon, pick.problem).answer)
  } else {
    none
  }

  expect revision == asked and changed_outside(evidence, notebook, scope).size == waiting
}

test "a second parent or reign is no revision, but each that takes another's place is" {
  var notebook = all_known(canon_of([parent(1, 3), reigned(1, 10, 20)]))
  for statement in [parent(2, 3), reigned(1, 30, 40)] { state(edit notebook, statement) }
  expect review(edit notebook) == []

  notebook = all_known(canon_of([parent(1, 3), parent(2, 3)]))
  notebook.strike(fact_at(1))
  expect review(edit notebook) == []
  study(edit notebook, problem_in(notebook.canon, :recall, [0]), true, start)
  notebook.strike(fact_at(0))
  for statement in [parent(4, 3), parent(5, 3)] { state(edit notebook, statement) }
  expect review(edit notebook) == ["P4"]
  expect review(edit notebook) == ["P5"]
  expect review(edit notebook) == []
}

// One of five parents of P9, or of five reigns of P1.
fn one_of_five(is_reign: Bool, number: Int) -> Statement {
  if is_reign {
    reigned(1, Year(20 * number), Year(20 * number + 5))
  } else {
    parent(number + 1, 9)
  }
}

test "a parent or reign replaces just those that were shown before the canon gave it" {
  set_time_limit(120s)
  seed = each(0..400)
  var rng = random.new(seed), notebook = Notebook(canon_of([]))

  // Each answer that hasn't yet been told as the old one, with the canon as it was when shown.
  var untold = Map<Answer, List<Statement>>(), ever_shown = Set<Answer>()
  for _ in 0..16 {
    fact = Fact { statement: one_of_five(seed % 2 == 0, rng.below(5)) }
    ids = notebook.canon.facts.keys()
    if notebook.canon.find_fact(fact.statement) is some(id) {
      notebook.strike(id)
    } else if ids.size >= 2 + seed % 3 or (ids.size > 0 and rng.chance(0.2)) {
      notebook.revise(ids[rng.below(ids.size)], fact)
    } else {
      _ = notebook.add_fact(fact)
    }

    notebook = opened(json.encode(notebook))
    evidence = Evidence(notebook.canon)
    stated = evidence.canon.facts.map((_, it) => it.statement)
    given = stated.filter_map(it => deduce(:recall, [it])?.answer)
    for problem in all_problems(evidence).filter(it => it.question.kind == :recall) {
      answer = problem.finding.answer
      replaced = untold.filter((it, then) => not given.has(it) and not then.has(problem.chain[0]))
      told = deal(evidence, notebook, problem, edit rng).old_answer
      expect told is not some(before) or replaced.has(before)
      expect told is not none or replaced.is_empty() or ever_shown.has(answer)

      // With a focus on just this fact, it's a revision if it has an old answer or was revised.
      scope = Scope.only(Set.of(problem.question.facts))
      asked = all_problems(evidence).filter(it => it.question.kind != :recall)
      pick = Situation { evidence, notebook, now: start, asked, scope }.pick(edit rng)
      is_revised = notebook.standing(problem.question.facts[0], start) == :revised
      expect (pick?.reason == :revised) == (told is not none or is_revised)
      if rng.chance(0.6) { continue }
      study(edit notebook, problem, true, start)
      untold.retain((it, _) => told != it)
      untold[answer] = stated
      ever_shown.add(answer)
    }
  }
}

test "in an earlier save, a parent who stood beside the one that was shown may replace them" {
  var notebook = Notebook(canon_of([parent(1, 3), parent(2, 3)]))
  study(edit notebook, problem_in(notebook.canon, :recall, [0]), true, start)
  (save, revisions): (Text, List<Text>) =
    each((json.encode(notebook), []), (saved_before(:beside, notebook), ["P2"]))
  notebook = opened(save)
  notebook.strike(fact_at(0))
  expect review(edit notebook) == revisions
}

test "an answer that changes back is a revision only if the other was shown" {
  var notebook = all_known(canon_of([born(1, 240)]))
  steps: List<(Year, List<Text>)> = [(240, []), (250, ["250"]), (240, ["240"])]
  for (year, revisions) in steps {
    notebook.strike_all(notebook.canon.facts.keys())
    state(edit notebook, born(1, year))
    expect review(edit notebook) == revisions
  }
}

test "a changed answer is called a revision even when it's chosen for a weak fact" {
  var notebook = all_known(canon_of([born(1, 15), died(1, 60)]))
  study(edit notebook, problem_in(notebook.canon, :age, [0, 1]), false, start)
  study(edit notebook, problem_in(notebook.canon, :recall, [0]), false, start)
  notebook.strike(fact_at(1))
  state(edit notebook, died(1, 70))
  expect review(edit notebook) == ["About 55", "70"]
}

test "a new world has nothing to review, though it has the same names" {
  var notebook = all_known(canon_of([born(1, 240), born(2, 300)]))
  if each(true, false) {
    start_over(edit notebook, canon_of([born(1, 250), born(2, 300)]))
  } else {
    _ = adopt(edit notebook, canon_of([died(3, 9)]))
    state(edit notebook, born(1, 250))
  }

  expect notebook.shown.is_empty() and review(edit notebook) == []
}

test "progress from an earlier save is reviewed, whether its answer changed before or after" {
  var notebook =
    all_known(canon_of([parent(1, 2), parent(1, 3), parent(2, 4), parent(3, 5), parent(6, 4)]))
  study(
    edit notebook,
    problem_in(notebook.canon, :kinship(2), [3, 1, 0, 2]),
    each(true, false),
    start,
  )
  is_changed_before = each(true, false)
  if is_changed_before { state(edit notebook, parent(6, 5)) }
  notebook = opened(saved_before(:shown, notebook))
  if not is_changed_before {
    expect review(edit notebook) == []
    state(edit notebook, parent(6, 5))
  }

  expect review(edit notebook) == ["Sibling"]

  // Such a save now has progress on both kinships.
  notebook = opened(saved_before(:shown, notebook))
  expect review(edit notebook) == []
  notebook.strike(fact_at(5))
  expect review(edit notebook) == ["First cousin"]
}

test "a question that an earlier save had reset is still reviewed once its fact is replaced" {
  var notebook = all_known(canon_of([born(1, 240)]))
  restate(edit notebook, 0, born(1, 250))
  notebook = opened(saved_before(:shown, notebook))
  notebook.strike(fact_at(0))
  state(edit notebook, born(1, 250))
  expect review(edit notebook) == ["250"]
}

// A family that intermarries, and has no contradictions.
fn sound_family(edit rng: Rng) -> Canon {
  var links = List<Statement>()
  for child in 3..=9 {
    for _ in 0..2 {
      links.push(parent(rng.between(max(1, child - 4), child - 1), child))
    }
  }

  canon_of(links)
}

test "a weak or revised link is chosen for, and mended by, just the answers that need it" {
  set_time_limit(120s)
  var rng = random.new(each(0..60))
  var notebook = Notebook(sound_family(edit rng))
  position = rng.below(notebook.canon.facts.size)
  (id, canon) = (fact_at(position), copy notebook.canon)
  if rng.chance(0.5) {
    study(edit notebook, problem_in(canon, :recall, [position]), false, start)
  } else {
    for fact in [Fact { statement: parent(10, 9) }, canon.facts[id]] { notebook.revise(id, fact) }
  }

  // An answer needs the link unless a canon without it gives that answer too.
  var without = copy canon
  without.remove_fact(id)
  needless = all_problems(Evidence(without)).map(problem => lesson_of(canon, problem))
  for problem in problems_using(Evidence(canon), id) {
    var after = copy notebook
    study(edit after, problem, true, start)
    expect (after.facts[id] == notebook.facts[id]) == needless.has(lesson_of(canon, problem))
  }

  made = answer_all(notebook, rng.below(100))
  for pick in made.filter(it => it.reason is :weak | :revised) {
    expect not needless.has(lesson_of(canon, pick.problem))
  }

  asked = made.map(pick => lesson_of(canon, pick.problem).question)
  expect needless.all(lesson => asked.has(lesson.question))
}

test "siblings whose links are all weak are still asked about, as practice" {
  canon = canon_of([parent(1, 3), parent(1, 4), parent(2, 3), parent(2, 4)])
  var notebook = Notebook(canon)
  for i in 0..4 {
    study(edit notebook, problem_in(canon, :recall, [i]), false, start)
  }

  evidence = Evidence(canon)
  asked = all_problems(evidence).filter(problem => problem.chain.size == 1)
  var rng = random.new(1)
  expect Situation { evidence, notebook, now: start, asked }.pick(edit rng)?.reason == :practice
}
