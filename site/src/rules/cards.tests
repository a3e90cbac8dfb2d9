import json
import random
import ./adoption { adopt }
import ./canon { Character }
import ./facts { Fact, PersonId, Year }
import ./family { Family, links_in }
import ./helpers {
  Sketch, all_problems, all_shown, born, canon_of, card_in, died, fact_at, opened, parent, reigned,
  restate, saved_before, sketched, start, state, study,
}
import ./kin { routes_between }
import ./lessons { Lesson, add_or_strike, lesson_of, neutral_dynasty, retold }
import ./problems { problems_using }
import ./questions { Kind, Kinship, recall_of }
import ./sample { sample_canon }
import ./wording { label }

test "a child's other parent is never a wrong answer" {
  card = card_in(Notebook(canon_of([parent(1, 3), parent(2, 3)])), :recall, [0], seed: each(0..30))
  expect card.choices.size == 4 and card.choices.has(:person(PersonId(1)))
  expect not card.choices.has(:person(PersonId(2))) and not card.choices.has(:person(PersonId(3)))
}

test "siblings who are also cousins aren't marked wrong for saying so" {
  world = [parent(6, 4), parent(6, 5), parent(1, 2), parent(1, 3), parent(2, 4), parent(3, 5)]
  card = card_in(Notebook(canon_of(world)), :kinship(1), [0, 1], seed: each(0..30))
  expect card.choices.size == 4 and not card.choices.has(:kin(Kinship { up: 2, down: 2 }))
}

test "a ruler's other reign is never a wrong answer" {
  notebook = Notebook(canon_of([reigned(1, 20, 20), reigned(1, 16, 20)]))
  card = card_in(notebook, :recall, [0], seed: each(0..30))
  expect not card.choices.has(:span(16, 20))
}

test "a question on a throne offers those who have held it before anyone else" {
  evidence = Evidence(sample_canon())
  var rng = random.new(each(0..3))
  for problem in all_problems(evidence) {
    (named, realm) = match problem.finding.ask {
      :ruler_at(event, realm) => (event.person(), realm)
      :successor_of(ruler, realm) => (ruler, realm)
      else => continue
    }

    reigns = evidence.canon.reigns().filter(it => it.realm == realm and it.ruler != named)
    choices = deal(evidence, Notebook(evidence.canon), problem, edit rng).choices
    expect reigns.count(it => choices.has(:person(it.ruler))) == min(4, reigns.size)
    expect choices.size == 4 and not choices.has(:person(named))
  }
}

test "no two choices on a card read the same" {
  evidence = Evidence(sample_canon())
  var rng = random.new(each(0..3))
  for problem in all_problems(evidence) {
    choices = deal(evidence, Notebook(evidence.canon), problem, edit rng).choices
    labels = Set.of(choices.map(choice => label(evidence.canon, problem.finding.ask, choice)))
    expect labels.size == choices.size
  }
}

test "the right year may be in any place" {
  notebook = Notebook(canon_of([born(1, 300)]))
  places = Set.of(List.filled_by(40, seed => {
    card_in(notebook, :recall, [0], seed: seed).choices.find(:year(300)) else -1
  }))

  expect places == Set.of([0, 1, 2, 3])
}

test "no age on offer is negative, or within a year of the right one" {
  card = card_in(Notebook(canon_of([born(1, 10), died(1, 15)])), :age, [0, 1], seed: each(0..30))
  expect card.choices.all(choice => choice is :age(age) and age >= 0 and (age - 5).abs() != 1)
}

test "a world of two people still offers a choice" {
  var canon = Canon("Two"), rng = random.new(1)
  mother = canon.add_character(Character { name: "Maud" })
  son = canon.add_character(Character { name: "Edric" })
  link = canon.add_fact(Fact { statement: :parent(mother, son) })
  evidence = Evidence(canon)
  problem = problems_using(evidence, link).first_where(it => it.question == recall_of(link))
  card = deal(evidence, Notebook(canon), problem else panic("a link can be recalled"), edit rng)
  expect card.choices == [:person(mother), :unrecorded]
}

test "a card stands until an edit touches its facts or its choices" {
  canon = canon_of([parent(1, 3), born(4, 10)])
  card = card_in(Notebook(canon), :recall, [0])
  decoy = card.choices.first_where(choice => not card.is_right(choice))
  some(:person(other)) = decoy else panic("the decoys are people")
  var unrelated = canon, struck = canon, now_true = canon, gone = canon
  unrelated.remove_fact(fact_at(1))
  struck.remove_fact(fact_at(0))
  _ = now_true.add_fact(Fact { statement: :parent(other, PersonId(3)) })
  gone.remove_character(other)
  stands = [unrelated, struck, now_true, gone].map(it => card.still_stands(Evidence(it)))
  expect stands == [true, false, false, false]
}

test "no wrong choice is the answer to the same question by another chain" (
  sketches: List<Sketch>,
  seed: u8,
) {
  evidence = Evidence(canon_of(sketches.first_items(10).map(sketched)))
  problems = all_problems(evidence)
  var rng = random.new(seed)
  for problem in problems {
    card = deal(evidence, Notebook(evidence.canon), problem, edit rng)
    expect card.choices.size >= 2 and Set.of(card.choices).size == card.choices.size
    expect card.still_stands(evidence)
    for other in problems {
      if other.finding.ask != problem.finding.ask or card.is_right(other.finding.answer) {
        continue
      }

      expect not card.choices.has(other.finding.answer)
    }
  }
}

fn Card.offers_old(self, answer: Answer) -> Bool { @old_answer == answer and @choices.has(answer) }

test "the answer that was shown is offered until the new one has been answered" {
  var notebook = all_shown(canon_of([born(1, 212)]))
  for year in [190, 205] { restate(edit notebook, 0, born(1, year)) }
  card = card_in(notebook, :recall, [0], seed: each(0..20))
  years = card.choices.filter_map(choice => if choice is :year(year) { year } else { none })
  expect card.offers_old(:year(212)) and Set.of(years).size == 4 and years == years.sorted()

  study(edit notebook, card.problem, each(true, false), start)
  expect card_in(notebook, :recall, [0]) == card_in(Notebook(notebook.canon), :recall, [0])
}

test "an answer that's the same after a revision, or was never shown, is dealt as before" {
  var notebook = all_shown(canon_of([born(1, 15), reigned(2, 10, 30)]))
  restate(edit notebook, 0, born(1, 16))
  state(edit notebook, died(1, 60))
  expect card_in(notebook, :ruler, [0, 1]) == card_in(Notebook(notebook.canon), :ruler, [0, 1])
  expect card_in(notebook, :age, [0, 2]) == card_in(Notebook(notebook.canon), :age, [0, 2])
}

test "an old ruler goes ahead of the realm's own" {
  others = List.filled_by(5, i => reigned(3 + i, Year(30 + 10 * i), Year(40 + 10 * i)))
  var notebook = all_shown(canon_of([born(1, 15), reigned(2, 10, 30)] + others))
  restate(edit notebook, 1, reigned(9, 10, 30))
  card = card_in(notebook, :ruler, [0, 1], seed: each(0..20))
  expect card.offers_old(:person(PersonId(2))) and card.choices.size == 4
}

test "a parent who's still a parent is no old answer, and each who isn't is one once" {
  var notebook = all_shown(canon_of([parent(1, 3), parent(2, 3)]))
  restate(edit notebook, 0, parent(4, 3))
  expect card_in(notebook, :recall, [0]).offers_old(:person(PersonId(1)))
  expect card_in(notebook, :recall, [1]).old_answer is none

  restate(edit notebook, 1, parent(5, 3))
  for (position, replaced) in [(0, 2), (1, 1)] {
    card = card_in(notebook, :recall, [position])
    expect card.offers_old(:person(PersonId(replaced)))
    study(edit notebook, card.problem, true, start)
    expect card_in(notebook, :recall, [position]).old_answer is none
  }
}

test "an old kinship that still holds is told, but isn't offered as wrong" {
  var notebook =
    all_shown(canon_of([parent(1, 2), parent(1, 3), parent(2, 4), parent(3, 5), parent(6, 4)]))
  state(edit notebook, parent(6, 5))
  card = card_in(notebook, :kinship(1), [5, 4], seed: each(0..10))
  cousin = Answer.kin(Kinship { up: 2, down: 2 })
  expect card.old_answer == cousin and not card.choices.has(cousin) and card.choices.size == 4
}

test "an old age is told, but only offered if it's over a year from the new one" {
  var notebook = all_shown(canon_of([born(1, 212), died(1, 271)]))
  (year, is_offered) = each((210, true), (211, false), (213, false), (214, true))
  restate(edit notebook, 0, born(1, Year(year)))
  card = card_in(notebook, :age, [0, 1], seed: each(0..10))
  expect card.old_answer == :age(59) and card.choices.has(:age(59)) == is_offered
  expect card.choices.size == 4
}

// P1 was shown as P3's parent, and has been removed in favor of P2.
fn without_first_parent() -> Notebook {
  var notebook = all_shown(canon_of([parent(1, 3), born(3, 9)]))
  restate(edit notebook, 0, parent(2, 3))
  notebook.remove_character(PersonId(1))
  notebook
}

test "a character who's removed, by hand or by a file, is still offered as the old answer" {
  var notebook = all_shown(canon_of([parent(1, 3), born(3, 9)]))
  if each(true, false) {
    notebook = without_first_parent()
  } else {
    _ = adopt(edit notebook, without_first_parent().canon)
  }

  notebook = opened(json.encode(notebook))
  card = card_in(notebook, :recall, [0])
  expect card.offers_old(:person(PersonId(1))) and card.still_stands(Evidence(notebook.canon))
  expect card.choices.map(it => label(notebook.canon, card.problem.finding.ask, it)).has("P1")
}

test "a removed character is no old answer once another has their name" {
  var notebook = without_first_parent()
  dealt = card_in(notebook, :recall, [0])
  notebook.change_character(PersonId(each(2, 4)), Character { name: "p1" })
  expect card_in(notebook, :recall, [0]) == card_in(Notebook(notebook.canon), :recall, [0])
  expect not dealt.still_stands(Evidence(notebook.canon))
}

test "a save that kept no removed character's name is read, and doesn't offer them" {
  notebook = opened(saved_before(:last_names, without_first_parent()))
  expect card_in(notebook, :recall, [0]) == card_in(Notebook(notebook.canon), :recall, [0])
}

test "an old year or age isn't the odd one out, and may be in any place" {
  (kind, chain) = each((Kind.recall, [0].list()), (Kind.age, [0, 1].list()))
  var places = Set<Int?>()
  for year in 200..=224 {
    if (year - 212).abs() <= 1 { continue }
    var notebook = all_shown(canon_of([born(1, 212), died(1, 224)]))
    restate(edit notebook, 0, born(1, Year(year)))
    for seed in 0..10 {
      card = card_in(notebook, kind, chain, seed: seed)
      [a, b, c, d] = card.choices.map(choice => place(notebook.canon, choice).0) else {
        panic("there are four choices")
      }

      expect a >= 0 and b - a == d - c and b - a > 1 and c - b > 1
      places.add(card.choices.find_where(choice => card.old_answer == choice))
    }
  }

  expect places == Set.of([0, 1, 2, 3].map(it => some(it)))
}

test "an old reign isn't the odd one out, and no reign on offer runs backward" {
  spans: List<(Year, Year?)> = [
    (312, 340), (312, 335), (339, 340), (250, 250), (312, none), (316, none),
  ]
  (before, after) = (spans[each(0..6)], spans[each(0..6)])
  if before == after { return }
  var notebook = all_shown(canon_of([reigned(1, before.0, before.1)]))
  restate(edit notebook, 0, reigned(1, after.0, after.1))
  for seed in 0..10 {
    card = card_in(notebook, :recall, [0], seed: seed)
    expect card.offers_old(:span(before.0, before.1.map(year => Int(year))))
    ends = card.choices.filter_map(it => if it is :span(_, until) { some(until) } else { none })
    expect Set.of(card.choices).size == 4 and ends.all(end => ends.count(it => it == end) >= 2)
    expect not card.choices.any(it => it is :span(from, some(until)) and until < from)
  }
}

test "however the canon is changed, the old answer is the one that was shown, and is offered" {
  set_time_limit(120s)
  seed = each(0..120)
  first = neutral_dynasty(seed)
  var rng = random.new(seed), notebook = Notebook(first), shown = List<Lesson>()
  for _ in 0..5 {
    evidence = Evidence(notebook.canon)
    problems = all_problems(evidence)
    given = problems.map(problem => lesson_of(evidence.canon, problem))
    for problem in problems {
      if rng.chance(0.6) { continue }
      card = deal(evidence, notebook, problem, edit rng)
      expect_old_answer(evidence.canon, card, shown, given)
      study(edit notebook, problem, rng.chance(0.7), start)
      shown.push(lesson_of(evidence.canon, problem))
    }

    var edited = json.decode<Notebook>(json.encode(notebook))
    add_or_strike(edit edited, first, edit rng)
    id = edited.canon.facts.keys()[rng.below(edited.canon.facts.size)]
    edited.revise(id, Fact {
      statement: retold(edited, edited.canon.facts[id].statement, edit rng),
    }) catch _ {}

    if seed % 2 == 0 { _ = adopt(edit notebook, edited.canon) } else { notebook = edited }
  }
}

// Judges a card by words alone: those that were `shown`, and those that the canon has `given` now.
fn expect_old_answer(canon: Canon, card: Card, shown: [Lesson], given: [Lesson]) {
  (ask, now) = (card.problem.finding.ask, lesson_of(canon, card.problem))
  earlier = shown.filter(it => it.question == now.question).map(it => it.answer)
  right = given.filter(it => it.question == now.question).map(it => it.answer)
  choices = card.choices.map(choice => label(canon, ask, choice))
  told = card.old_answer.map(answer => label(canon, ask, answer))
  expect Set.of(choices).size == choices.size <= 4 and choices.count(it => right.has(it)) == 1
  if told is some(words) {
    expect earlier.has(words) and not right.has(words) and earlier.last() != now.answer
    expect choices.has(words) or match (card.old_answer, card.problem.finding.answer) {
      (some(:age(before)), :age(age)) => (before - age).abs() == 1
      (some(:kin(kinship)), _) => ask is :relation(a, b)
        and routes_between(Family(links_in(canon)), a, b)
          .any(it => it.kinship().as_named() == kinship)
      else => false
    }
  }

  // With one answer at a time, it's simply the last that was shown, if that's another.
  if ask is not :parent_of(_) | :reign_of(_, _) | :relation(_, _) {
    expect told == if earlier.last() == now.answer { none } else { earlier.last() }
  }
}
