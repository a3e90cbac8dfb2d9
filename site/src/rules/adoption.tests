import json
import random
import ./canon { Character }
import ./canon_file { read_canon, write_canon }
import ./facts { Year }
import ./focus { scope_of }
import ./evidence { Evidence }
import ./helpers {
  Sketch, all_known, all_problems, born, canon_of, died, opened, parent, picks_of, problem_in,
  reigned, saved_before, sentences, sketched, start, study,
}

test "a new edition keeps progress on the facts that it leaves alone" {
  var notebook = all_known(canon_of([born(1, 10), died(1, 60), parent(1, 2), born(3, 5)]))
  changes = adopt(edit notebook, canon_of([died(2, 90), parent(1, 2), died(1, 61), born(1, 10)]))
  expect changes == Changes {
    kept: 2,
    revised: [("P1 died in 60.", "P1 died in 61.")],
    added: ["P2 died in 90."],
    struck: ["P3 was born in 5."],
  }

  standings = notebook.canon.facts.map((id, _) => notebook.standing(id, start))
  expect standings == [:held, :revised, :held, :revised]
}

test "of a ruler's two reigns, the one in the same realm is revised" {
  world = canon_of([reigned(1, 10, 20), reigned(1, 12, 30, realm: "Vale"), born(2, 15)])
  in_vale = problem_in(world, :ruler, [2, 1])
  var notebook = Notebook(world)
  for problem in [problem_in(world, :ruler, [2, 0]), in_vale] {
    study(edit notebook, problem, true, start)
  }

  changes = adopt(edit notebook, canon_of([reigned(1, 12, 31, realm: "Vale"), born(2, 15)]))
  expect changes.revised == [("P1 ruled Vale from 12 to 30.", "P1 ruled Vale from 12 to 31.")]
  expect changes.struck == ["P1 ruled Orn from 10 to 20."]
  expect notebook.questions.keys() == [in_vale.question]
  expect notebook.questions[in_vale.question] == :revised(1)
}

// What each of the old statements becomes, which mustn't depend on the order of either edition.
fn expect_fates(before: [Statement], edition: [Statement], fates: [Statement?]) {
  for old_order in [before.list(), before.reversed()] {
    for new_order in [edition.list(), edition.reversed()] {
      world = canon_of(old_order)
      var notebook = Notebook(world)
      _ = adopt(edit notebook, canon_of(new_order))
      expect before.map(it => notebook.canon.statement(try world.find_fact(it))) == fates
    }
  }
}

test "each fact is revised into the version that's most like it" {
  (early, late, vale) = (reigned(1, 10, 20), reigned(1, 30, 40), reigned(1, 10, 20, realm: "Vale"))
  (longer, still_going) = (reigned(1, 30, 41), reigned(1, 30, none))
  expect_fates([early, late], [longer], [none, longer])
  expect_fates([early, still_going], [longer], [none, longer])
  expect_fates([early, reigned(1, 22, 40)], [reigned(1, 15, 40)], [none, reigned(1, 15, 40)])
  expect_fates([late], [early, longer], [longer])
  expect_fates([vale, late], [early], [none, early])
  expect_fates([early], [vale], [vale])
  expect_fates(
    [vale, late],
    [reigned(1, 31, 40, realm: "VALE")],
    [reigned(1, 31, 40, realm: "VALE"), none],
  )
  expect_fates([born(1, 10), born(1, 50)], [born(1, 51)], [none, born(1, 51)])
  expect_fates(
    [parent(1, 3), parent(2, 3)],
    [parent(4, 3), parent(1, 3)],
    [parent(1, 3), parent(4, 3)],
  )
  expect_fates([born(1, 10)], [born(2, 10), died(1, 10)], [none])
}

test "an edition that keeps no fact is a new world, whose facts are just not yet asked" {
  var notebook = all_known(canon_of(each([born(1, 10)].list(), [])))
  _ = adopt(edit notebook, canon_of([born(2, 10), died(2, 60)]))
  expect notebook.canon.facts.map((id, _) => notebook.standing(id, start)) == [:unseen, :unseen]
}

test "an edition's title, spellings and pronouns are adopted, and reset nothing" {
  before = all_known(canon_of([born(1, 10)]))
  var edition = copy before.canon, notebook = copy before
  edition.retitle("Second")
  edition.change_character(PersonId(1), Character { name: "p1", pronouns: :she })
  expect adopt(edit notebook, edition) == Changes { kept: 1 }
  expect notebook.canon == edition and notebook.facts == before.facts
}

test "starting over keeps no progress, and reuses no id" {
  world = canon_of([born(1, 10)])
  var notebook = all_known(world)
  start_over(edit notebook, world)
  expect notebook.facts.is_empty() and notebook.questions.is_empty()
  expect sentences(notebook.canon).sorted() == sentences(world).sorted()
  expect notebook.canon.facts.all((id, _) => not world.facts.has(id))
}

test "after any edition is adopted, the canon says just what it does" (
  a: List<Sketch>,
  b: List<Sketch>,
) {
  before = canon_of(a.first_items(8).map(sketched))
  var edition = canon_of((a.first_items(3) + b.first_items(5)).map(sketched))
  edition.remove_character(PersonId(5))
  var notebook = Notebook(before)
  changes = adopt(edit notebook, edition)
  expect sentences(notebook.canon).sorted() == sentences(edition).sorted()
    and notebook.canon.characters.size == 9
  expect changes.kept == sentences(before).count(words => sentences(edition).has(words))
  expect changes.kept + changes.revised.size + changes.struck.size == before.facts.size
}

// Every question that the canon gives has been answered, and every third one wrongly.
fn partly_missed(canon: Canon) -> Notebook {
  evidence = Evidence(canon)
  var notebook = Notebook(canon)
  for i, problem in all_problems(evidence) { study(edit notebook, problem, i % 3 != 0, start) }

  notebook
}

// A colleague's file numbers its characters in its own way, so P1 is the tenth here.
fn edition_of(statements: [Statement]) -> Canon {
  var edition = Canon("Second"), people = Map<PersonId, PersonId>()
  for number in reverse 1..=10 {
    people[PersonId(number)] = edition.add_character(Character { name: "P{number}" })
  }

  for statement in Set.of(statements) {
    _ = edition.add_fact(Fact { statement: recast(statement, people), source: "Book II" })
  }

  edition
}

test "any edition resets the progress on what it changes, and on nothing else" (
  shared: List<Sketch>,
  dropped: List<Sketch>,
  added: List<Sketch>,
  loses_someone: Bool,
) {
  before = partly_missed(canon_of((dropped.first_items(3) + shared.first_items(5)).map(sketched)))
  var edition = edition_of((shared.first_items(5) + added.first_items(3)).map(sketched))
  if loses_someone {
    edition.remove_character(edition.find_character("P5") else panic("all ten are there"))
  }

  var after = copy before
  changes = adopt(edit after, edition)
  expect sentences(after.canon).sorted() == sentences(edition).sorted()
  expect after.canon.facts.all((_, fact) => fact.source == "Book II")

  kept = before.canon.facts.filter((_, fact) => {
    sentences(edition).has(sentence(before.canon, fact.statement))
  })

  for id, fact in after.canon.facts {
    if kept.has(id) {
      expect fact.statement == kept[id].statement and after.facts.get(id) == before.facts.get(id)
    } else if before.canon.facts.has(id) or not kept.is_empty() {
      expect after.facts.get(id) == :revised(2)
    } else {
      expect not after.facts.has(id)
    }
  }

  for question, memory in before.questions {
    if question.facts.all(id => kept.has(id)) {
      expect after.questions.get(question) == memory
    } else if question.facts.all(id => after.canon.facts.has(id)) {
      expect after.questions.get(question) == :revised(1)
    } else {
      expect not after.questions.has(question)
    }
  }

  // The dialog lists what really happens.
  struck = before.canon.facts.filter((id, _) => not after.canon.facts.has(id))
  expect changes.struck.sorted()
    == struck.map((_, fact) => sentence(before.canon, fact.statement)).sorted()
  expect changes.kept == kept.size
  expect changes.added.size == after.canon.facts.count((id, _) => not before.canon.facts.has(id))

  // A second reading of the same file finds nothing new.
  var again = copy after
  expect adopt(edit again, edition) == Changes { kept: edition.facts.size } and again == after
}

fn receive(edit notebook: Notebook, canon: Canon) -> Changes {
  adopt(edit notebook, read_canon(write_canon(canon)))
}

fn add_born(edit notebook: Notebook, name: Str, year: Int) -> PersonId {
  person = notebook.add_character(Character { name })
  _ = notebook.add_fact(Fact { statement: :born(person, Year(year)) })
  person
}

// Each character has a year of birth of their own, by which the test knows who they really are.
test "however editors rename, add, remove and exchange characters, each stays who they are" {
  var rng = random.new(each(0..100)), first = Notebook(Canon("Test"))
  for year in 0..3 { _ = add_born(edit first, "N{year} 0", year) }
  var editors = List.filled(3, first)
  for year in 3..33 {
    sent = copy editors[rng.below(3)].canon
    edit notebook = editors[rng.below(3)]
    notebook = opened(json.encode(partly_missed(notebook.canon)))
    before = copy notebook
    years = before.canon.birth_years()
    way = rng.below(8)
    if way == 0 or years.is_empty() {
      _ = add_born(edit notebook, "N{year} 0", year)
    } else if way == 1 {
      notebook.remove_character(years.key_at(rng.below(years.size)))
    } else if way <= 4 {
      person = years.key_at(rng.below(years.size))
      notebook.change_character(person, Character { name: "N{years[person]} {rng.below(4)}" })
    } else {
      changes = receive(edit notebook, sent)
      shared = years.filter((_, it) => sent.birth_years().values().has(it))
      expect changes.kept == shared.size and changes.revised == []
      for id, fact in before.canon.facts {
        if shared.has(fact.statement.subject()) {
          expect notebook.standing(id, start) == before.standing(id, start)
        }
      }
    }
  }
}

fn renamed(take canon: Canon, renamings: [(Str, Str)]) -> Canon {
  for (name, new_name) in renamings {
    person = canon.find_character(name) else panic("they're in the canon")
    canon.change_character(person, Character { name: new_name })
  }

  canon
}

const pair = canon_of([born(1, 10), born(2, 20), born(3, 30)], names: ["Ann", "Bor"])

test "a name that both canons have is matched by name, and can be followed from then on" {
  var notebook = Notebook(pair)
  swapped = renamed(pair, [("Ann", "X"), ("Bor", "Ann"), ("X", "Bor")])
  expect receive(edit notebook, swapped).revised.size == 2
  expect notebook.canon.name(PersonId(1)) == "Ann"
  expect receive(edit notebook, renamed(swapped, [("Ann", "Anne")])) == Changes { kept: 3 }
}

test "a new character who has another's former name isn't taken for them" {
  shared = renamed(pair, [("Ann", "Anne")])
  var mine = Notebook(shared), theirs = Notebook(shared)
  _ = add_born(edit theirs, "Ann", 40)
  theirs.remove_character(PersonId(1))
  expect receive(edit mine, theirs.canon)
    == Changes { kept: 2, added: ["Ann was born in 40."], struck: ["Anne was born in 10."] }
}

test "a file with no origins goes by names alone" {
  var notebook = Notebook(renamed(pair, [("Ann", "Anne")]))
  birth = `{"kind": "birth", "person": "Ann", "year": 10}`
  older = `{"title": "T", "characters": [{"name": "Ann"}], "facts": [ALL]}`.replace("ALL", birth)
  expect adopt(edit notebook, read_canon(older)).added == ["Ann was born in 10."]
  expect receive(edit notebook, renamed(pair, [("Ann", "Annie")])).kept == 1
}

test "an origin that two of a file's characters have is ignored" {
  text = write_canon(renamed(pair, [("Ann", "Anne")])).replace("bor#1", "ann#1")
  var notebook = Notebook(pair)
  expect adopt(edit notebook, read_canon(text)).added == ["Anne was born in 10."]
}

test "a character from a save that has no origins is followed through a renaming" {
  var notebook = opened(saved_before(:origins, Notebook(pair)))
  theirs = renamed(notebook.canon, [("Ann", "Anne")])
  expect receive(edit notebook, theirs) == Changes { kept: 3 }
}

// No renaming touches the last fact, so a file always keeps one.
const kin =
  canon_of([born(1, 10), parent(1, 2), born(3, 5), born(4, 7)], names: ["Ann", "Bor", "Cai"])

fn focused_on_ann() -> Notebook {
  var notebook = all_known(kin)
  notebook.set_focus(picks_of(kin, ["Ann"]))
  notebook
}

fn focused_sentences(notebook: Notebook) -> Set<Text> {
  scope = scope_of(Evidence(notebook.canon), notebook.focus)
  facts = notebook.canon.facts.filter((id, _) => scope.has(id))
  Set.of(facts.map((_, fact) => sentence(notebook.canon, fact.statement)))
}

test "a line follows a colleague's renaming, even if another takes the old name" {
  var notebook = focused_on_ann(), edition = kin
  edition.change_character(PersonId(1), Character { name: "Anna" })
  match each("nobody", "a newcomer", "Cai") {
    "a newcomer" => _ = edition.add_character(Character { name: "Ann" })
    "Cai" => edition.change_character(PersonId(3), Character { name: "Ann" })
    else => {}
  }

  for _ in 0..2 {
    _ = adopt(edit notebook, read_canon(write_canon(edition)))
    expect focused_sentences(notebook) == Set.of(["Anna was born in 10.", "Anna is Bor’s parent."])
  }
}

test "a removed character's line is kept under their last name, and fills if they return" {
  var notebook = focused_on_ann(), edition = kin
  notebook.change_character(PersonId(1), Character { name: "Anna" })
  before = copy notebook.canon
  edition.remove_character(PersonId(1))
  _ = adopt(edit notebook, edition)
  expect notebook.focus.values() == ["Anna"] and focused_sentences(notebook).is_empty()
  _ = adopt(edit notebook, before)
  expect focused_sentences(notebook).size == 2
}

test "starting over clears the focus, though it's with the same world" {
  var notebook = focused_on_ann()
  start_over(edit notebook, kin)
  expect notebook.focus.is_empty()
}

test "a file that keeps no fact clears the focus, and what it revises is still revised" {
  var notebook = focused_on_ann()
  _ = adopt(edit notebook, canon_of([born(1, 11)], names: ["Ann"]))
  expect notebook.focus.is_empty() and notebook.facts.values() == [:revised(2)]
}
