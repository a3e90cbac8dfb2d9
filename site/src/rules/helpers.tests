// Short ways to write a canon, a notebook or a save in a test.
import json
import random
import ./canon { Canon, Character }
import ./cards { Card, deal }
import ./evidence { Evidence }
import ./facts { Fact, FactId, PersonId, Reign, Statement, Year }
import ./focus { Focus, topics_in }
import ./notebook { Notebook }
import ./problems { Problem, pose, problems_using }
import ./questions { Kind, Question }
import ./saves { read_notebook }
import ./wording { sentence }

pub fn born(person: Int, year: Year) -> Statement { :born(PersonId(person), year) }

pub fn died(person: Int, year: Year) -> Statement { :died(PersonId(person), year) }

pub fn parent(elder: Int, child: Int) -> Statement { :parent(PersonId(elder), PersonId(child)) }

pub fn reigned(ruler: Int, from: Year, until: Year?, realm: Str = "Orn") -> Statement {
  :reigned(Reign { ruler: PersonId(ruler), realm, from, until })
}

const cast_size = 10

// The id that `canon_of` gives to the statement at this position.
pub fn fact_at(position: Int) -> FactId { FactId(cast_size + 1 + position) }

// The characters are named P1 to P10, unless they're given names. A statement that's repeated is
// entered once.
pub fn canon_of(statements: [Statement], names: [Text] = []) -> Canon {
  var canon = Canon("Test")
  for number in 1..=cast_size {
    _ = canon.add_character(Character { name: names.get(number - 1) else "P{number}" })
  }

  for statement in statements {
    if canon.find_fact(statement) is none { _ = canon.add_fact(Fact { statement }) }
  }

  canon
}

// The same, with these sources for its first facts.
pub fn cited(statements: [Statement], sources: [Text], names: [Text] = []) -> Canon {
  var canon = canon_of(statements, names: names)
  for i, id in canon.facts.keys() {
    source = sources.get(i) else break
    canon.replace_fact(id, Fact { ..canon.facts[id], source })
  }

  canon
}

// The books, realms and lines that have these names.
pub fn picks_of(canon: Canon, names: [Text]) -> Focus {
  topics_in(canon).filter((_, name) => names.has(name))
}

// Few people and few years, so that generated facts often meet.
pub type Someone = Int where 1 <= it <= 5
pub type Sometime = Int where 0 <= it <= 9

pub type Sketch =
  | birth(Someone, Sometime)
  | death(Someone, Sometime)
  | link(Someone, Someone)
  | rule(Someone, Sometime, Sometime?, is_abroad: Bool)

pub fn sketched(sketch: Sketch) -> Statement {
  match sketch {
    :birth(person, year) => born(person, year)
    :death(person, year) => died(person, year)
    :link(elder, child) => parent(elder, child)
    :rule(ruler, from, until, is_abroad) => {
      reigned(
        ruler,
        from,
        until.map(year => Year(year)),
        realm: if is_abroad { "Esk" } else { "Orn" },
      )
    }
  }
}

pub const start = Moment.checked_from_ms(1_800_000_000_000) else panic("that's in range")

// The problem that rests on the statements at these positions.
pub fn problem_in(canon: Canon, kind: Kind, positions: [Int]) -> Problem {
  question = Question { kind, facts: positions.map(fact_at) }
  pose(Evidence(canon), question) else panic("those facts give no question")
}

// A reply that's followed by its verdict.
pub fn study(edit notebook: Notebook, problem: Problem, is_right: Bool, now: Moment) {
  notebook.record(problem, is_right, now)
  notebook.show(problem)
}

pub fn all_problems(evidence: Evidence) -> List<Problem> {
  evidence.sound.keys().flat_map(id => problems_using(evidence, id))
}

// Each fact has been asked bare, and answered rightly.
pub fn all_known(canon: Canon, now: Moment = start) -> Notebook {
  var notebook = Notebook(canon)
  for i in 0..canon.facts.size {
    study(edit notebook, problem_in(canon, :recall, [i]), true, now)
  }

  notebook
}

// Every question that the canon gives has been answered rightly.
pub fn all_shown(canon: Canon, now: Moment = start) -> Notebook {
  var notebook = Notebook(canon)
  for problem in all_problems(Evidence(canon)) { study(edit notebook, problem, true, now) }
  notebook
}

// Its four facts are known, through two questions on P1's birth and one that doesn't use it.
pub fn studied() -> Notebook {
  world = canon_of([born(1, 15), died(1, 60), reigned(2, 10, 30), born(3, 20)])
  var notebook = Notebook(world)
  study(edit notebook, problem_in(world, :age, [0, 1]), true, start)
  study(edit notebook, problem_in(world, :ruler, [0, 2]), true, start)
  study(edit notebook, problem_in(world, :ruler, [3, 2]), true, start)
  notebook
}

// The card for the problem that rests on the statements at these positions.
pub fn card_in(notebook: Notebook, kind: Kind, positions: [Int], seed: Int = 1) -> Card {
  var rng = random.new(seed)
  deal(Evidence(notebook.canon), notebook, problem_in(notebook.canon, kind, positions), edit rng)
}

pub fn state(edit notebook: Notebook, statement: Statement) {
  _ = notebook.add_fact(Fact { statement })
}

pub fn restate(edit notebook: Notebook, position: Int, statement: Statement) {
  notebook.revise(fact_at(position), Fact { statement })
}

// The facts in words, in the canon's order.
pub fn sentences(canon: Canon) -> List<Text> {
  canon.facts.map((_, fact) => sentence(canon, fact.statement))
}

// The fields that saves have gained, oldest first, as the folder saved/ records them.
pub type SavedField =
  | reopened
  | shown
  | origins
  | removed
  | focus
  | last_names
  | missed_changes
  | beside
  | has_unsaved

// The notebook as the page saved it before it had this field, or any later one.
pub fn saved_before(field: SavedField, notebook: Notebook) -> Text {
  whole = json.encode(notebook)
  var save = json.parse(whole).tree()
  for later in SavedField.all[Int(field)..] {
    match later {
      :origins | :removed | :last_names => _ = save.remove_at(["canon", later.name])
      :beside | :has_unsaved => for i in 0..notebook.shown.size {
        _ = save.remove_at(["shown", "{i}", "1", later.name])
      }
      else => _ = save.remove(later.name)
    }
  }

  (earlier, key) = (save.json(), json.quote(field.name) + ":")
  expect whole.contains(key) and not earlier.contains(key)
  earlier
}

pub fn opened(save: Str) -> Notebook { read_notebook(save) else panic("the save can be read") }

// Adds 16 generations of two, each pair the parents of the next. A1 was born in 0, and A16 is
// wrongly their parent. That makes more ways round the loop than the search will try.
pub fn add_large_loop(edit canon: Canon) {
  var pairs = List<List<PersonId>>()
  for generation in 1..=16 {
    pair = ["A", "B"].map(it => canon.add_character(Character { name: "{it}{generation}" }))
    for elder in pairs.last() else [] {
      for child in pair {
        _ = canon.add_fact(Fact { statement: :parent(elder, child) })
      }
    }

    pairs.push(pair)
  }

  _ = canon.add_fact(Fact { statement: :born(pairs[0][0], 0) })
  _ = canon.add_fact(Fact { statement: :parent(pairs[15][0], pairs[0][0]) })
}
