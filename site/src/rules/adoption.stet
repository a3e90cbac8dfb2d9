// Brings a notebook into line with another edition of the canon. It's done by ordinary edits, so
// progress is kept on every fact that the two editions share.
import ./canon { Canon, is_same_name }
import ./drafts { kind_of }
import ./facts { Fact, FactId, PersonId, Reign, Statement }
import ./notebook { Notebook }
import ./wording { sentence }

// Each change is in words, since a struck fact may name someone who is no longer in the canon.
pub data Changes {
  kept: Int = 0,
  revised: List<(Text, Text)> = [],
  added: List<Text> = [],
  struck: List<Text> = [],
}

pub fn adopt(edit notebook: Notebook, edition: Canon) -> Changes {
  notebook.retitle(edition.title)
  people = adopt_characters(edit notebook, edition)
  incoming =
    edition.facts.map((_, fact) => Fact { ..fact, statement: recast(fact.statement, people) })
  changes = adopt_facts(edit notebook, incoming)
  cast = Set.of(people.values())
  for person in notebook.canon.characters.keys() {
    if not cast.has(person) { notebook.remove_character(person) }
  }

  changes
}

// Clears the notebook first, so that a name which two worlds share is only a coincidence.
pub fn start_over(edit notebook: Notebook, world: Canon) {
  _ = adopt(edit notebook, Canon(world.title))
  _ = adopt(edit notebook, world)
}

// Characters are matched by name. Returns the notebook's id for each of the edition's.
fn adopt_characters(edit notebook: Notebook, edition: Canon) -> Map<PersonId, PersonId> {
  var people = Map<PersonId, PersonId>()
  for id, character in edition.characters {
    people[id] =
      notebook.canon.find_character(character.name) else notebook.add_character(character)
    notebook.change_character(people[id], character)
  }

  people
}

fn adopt_facts(edit notebook: Notebook, incoming: [Fact]) -> Changes {
  wanted = Set.of(incoming.map(fact => fact.statement))
  var outdated = notebook.canon.facts.filter((_, fact) => not wanted.has(fact.statement))
  earlier = earlier_versions(
    outdated,
    incoming.filter(fact => notebook.canon.find_fact(fact.statement) is none),
  )

  // An edition that keeps no fact is a new world to learn, and has no changes to put first.
  is_new_world = outdated.size == notebook.canon.facts.size
  var changes = Changes {}
  for fact in incoming {
    words = sentence(notebook.canon, fact.statement)
    if notebook.canon.find_fact(fact.statement) is some(id) {
      notebook.revise(id, fact)
      changes.kept += 1
    } else if earlier.get(fact.statement) is some(id) and outdated.swap_remove(id) is some(before) {
      notebook.revise(id, fact)
      changes.revised.push((sentence(notebook.canon, before.statement), words))
    } else {
      _ = if is_new_world { notebook.add_fact(fact) } else { notebook.add_for_review(fact) }
      changes.added.push(words)
    }
  }

  for id, _ in outdated { notebook.strike(id) }
  Changes { ..changes, struck: outdated.map((_, fact) => sentence(notebook.canon, fact.statement)) }
}

// Which outdated fact each new statement revises. It has to be of the same kind, and about the same
// character. If that leaves a choice, the closest pairs are matched first.
fn earlier_versions(outdated: Map<FactId, Fact>, fresh: [Fact]) -> Map<Statement, FactId> {
  var pairs = List<(FactId, Statement)>()
  for fact in fresh {
    for id, before in outdated {
      if are_versions(before, fact) { pairs.push((id, fact.statement)) }
    }
  }

  pairs.sort_by(((id, statement)) => distance(outdated[id].statement, statement))
  var earlier = Map<Statement, FactId>(), taken = Set<FactId>()
  for (id, statement) in pairs {
    if earlier.has(statement) or taken.has(id) { continue }
    earlier[statement] = id
    taken.add(id)
  }

  earlier
}

fn are_versions(a: Fact, b: Fact) -> Bool {
  kind_of(a.statement) == kind_of(b.statement) and a.statement.subject() == b.statement.subject()
}

// Lower is closer. For reigns, the realm counts most, and then whichever end has moved less.
fn distance(a: Statement, b: Statement) -> (Bool, Int, Int) {
  match (a, b) {
    (:born(_, x), :born(_, y)) | (:died(_, x), :died(_, y)) => (false, (Int(x) - y).abs(), 0)
    (:reigned(x), :reigned(y)) => {
      (starts, ends) = ((Int(x.from) - y.from).abs(), (x.end() - y.end()).abs())
      (not is_same_name(x.realm, y.realm), min(starts, ends), max(starts, ends))
    }
    else => (false, 0, 0)
  }
}

fn recast(statement: Statement, people: Map<PersonId, PersonId>) -> Statement {
  match statement {
    :born(person, year) => :born(people[person], year)
    :died(person, year) => :died(people[person], year)
    :parent(parent, child) => :parent(people[parent], people[child])
    :reigned(reign) => :reigned(Reign { ..reign, ruler: people[reign.ruler] })
  }
}
