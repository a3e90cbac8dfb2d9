// Brings a notebook into line with another edition of the canon. It's done by ordinary edits, so
// progress is kept on every fact that the two editions share.
import ./canon { Canon, Origin, is_same_name }
import ./drafts { kind_of }
import ./facts { Fact, FactId, PersonId, Reign, Statement }
import ./focus { Focus, Topic }
import ./notebook {
  Notebook, edits_add_up, is_unchanged, keeps_facts, resets_just_what_changed, same_progress,
}
import ./wording { sentence }

// Each change is in words, since a struck fact may name someone who is no longer in the canon.
pub data Changes {
  kept: Int = 0,
  revised: List<(Text, Text)> = [],
  added: List<Text> = [],
  struck: List<Text> = [],
}

// An edition that keeps no fact is a new world to learn, and has no changes to put first.
fn Changes.is_new_world(self) -> Bool { @kept == 0 }

// A statement that's made both before and after is still the same fact, and so keeps its progress.
spec fn keeps_what_is_shared(before: Notebook, after: Notebook) -> Bool {
  every id, fact in before.canon.facts {
    is_unchanged(id, before, after)
      or every _, other in after.canon.facts { other.statement != fact.statement }
  }
}

// If any fact was kept, those that were added are up for review.
spec fn reviews_what_is_added(before: Notebook, after: Notebook) -> Bool {
  if (any id, _ in before.canon.facts { is_unchanged(id, before, after) }) {
    is_all_added_for_review(before, after)
  }
}

spec fn is_all_added_for_review(before: Notebook, after: Notebook) -> Bool {
  every id, _ in after.canon.facts {
    before.canon.facts.has(id) or after.facts.get(id) == :revised(2)
  }
}

spec fn is_fair_to_progress(before: Notebook, after: Notebook) -> Bool {
  resets_just_what_changed(before, after)
    and keeps_what_is_shared(before, after)
    and reviews_what_is_added(before, after)
}

pub fn adopt(edit notebook: Notebook, edition: Canon) -> Changes {
  claim if succeeds { is_fair_to_progress(old notebook, notebook) }
  claim if succeeds and result.kept == 0 { notebook.focus.is_empty() }

  notebook.retitle(edition.title)
  var origins = copy notebook.canon.origins
  people = adopt_characters(edit notebook, edition)
  notebook.set_focus(follow_lines(notebook.focus, origins, edition, people))
  incoming =
    edition.facts.map((_, fact) => Fact { ..fact, statement: recast(fact.statement, people) })
  changes = adopt_facts(edit notebook, incoming)
  cast = Set.of(people.values())
  for person in notebook.canon.characters.keys() {
    invariant is_fair_to_progress(old notebook, notebook)

    if cast.has(person) { continue }
    spec midway = notebook
    notebook.remove_character(person)
    proof removal_is_fair(old notebook, midway, notebook, person)
  }

  // Where the two disagree on whose an origin is, the edition's next version will go by its own.
  for origin, id in edition.origins { origins[origin] = people[id] }
  notebook.set_origins(origins)
  if changes.is_new_world() { notebook.forget_last_world() }
  changes
}

proof fn removal_is_fair(before: Notebook, midway: Notebook, after: Notebook, person: PersonId) {
  require is_fair_to_progress(before, midway) and resets_just_what_changed(midway, after)
  require every id, _ in after.canon.facts { midway.canon.facts.has(id) }
  require every id, fact in midway.canon.facts {
    if fact.statement.mentions(person) {
      not after.canon.facts.has(id)
    } else {
      after.canon.facts.get(id) == fact
    }
  }

  claim is_fair_to_progress(before, after)

  edits_add_up(before, midway, after)
}

// Clears the notebook first, so that a name which two worlds share is only a coincidence.
pub fn start_over(edit notebook: Notebook, world: Canon) {
  _ = adopt(edit notebook, Canon(world.title))
  _ = adopt(edit notebook, world)
}

// Returns the notebook's id for each of the edition's.
fn adopt_characters(edit notebook: Notebook, edition: Canon) -> Map<PersonId, PersonId> {
  claim same_progress(old notebook, notebook)
    and identical(notebook.canon.facts, old notebook.canon.facts)

  var people = shared_characters(notebook.canon, edition)
  for id, character in edition.characters {
    if not people.has(id) { people[id] = notebook.add_character(character) }
    notebook.change_character(people[id], character)
  }

  people
}

// Characters are matched by name, and then those who are left by their origins.
fn shared_characters(canon: Canon, edition: Canon) -> Map<PersonId, PersonId> {
  claim every id, character in edition.characters {
    if canon.find_character(character.name) is some(person) { result.get(id) == person }
  }

  var people = Map<PersonId, PersonId>()
  for id, character in edition.characters {
    if canon.find_character(character.name) is some(person) { people[id] = person }
  }

  var taken = Set.of(people.values())
  for origin, id in edition.origins {
    person = canon.origins.get(origin) else continue
    if people.has(id) or taken.has(person) { continue }
    people[id] = person
    taken.add(person)
  }

  people
}

// An edition may give a renamed character's old name to another. Progress then stays with the name,
// but a line goes to whoever has its character's origin.
fn follow_lines(
  focus: Focus,
  origins: Map<Origin, PersonId>,
  edition: Canon,
  people: Map<PersonId, PersonId>,
) -> Focus {
  Map.of(focus.keys(), topic => {
    :line(person) = topic else return (topic, focus[topic])
    bearers = edition.origins.filter((origin, _) => origins.get(origin) == person).values()
    heirs = bearers.map(id => people[id])
    (Topic.line(if heirs.has(person) { person } else { heirs.first() else person }), focus[topic])
  })
}

fn adopt_facts(edit notebook: Notebook, incoming: [Fact]) -> Changes {
  claim if succeeds { is_fair_to_progress(old notebook, notebook) }

  wanted = Set.of(incoming.map(fact => fact.statement))
  var outdated = notebook.canon.facts.filter((_, fact) => not wanted.has(fact.statement))
  stated = Set.of(notebook.canon.facts.map((_, fact) => fact.statement))
  earlier = earlier_versions(outdated, incoming.filter(fact => not stated.has(fact.statement)))
  var changes = Changes { kept: incoming.count(fact => stated.has(fact.statement)) }
  is_new_world = changes.is_new_world()
  prove every _, fact in notebook.canon.facts { not (is_new_world and wanted.has(fact.statement)) }
  for fact in incoming {
    invariant resets_just_what_changed(old notebook, notebook)
    invariant is_partway(old notebook, notebook, wanted, outdated)
    invariant is_new_world or is_all_added_for_review(old notebook, notebook)

    spec midway = notebook
    prove wanted.has(fact.statement)
    words = sentence(notebook.canon, fact.statement)
    if notebook.canon.find_fact(fact.statement) is some(id) {
      notebook.revise(id, fact)

      // Only its source can have changed.
      prove is_unchanged(id, midway, notebook)
      prove every other: FactId { is_unchanged(other, midway, notebook) }
      prove is_partway(old notebook, notebook, wanted, outdated)
      proof edits_add_up(old notebook, midway, notebook)
    } else if earlier.get(fact.statement) is some(id) and outdated.swap_remove(id) is some(before) {
      notebook.revise(id, fact)
      changes.revised.push((sentence(notebook.canon, before.statement), words))
      prove every other: FactId { other == id or is_unchanged(other, midway, notebook) }
      prove is_partway(old notebook, notebook, wanted, outdated)
      proof edits_add_up(old notebook, midway, notebook)
    } else {
      add_incoming(edit notebook, fact, is_new_world)
      changes.added.push(words)
      prove is_partway(old notebook, notebook, wanted, outdated)
      proof edits_add_up(old notebook, midway, notebook)
    }
  }

  spec revised = notebook
  notebook.strike_all(outdated.keys())
  proof edits_add_up(old notebook, revised, notebook)

  // What's left was there before the striking, and wasn't outdated.
  prove every id, fact in notebook.canon.facts {
    revised.canon.facts.get(id) == fact and not outdated.has(id)
  }

  prove every _, fact in notebook.canon.facts { wanted.has(fact.statement) }
  prove every id, fact in old notebook.canon.facts {
    is_unchanged(id, old notebook, notebook) == wanted.has(fact.statement)
  }

  Changes { ..changes, struck: outdated.map((_, fact) => sentence(notebook.canon, fact.statement)) }
}

// A fact that an edition adds comes up for review, unless the whole world is new.
fn add_incoming(edit notebook: Notebook, fact: Fact, is_new_world: Bool) {
  claim resets_just_what_changed(old notebook, notebook) and keeps_facts(old notebook, notebook)
  claim every id, it in notebook.canon.facts { (old notebook).canon.facts.has(id) or it == fact }
  claim is_new_world or is_all_added_for_review(old notebook, notebook)

  _ = if is_new_world { notebook.add_fact(fact) } else { notebook.add_for_review(fact) }
}

// Nothing has been struck yet. Only facts that aren't wanted have been revised, and `outdated` has
// the rest of those.
spec fn is_partway(
  before: Notebook,
  now: Notebook,
  wanted: Set<Statement>,
  outdated: Map<FactId, Fact>,
) -> Bool {
  (every id, fact in before.canon.facts {
    now.canon.facts.has(id) and (is_unchanged(id, before, now) or not wanted.has(fact.statement))
  })
    and (every id, _ in outdated { before.canon.facts.has(id) and is_unchanged(id, before, now) })
    and every id, fact in now.canon.facts { outdated.has(id) != wanted.has(fact.statement) }
}

// Which outdated fact each new statement revises. It has to be of the same kind, and about the same
// character. If that leaves a choice, the closest pairs are matched first.
fn earlier_versions(outdated: Map<FactId, Fact>, fresh: [Fact]) -> Map<Statement, FactId> {
  var pairs = List<(FactId, Statement)>()
  for fact in fresh {
    for id, before in outdated {
      if are_versions(before, fact) { pairs.push((id, fact.statement)) }
    }
  }

  pairs.sort_by(((id, statement)) => distance(outdated[id].statement, statement))
  var earlier = Map<Statement, FactId>(), taken = Set<FactId>()
  for (id, statement) in pairs {
    if earlier.has(statement) or taken.has(id) { continue }
    earlier[statement] = id
    taken.add(id)
  }

  earlier
}

fn are_versions(a: Fact, b: Fact) -> Bool {
  kind_of(a.statement) == kind_of(b.statement) and a.statement.subject() == b.statement.subject()
}

// Lower is closer. For reigns, the realm counts most, and then whichever end has moved less.
fn distance(a: Statement, b: Statement) -> (Bool, Int, Int) {
  match (a, b) {
    (:born(_, x), :born(_, y)) | (:died(_, x), :died(_, y)) => (false, (Int(x) - y).abs(), 0)
    (:reigned(x), :reigned(y)) => {
      (starts, ends) = ((Int(x.from) - y.from).abs(), (x.end() - y.end()).abs())
      (not is_same_name(x.realm, y.realm), min(starts, ends), max(starts, ends))
    }
    else => (false, 0, 0)
  }
}

fn recast(statement: Statement, people: Map<PersonId, PersonId>) -> Statement {
  match statement {
    :born(person, year) => :born(people[person], year)
    :died(person, year) => :died(people[person], year)
    :parent(parent, child) => :parent(people[parent], people[child])
    :reigned(reign) => :reigned(Reign { ..reign, ruler: people[reign.ruler] })
  }
}
