// The part of the canon that the drill is aimed at. Only the picks are kept, and their facts are
// worked out afresh, so a focus follows every edit. Contradicted facts count here.
import json { Json }
import ./canon { Canon, name_key, tidy }
import ./evidence { Evidence }
import ./facts { Fact, FactId, PersonId, Statement }

// What can be picked. A book or a realm goes by the key of its name.
pub type Topic = book(Text) | realm(Text) | line(PersonId)

Topic is Json

// Each pick, with the name to list it under once the canon no longer has it.
pub type Focus = Map<Topic, Text>

// The facts of a focus. One whose picks cover nothing has none, and isn't the whole world.
pub type Scope = whole | only(Set<FactId>)

pub fn Scope.has(self, id: FactId) -> Bool { self is not :only(ids) or ids.has(id) }

// Whether a chain of these facts has one of the focus.
pub fn Scope.meets(self, ids: [FactId]) -> Bool { self is :whole or ids.any(id => @has(id)) }

pub fn scope_of(evidence: Evidence, focus: Focus) -> Scope {
  claim (result is :whole) == focus.is_empty()
  claim every id, fact in evidence.canon.facts {
    result.has(id) == (focus.is_empty() or any topic, _ in focus { covers(evidence, topic, fact) })
  }

  if focus.is_empty() { return :whole }
  covered = focus.keys().map(topic => covered_by(evidence, topic))
  :only(Set.of(evidence.canon.facts.keys().filter(id => covered.any(facts => facts.has(id)))))
}

pub spec fn covers(evidence: Evidence, topic: Topic, fact: Fact) -> Bool {
  match topic {
    :book(key) => name_key(fact.source.cut(',').0) == key
    :realm(key) => is_of_realm(evidence.canon, key, fact.statement)
    :line(founder) => evidence.family.line_of(founder).has(fact.statement.subject())
  }
}

spec fn is_of_realm(canon: Canon, key: Str, statement: Statement) -> Bool {
  match statement {
    :reigned(reign) => name_key(reign.realm) == key
    :born(person, _) | :died(person, _) => has_ruled(canon, key, person)
    :parent(_, _) => false
  }
}

spec fn has_ruled(canon: Canon, key: Str, person: PersonId) -> Bool {
  any _, fact in canon.facts {
    fact.statement is :reigned(reign) and reign.ruler == person and name_key(reign.realm) == key
  }
}

pub fn covered_by(evidence: Evidence, topic: Topic) -> Map<FactId, Fact> {
  claim every id, fact in evidence.canon.facts { result.has(id) == covers(evidence, topic, fact) }

  canon = evidence.canon
  match topic {
    :book(key) => {
      spellings = spellings_of(key, books_in(canon))
      canon.facts.filter((_, fact) => spellings.has(book_of(fact)))
    }
    :realm(key) => facts_of_realm(canon, key)
    :line(founder) => {
      line = evidence.family.line_of(founder)
      canon.facts.filter((_, fact) => line.has(fact.statement.subject()))
    }
  }
}

fn facts_of_realm(canon: Canon, key: Str) -> Map<FactId, Fact> {
  claim every id, fact in canon.facts { result.has(id) == is_of_realm(canon, key, fact.statement) }

  spellings = spellings_of(key, realms_in(canon))
  rulers = Set.of(canon.reigns().filter(it => spellings.has(it.realm)).map(it => it.ruler))
  prove every person: PersonId { rulers.has(person) == has_ruled(canon, key, person) }
  canon.facts.filter((_, fact) => match fact.statement {
    :reigned(reign) => spellings.has(reign.realm)
    :born(person, _) | :died(person, _) => rulers.has(person)
    :parent(_, _) => false
  })
}

// Keys are slow to work out, so that's done for each spelling, and not for each fact.
fn spellings_of(key: Str, names: Set<Text>) -> Set<Text> {
  claim every name in names { result.has(name) == (name_key(name) == key) }

  names.filter(name => name_key(name) == key)
}

// All that can be picked, by name. A book or a realm is spelled as it was first entered.
pub fn topics_in(canon: Canon) -> Map<Topic, Text> {
  var topics = Map<Topic, Text>()
  for book in books_in(canon) {
    if not tidy(book).is_empty() { _ = topics.get_or_insert(:book(name_key(book)), tidy(book)) }
  }

  for realm in realms_in(canon) { _ = topics.get_or_insert(:realm(name_key(realm)), realm) }
  for person, character in canon.characters { topics[:line(person)] = character.name }
  topics
}

fn book_of(fact: Fact) -> Text { fact.source.cut(',').0 }

fn books_in(canon: Canon) -> Set<Text> { Set.of(canon.facts.map((_, fact) => book_of(fact))) }

fn realms_in(canon: Canon) -> Set<Text> {
  claim every _, fact in canon.facts {
    fact.statement is not :reigned(reign) or result.has(reign.realm)
  }

  Set.of(canon.reigns().map(reign => reign.realm))
}
