// The canon is everything that has been entered. It may contradict itself, as a shared world does.
import json { Json }
import unicode
import ./facts { Fact, FactId, PersonId, Reign, Statement }

// Pronouns only choose words, such as "aunt" or "uncle". No question tests them.
pub type Pronouns = she | he | they

pub data Character { name: Text, pronouns: Pronouns = :they }

// What a character is known by in files, whatever they're called. It's the name that they were
// entered under, and a number in case a renamed character has that too, as in "maud#1". So two
// editors who each entered Maud agree on it without ever having exchanged a file.
pub type Origin = distinct Text

pub type Refusal =
  | blank_name
  | name_taken
  | unknown_character
  | unknown_fact
  | already_entered
  | bad_year
  | blank_realm
  | outdated_form

pub type Canon {
  pub readonly title: Text,
  pub readonly characters: Map<PersonId, Character> = Map(),
  pub readonly facts: Map<FactId, Fact> = Map(),
  // A character has several once a file has matched them, by name, to one with another origin.
  pub readonly origins: Map<Origin, PersonId> = Map(),
  // The characters who have been removed, by the keys of their names. One who's entered again gets
  // their id back, so a question about them is still the same question.
  removed: Map<Text, PersonId> = Map(),
  // What each was called when they were removed, since they may be a question's old answer.
  last_names: Map<PersonId, Text> = Map(),
  next_id: Int = 1,
}
  // A fact's id is never used twice, so a new fact can't inherit an old one's progress.
  claim every id, _ in @facts { Int(id) < @next_id }
  claim every id, _ in @characters { Int(id) < @next_id }
  claim every _, id in @origins { @characters.has(id) }
  claim every _, id in @removed { Int(id) < @next_id }
  claim every _, fact in @facts { are_known(@characters, fact.statement) }

Pronouns is Json
Origin is Json
Character is Json
pub Canon is Json

fn are_known(characters: Map<PersonId, Character>, statement: Statement) -> Bool {
  if statement is :parent(parent, _) and not characters.has(parent) { return false }
  characters.has(statement.subject())
}

// A name without its stray spaces.
pub fn tidy(name: Str) -> Text { unicode.trim(name).words().list().join(" ") }

// Names that differ only in their capitals or their kinds of space have the same key.
pub fn name_key(name: Str) -> Text { unicode.name_key(unicode.words(name).join(" ")) }

pub fn is_same_name(a: Str, b: Str) -> Bool { name_key(a) == name_key(b) }

pub fn Canon.new(title: Str) -> Canon { Canon { title } }

pub fn Canon.retitle(edit self, title: Str) {
  if tidy(title).is_empty() { fail Refusal.blank_name }
  @title = tidy(title)
}

pub fn Canon.name(self, person: PersonId) -> Str {
  if @characters.get(person) is some(character) { character.name } else { @last_names[person] }
}

// A removed character still goes by their last name, unless it would now mean someone else.
pub fn Canon.can_name(self, person: PersonId) -> Bool {
  @characters.has(person)
    or (@last_names.get(person) is some(name) and @find_character(name) is none)
}

pub fn Canon.statement(self, id: FactId) -> Statement? { @facts.get(id)?.statement }

pub fn Canon.find_character(self, name: Str) -> PersonId? {
  // Keys are slow to work out, and a file names a character in every fact.
  for id, character in @characters {
    if character.name == name { return id }
  }

  wanted = name_key(name)
  for id, character in @characters {
    if name_key(character.name) == wanted { return id }
  }

  none
}

pub fn Canon.find_fact(self, statement: Statement) -> FactId? {
  claim if result is some(id) { @statement(id) == statement }

  for id, fact in @facts {
    if fact.statement == statement { return id }
  }

  none
}

pub fn Canon.facts_about(self, person: PersonId) -> List<FactId> {
  claim every id: FactId {
    result.has(id) == (@facts.get(id)?.statement.mentions(person) else false)
  }

  @facts.filter_map((id, fact) => if fact.statement.mentions(person) { id } else { none })
}

// The first year of birth that was entered for each character who has one.
pub fn Canon.birth_years(self) -> Map<PersonId, Int> {
  var years = Map<PersonId, Int>()
  for _, fact in @facts {
    if fact.statement is :born(person, year) and not years.has(person) { years[person] = year }
  }

  years
}

pub fn Canon.reigns(self) -> List<Reign> {
  @facts.filter_map((_, fact) => if fact.statement is :reigned(reign) { reign } else { none })
}

// Questions name their characters, so no two may share a name.
fn Canon.checked(self, character: Character, owner: PersonId?) -> Character {
  name = tidy(character.name)
  if name.is_empty() { fail Refusal.blank_name }
  if @find_character(name) is some(other) and owner != other { fail Refusal.name_taken }
  Character { ..character, name }
}

pub fn Canon.add_character(edit self, character: Character) -> PersonId {
  checked = @checked(character, none)
  id = @removed.swap_remove(name_key(checked.name)) else PersonId(@next_id)
  @characters[id] = checked
  @next_id += 1
  @add_origin(id)
  id
}

fn Canon.add_origin(edit self, person: PersonId) {
  key = name_key(@characters[person].name)
  var number = 1
  while @origins.has(Origin("{key}#{number}")) { number += 1 }
  @origins[Origin("{key}#{number}")] = person
}

pub fn Canon.set_origins(edit self, origins: Map<Origin, PersonId>) {
  @origins = origins.filter((_, person) => @characters.has(person))
}

// A character from an earlier save or a handwritten file starts from the name that they have now.
pub fn Canon.add_missing_origins(edit self) {
  covered = Set.of(@origins.values())
  for person in @characters.keys() {
    if not covered.has(person) { @add_origin(person) }
  }
}

pub fn Canon.change_character(edit self, id: PersonId, character: Character) {
  if not @characters.has(id) { fail Refusal.unknown_character }
  @characters[id] = @checked(character, id)
}

// The facts that mention the character go too.
pub fn Canon.remove_character(edit self, person: PersonId) {
  if @characters.get(person) is some(character) {
    @removed[name_key(character.name)] = person
    @last_names[person] = character.name
  }

  @facts.retain((_, fact) => not fact.statement.mentions(person))
  @characters.retain((id, _) => id != person)
  @origins.retain((_, id) => id != person)
}

pub fn Canon.forget_removed(edit self) {
  @removed = Map()
  @last_names = Map()
}

fn Canon.admit(self, statement: Statement, owner: FactId?) {
  if not are_known(@characters, statement) { fail Refusal.unknown_character }
  if @find_fact(statement) is some(other) and owner != other { fail Refusal.already_entered }
}

pub fn Canon.add_fact(edit self, fact: Fact) -> FactId {
  claim if succeeds { not (old @facts).has(result) and @facts.get(result) == fact }
  claim every id, other in old @facts { @facts.get(id) == other }

  @admit(fact.statement, none)
  id = FactId(@next_id)
  @facts[id] = fact
  @next_id += 1
  id
}

pub fn Canon.replace_fact(edit self, id: FactId, fact: Fact) {
  claim if fails { identical(self, old self) } else { @facts.get(id) == fact }
  claim every other: FactId { other == id or @facts.get(other) == (old @facts).get(other) }

  if not @facts.has(id) { fail Refusal.unknown_fact }
  @admit(fact.statement, id)
  @facts[id] = fact
}

pub fn Canon.remove_fact(edit self, id: FactId) { @facts.retain((other, _) => other != id) }

// Those who have no year of birth come last.
pub fn Canon.eldest_first(self) -> List<PersonId> {
  births = @birth_years()
  @characters.keys().sorted_by(person => births.get(person) else Int.max_value())
}
