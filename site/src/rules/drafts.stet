// What's typed into the forms, and how it becomes facts. A draft is saved whole or not at all.
import json { Json }
import ./canon { Canon, Character, Pronouns, Refusal, is_same_name, tidy }
import ./contradictions { Contradiction, contradictions_in }
import ./facts { Fact, FactId, PersonId, Reign, Statement, Year }
import ./notebook { Notebook, keeps_facts, resets_just_what_changed, same_progress }

pub table FactKind | label: Str {
  birth            | "Birth"
  death            | "Death"
  parent           | "Parent"
  reign            | "Reign"
}

FactKind is Json

// The id is that of the fact being revised. A name that's new to the canon adds a character.
pub data FactDraft {
  id: FactId? = none,
  kind: FactKind = :birth,
  person: Text = "",
  parent: Text = "",
  realm: Text = "",
  year: Text = "",
  until: Text = "",
  source: Text = "",
}

// Only a new character's draft has years, parents and a source, and any of those may be blank.
pub data CharacterDraft {
  id: PersonId? = none,
  name: Text = "",
  pronouns: Pronouns = :they,
  born: Text = "",
  died: Text = "",
  first_parent: Text = "",
  second_parent: Text = "",
  source: Text = "",
}

pub fn kind_of(statement: Statement) -> FactKind {
  match statement {
    :born(_, _) => :birth
    :died(_, _) => :death
    :parent(_, _) => :parent
    :reigned(_) => :reign
  }
}

pub fn draft_of(canon: Canon, id: FactId) -> FactDraft {
  Fact { statement, source } = copy canon.facts[id]
  draft = FactDraft {
    id,
    kind: kind_of(statement),
    person: canon.name(statement.subject()),
    source,
  }

  match statement {
    :born(_, year) | :died(_, year) => FactDraft { ..draft, year: "{year}" }
    :parent(parent, _) => FactDraft { ..draft, parent: canon.name(parent) }
    :reigned(reign) => {
      until = reign.until.map(year => "{year}") else ""
      FactDraft { ..draft, realm: reign.realm, year: "{reign.from}", until }
    }
  }
}

pub fn character_draft_of(canon: Canon, id: PersonId) -> CharacterDraft {
  CharacterDraft { id, name: canon.name(id), pronouns: canon.characters[id].pronouns }
}

// A form saves all of its fields, so it would undo what another tab has changed since it was
// opened. These take the draft as it was then.
pub fn FactDraft.is_outdated(self, canon: Canon) -> Bool {
  @id is some(id) and canon.facts.has(id) and draft_of(canon, id) != self
}

pub fn CharacterDraft.is_outdated(self, canon: Canon) -> Bool {
  @id is some(id) and canon.characters.has(id) and character_draft_of(canon, id) != self
}

pub fn FactDraft.save(self, edit notebook: Notebook) -> FactId {
  claim if fails { identical(notebook, old notebook) }
  claim resets_just_what_changed(old notebook, notebook)
  claim if succeeds { @is_entered_at(result, old notebook, notebook) }

  var changed = copy notebook
  id = @enter(edit changed)
  notebook = changed
  id
}

// The draft has replaced the fact that it was opened on, or else been added and reset nothing.
// No other fact has changed.
spec fn FactDraft.is_entered_at(self, id: FactId, before: Notebook, after: Notebook) -> Bool {
  (after.canon.statement(id) is some(statement) and kind_of(statement) == @kind)
    and (every other, fact in before.canon.facts {
      other == id or after.canon.facts.get(other) == fact
    })
    and match @id {
      some(opened) => id == opened
      none => not before.canon.facts.has(id) and same_progress(before, after)
    }
}

pub fn FactDraft.enter(self, edit notebook: Notebook) -> FactId {
  claim if succeeds { resets_just_what_changed(old notebook, notebook) }
  claim if succeeds { @is_entered_at(result, old notebook, notebook) }

  person = find_or_add(edit notebook, @person)
  statement: Statement = match @kind {
    :birth => :born(person, read_year(@year))
    :death => :died(person, read_year(@year))
    :parent => :parent(find_or_add(edit notebook, @parent), person)
    :reign => {
      until = if is_blank(@until) { none } else { some(read_year(@until)) }
      :reigned(Reign {
        ruler: person,
        realm: @realm_in(notebook.canon),
        from: read_year(@year),
        until,
      })
    }
  }

  fact = Fact { statement, source: tidy(@source) }
  id = @id else return notebook.add_fact(fact)
  notebook.revise(id, fact)
  id
}

// "saltmere" is the same throne as "Saltmere", so it takes the spelling that other reigns have.
fn FactDraft.realm_in(self, canon: Canon) -> Text {
  if is_blank(@realm) { fail Refusal.blank_realm }
  for id, fact in canon.facts {
    :reigned(reign) = fact.statement else continue
    if @id != id and is_same_name(reign.realm, @realm) { return reign.realm }
  }

  tidy(@realm)
}

// The canon as it would be with this draft, and the contradictions that the draft would be in.
pub fn FactDraft.preview(self, canon: Canon) -> (Canon, FactId, List<Contradiction>)? {
  var trial = Notebook(canon)
  id = @enter(edit trial) catch _ { return none }
  (trial.canon, id, contradictions_in(trial.canon).filter(found => found.facts.has(id)))
}

pub fn CharacterDraft.save(self, edit notebook: Notebook) -> PersonId {
  claim if fails { identical(notebook, old notebook) }
  claim same_progress(old notebook, notebook) and keeps_facts(old notebook, notebook)

  character = Character { name: @name, pronouns: @pronouns }
  var changed = copy notebook
  person = @id else changed.add_character(character)
  changed.change_character(person, character)
  for draft in @facts() { _ = draft.enter(edit changed) }
  notebook = changed
  person
}

fn CharacterDraft.facts(self) -> List<FactDraft> {
  drafts = [
    FactDraft { kind: :birth, person: @name, year: @born },
    FactDraft { kind: :death, person: @name, year: @died },
    FactDraft { kind: :parent, person: @name, parent: @first_parent },
    FactDraft { kind: :parent, person: @name, parent: @second_parent },
  ]

  filled = drafts.filter(draft => not is_blank(draft.year + draft.parent))
  filled.map(draft => FactDraft { ..draft, source: @source })
}

fn find_or_add(edit notebook: Notebook, name: Str) -> PersonId {
  notebook.canon.find_character(name) else notebook.add_character(Character { name })
}

fn read_year(text: Str) -> Year {
  number = tidy(text).replace("−", "-").to_int() else fail Refusal.bad_year
  Year.of(number) else fail Refusal.bad_year
}

pub fn is_blank(text: Str) -> Bool { tidy(text).is_empty() }
