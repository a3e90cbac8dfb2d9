// The file that editors pass around. It has the canon and nobody's progress. It goes by names, so
// it can be read and mended by hand. A character's origins only serve to follow a renaming.
import json { Json }
import ./canon { Canon, Character, Origin, Pronouns }
import ./drafts { FactDraft, FactKind, draft_of }
import ./facts { PersonId }
import ./notebook { Notebook }
import ./wording { advice }

data Entry {
  kind: FactKind,
  person: Text,
  parent: Text? = none,
  realm: Text? = none,
  year: Int? = none,
  until: Int? = none,
  source: Text? = none,
}

data Member { name: Text, pronouns: Pronouns = :they, origins: List<Origin> = [] }

data CanonFile { title: Text, characters: List<Member>, facts: List<Entry> }

Entry is Json
Member is Json
CanonFile is Json

pub data Unreadable { reason: Text }

pub fn write_canon(canon: Canon) -> Text {
  facts = canon.facts.map((id, _) => entry_of(draft_of(canon, id)))
  origins = canon.origins.keys().group_by(origin => canon.origins[origin])
  characters = canon.characters.map((id, it) => {
    Member { name: it.name, pronouns: it.pronouns, origins: origins.get(id) else [] }
  })

  json.pretty(json.encode(CanonFile { title: canon.title, characters, facts }))
}

pub fn read_canon(text: Str) -> Canon {
  file = json.decode_strict<CanonFile>(text) catch error { fail Unreadable { reason: "{error}" } }
  var notebook = Notebook(Canon("Untitled"))
  notebook.retitle(file.title) catch refusal {
    fail Unreadable { reason: "Title: {advice(refusal)}" }
  }

  var holders = Map<Origin, List<PersonId>>()
  for i, member in file.characters {
    character = Character { name: member.name, pronouns: member.pronouns }
    person = notebook.add_character(character) catch refusal {
      fail Unreadable { reason: "Character {i + 1}: {advice(refusal)}" }
    }

    for origin in member.origins { holders.get_or_insert(origin, []).push(person) }
  }

  for i, entry in file.facts {
    _ = entry.draft().enter(edit notebook) catch refusal {
      fail Unreadable { reason: "Fact {i + 1}: {advice(refusal)}" }
    }
  }

  // An origin that has been copied by hand to a second character says nothing about either.
  holders.retain((_, people) => people.size == 1)
  var canon = copy notebook.canon
  canon.set_origins(Map.of(holders.keys(), origin => (origin, holders[origin][0])))
  canon
}

fn entry_of(draft: FactDraft) -> Entry {
  Entry {
    kind: draft.kind,
    person: draft.person,
    parent: unless_empty(draft.parent),
    realm: unless_empty(draft.realm),
    year: draft.year.to_int(),
    until: draft.until.to_int(),
    source: unless_empty(draft.source),
  }
}

fn unless_empty(text: Str) -> Text? {
  if text.is_empty() { none } else { text }
}

fn Entry.draft(self) -> FactDraft {
  FactDraft {
    kind: @kind,
    person: @person,
    parent: @parent else "",
    realm: @realm else "",
    year: @year.map(year => "{year}") else "",
    until: @until.map(year => "{year}") else "",
    source: @source else "",
  }
}
