// The file that editors pass around. It has the canon and nobody's progress. It goes by names, so
// it can be read and mended by hand.
import json { Json }
import ./canon { Canon, Character }
import ./drafts { FactDraft, FactKind, draft_of }
import ./notebook { Notebook }
import ./wording { advice }

data Entry {
  kind: FactKind,
  person: Text,
  parent: Text? = none,
  realm: Text? = none,
  year: Int? = none,
  until: Int? = none,
  source: Text? = none,
}

data CanonFile { title: Text, characters: List<Character>, facts: List<Entry> }

Entry is Json
CanonFile is Json

pub data Unreadable { reason: Text }

pub fn write_canon(canon: Canon) -> Text {
  facts = canon.facts.map((id, _) => entry_of(draft_of(canon, id)))
  json.pretty(json.encode(CanonFile {
    title: canon.title,
    characters: canon.characters.values(),
    facts,
  }))
}

pub fn read_canon(text: Str) -> Canon {
  file = json.decode_strict<CanonFile>(text) catch error { fail Unreadable { reason: "{error}" } }
  var notebook = Notebook(Canon("Untitled"))
  notebook.retitle(file.title) catch refusal {
    fail Unreadable { reason: "Title: {advice(refusal)}" }
  }

  for i, character in file.characters {
    _ = notebook.add_character(character) catch refusal {
      fail Unreadable { reason: "Character {i + 1}: {advice(refusal)}" }
    }
  }

  for i, entry in file.facts {
    _ = entry.draft().enter(edit notebook) catch refusal {
      fail Unreadable { reason: "Fact {i + 1}: {advice(refusal)}" }
    }
  }

  notebook.canon
}

fn entry_of(draft: FactDraft) -> Entry {
  Entry {
    kind: draft.kind,
    person: draft.person,
    parent: unless_empty(draft.parent),
    realm: unless_empty(draft.realm),
    year: draft.year.to_int(),
    until: draft.until.to_int(),
    source: unless_empty(draft.source),
  }
}

fn unless_empty(text: Str) -> Text? {
  if text.is_empty() { none } else { text }
}

fn Entry.draft(self) -> FactDraft {
  FactDraft {
    kind: @kind,
    person: @person,
    parent: @parent else "",
    realm: @realm else "",
    year: @year.map(year => "{year}") else "",
    until: @until.map(year => "{year}") else "",
    source: @source else "",
  }
}
