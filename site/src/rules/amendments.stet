// What differs between two versions of a canon, apart from what its facts state. These changes
// reset no progress, but they do replace what someone has entered.
import ./canon { Canon, Character }
import ./facts { FactId }

// A character is none where they're missing from that version.
pub type Amendment =
  | title(before: Text, after: Text)
  | character(before: Character?, after: Character?)
  | source(FactId, before: Text, after: Text)

// `after` was made by editing `before`, so an id means the same in both.
pub fn amendments(before: Canon, after: Canon) -> List<Amendment> {
  // No title, character or source is replaced or removed without being listed.
  claim after.title == before.title or result.has(:title(before.title, after.title))
  claim every id, character in before.characters {
    after.characters.get(id) == character
      or result.has(:character(character, after.characters.get(id)))
  }

  claim every id, fact in before.facts {
    if after.facts.get(id) is some(later) and later.source != fact.source {
      result.has(:source(id, fact.source, later.source))
    }
  }

  retitled: List<Amendment> = if after.title == before.title {
    []
  } else {
    [:title(before.title, after.title)]
  }

  changed = before.characters.filter_map((id, character) => {
    later = after.characters.get(id)
    if later == character { none } else { Amendment.character(character, later) }
  })

  joined = after.characters.filter_map((id, character) => {
    if before.characters.has(id) { none } else { Amendment.character(none, character) }
  })

  sources = before.facts.filter_map((id, fact) => {
    later = try after.facts.get(id)
    if later.source == fact.source { none } else { Amendment.source(id, fact.source, later.source) }
  })

  retitled + changed + joined + sources
}
