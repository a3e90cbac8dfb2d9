// Searches for the contradictions that no three facts show, since they span generations.
import ./canon { Canon }
import ./facts { FactId, PersonId, Year }
import ./family { Family, links_in }

// Lines of descent that return to where they began. Every link that's in a loop is in one of them.
pub fn loops(canon: Canon) -> List<List<FactId>> {
  family = Family(links_in(canon))
  var found = List<List<FactId>>()
  for link in family.links {
    if link.parent == link.child or found.any(ids => ids.has(link.id)) { continue }
    way_back = family.descent(link.child, link.parent) else continue
    found.push([link.id] + way_back.map(step => step.id))
  }

  found
}

// Some facts, which together say that someone was born no later than a year.
data Deadline { year: Int, facts: List<FactId> }

fn deadlines_in(canon: Canon, family: Family) -> Map<PersonId, List<Deadline>> {
  var deadlines = Map<PersonId, List<Deadline>>()
  for id, fact in canon.facts {
    year = fact.statement.born_by() else continue
    person = fact.statement.subject()
    deadlines.get_or_insert(person, []).push(Deadline { year, facts: [id] })
    if fact.statement is not :died(_, _) { continue }
    for link in family.to_children(person) {
      deadline = Deadline { year: year + 1, facts: [link.id, id] }
      deadlines.get_or_insert(link.child, []).push(deadline)
    }
  }

  deadlines
}

// The longest line down to each descendant. A line stops at anyone who has a birth year, since the
// trouble would then show in a shorter line that begins or ends with them.
fn longest_lines(
  family: Family,
  elder: PersonId,
  dated: Set<PersonId>,
) -> Map<PersonId, List<FactId>> {
  var lines = Map<PersonId, List<FactId>>.of_pairs([(elder, [])])
  var waiting = Deque<PersonId>()
  waiting.push_back(elder)
  while waiting.pop_front() is some(person) {
    for link in family.to_children(person) {
      line = lines[person] + [link.id]
      if lines.get(link.child) is some(known) and known.size >= line.size { continue }
      lines[link.child] = line
      if not dated.has(link.child) { waiting.push_back(link.child) }
    }
  }

  lines
}

// Lines whose dates leave less than a year for each generation. Each runs from an ancestor's birth.
pub fn crowded_lines(canon: Canon) -> List<List<FactId>> {
  family = Family(links_in(canon)).without_loops()
  deadlines = deadlines_in(canon, family)
  births: List<(FactId, PersonId, Year)> = canon.facts.filter_map((id, fact) => {
    :born(person, year) = fact.statement else return none
    (id, person, year)
  })

  dated = Set.of(births.map(birth => birth.1))
  var found = List<List<FactId>>()
  for (birth, elder, year) in births {
    for heir, line in longest_lines(family, elder, dated) {
      for deadline in deadlines.get(heir) else [] {
        // Anything shorter is a direct contradiction, and a line that doubles back has a shorter.
        is_long = line.size > 0 and line.size + deadline.facts.size > 2
        if is_long and deadline.year < year + line.size and not line.has(deadline.facts[0]) {
          found.push([birth] + line + deadline.facts)
        }
      }
    }
  }

  found
}
