// Searches for the contradictions that no three facts show, since they span generations.
import ./canon { Canon }
import ./facts { FactId, PersonId }
import ./family { Family, Link, links_in }

// Lines of descent that return to where they began. Every link that's in a loop is in one of them.
pub fn loops(canon: Canon) -> List<List<FactId>> {
  family = Family(links_in(canon))
  var found = List<List<FactId>>()
  for link in family.links {
    if link.parent == link.child or found.any(ids => ids.has(link.id)) { continue }
    way_back = family.descent(link.child, link.parent) else continue
    found.push([link.id] + way_back.map(step => step.id))
  }

  found
}

// Some facts, which together say that someone was born no later than a year.
data Deadline { year: Int, facts: List<FactId> }

fn Deadline.date(self) -> FactId { @facts[@facts.size - 1] }

fn deadlines_in(canon: Canon, family: Family) -> Map<PersonId, List<Deadline>> {
  var deadlines = Map<PersonId, List<Deadline>>()
  for id, fact in canon.facts {
    year = fact.statement.born_by() else continue
    person = fact.statement.subject()
    deadlines.get_or_insert(person, []).push(Deadline { year, facts: [id] })
    if fact.statement is not :died(_, _) { continue }
    for link in family.to_children(person) {
      deadline = Deadline { year: year + 1, facts: [link.id, id] }
      deadlines.get_or_insert(link.child, []).push(deadline)
    }
  }

  deadlines
}

// The ways through a knot of loops multiply with its size, so the search takes only this many steps
// inside loops. Their links are set aside anyway, and so are the dates that it then can't check.
const most_steps_in_loops = 20_000

// Someone whom a line has reached, and the earliest year that it lets them be born. A line can only
// meet anyone twice by going round a loop, so `passed` has just those on the loop that it's in.
data Place { person: PersonId, earliest: Int, passed: List<PersonId> = [] }

// Follows every line of descent from a birth. Lines that reach the same place go on alike, so the
// rest is only searched once.
type Search {
  family: Family,
  looped: Set<FactId>,
  dated: Set<PersonId>,
  deadlines: Map<PersonId, List<Deadline>>,
  steps_in_loops: Int = 0,
  has_given_up: Bool = false,
  endings: Map<Place, List<FactId>?> = Map(),
  found: List<List<FactId>> = [],
  blamed: Set<FactId> = Set(),
}

// Lists the crowded lines that begin with `line`, and returns how one of them ends.
fn Search.follow(edit self, line: [FactId], place: Place) -> List<FactId>? {
  if @endings.get(place) is some(known) { return known }
  var ending: List<FactId>? = none
  for link in @family.to_children(place.person) {
    next = @step(place, link) else continue
    for rest in @endings_after(line, link, next) {
      @report(line + [link.id] + rest)
      ending = [link.id] + rest
    }
  }

  @endings[place] = ending
  ending
}

fn Search.step(edit self, from: Place, link: Link) -> Place? {
  next = Place { person: link.child, earliest: from.earliest + 1 }
  if not @looped.has(link.id) { return next }
  if from.passed.has(link.child) { return none }
  if @steps_in_loops >= most_steps_in_loops {
    @has_given_up = true
    return none
  }

  @steps_in_loops += 1
  Place { ..next, passed: from.passed + [from.person] }
}

// The deadlines that this link overruns, and then a way on from it to another. A line stops at
// anyone who has a birth year, since the trouble would then show in a shorter line that begins or
// ends with them.
fn Search.endings_after(edit self, line: [FactId], link: Link, next: Place) -> List<List<FactId>> {
  overrun = (@deadlines.get(link.child) else []).filter(deadline => deadline.year < next.earliest)

  // A line that doubles back up its last link has a shorter one inside it.
  var endings = overrun.map(deadline => deadline.facts).filter(facts => not facts.has(link.id))
  if not @dated.has(link.child) and @follow(line + [link.id], next) is some(rest) {
    endings.push(rest)
  }

  endings
}

// Three facts are a direct contradiction. Lines can far outnumber facts, so one is only listed if
// it blames something new.
fn Search.report(edit self, line: [FactId]) {
  if line.size <= 3 or line.all(id => @blamed.has(id)) { return }
  for id in line { @blamed.add(id) }
  @found.push(line)
}

// Those whom a line from `elder` could reach by way of a loop.
fn Search.heirs_past_loops(self, elder: PersonId) -> List<PersonId> {
  var reached = [(elder, false)].list(), seen = Set.of([(elder, false), (elder, true)]), next = 0
  while reached.get(next) is some((person, is_past_loop)) {
    next += 1
    if person != elder and @dated.has(person) { continue }
    for link in @family.to_children(person) {
      heir = (link.child, is_past_loop or @looped.has(link.id))
      if seen.add(heir) { reached.push(heir) }
    }
  }

  reached.filter(it => it.1).map(it => it.0)
}

pub data Lines {
  // Lines whose dates leave less than a year for each generation. Each runs from an ancestor's
  // birth. Unless the search gave up, every fact that's in such a line is in one of these.
  crowded: List<List<FactId>>,
  // The dates at either end of each line that it gave up on.
  unchecked: List<FactId>,
}

// `looped` has the links that are in loops.
pub fn search_lines(canon: Canon, looped: Set<FactId>) -> Lines {
  family = Family(links_in(canon).filter(link => link.parent != link.child))
  deadlines = deadlines_in(canon, family)
  var search = Search { family, looped, dated: Set.of(canon.birth_years().keys()), deadlines }
  var unchecked = Set<FactId>()
  for id, fact in canon.facts {
    :born(person, year) = fact.statement else continue
    _ = search.follow([id], Place { person, earliest: year })
    if not search.has_given_up { continue }
    for heir in search.heirs_past_loops(person) {
      unchecked.add(id)
      for deadline in search.deadlines.get(heir) else [] { unchecked.add(deadline.date()) }
    }
  }

  Lines { crowded: search.found, unchecked: unchecked.keys() }
}
