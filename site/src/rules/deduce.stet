// Works out an answer from a chain of statements. Nothing here can see the rest of the canon, so
// the chain that's shown is all that the answer rests on.
import ./facts { PersonId, Statement }
import ./history { History, holds, is_family_path, is_true }
import ./questions { Answer, Finding, Kind, Kinship, Life, dated_event, span_of }

// Gives none unless the chain settles the answer.
pub fn deduce(kind: Kind, chain: [Statement]) -> Finding? {
  claim if result is some(finding) { follows(finding, chain) }
  claim result?.answer != :unrecorded
  claim if kind == :recall and chain.size == 1 { result is not none }

  match (kind, chain) {
    (:recall, [statement]) => recall(statement)
    (:kinship(up), _) => kinship(chain, up)
    (:ruler, [event, reign]) => ruler(event, reign)
    (:age, [birth, event]) => age(birth, event)
    (:elder, [first, second]) => elder(first, second)
    (:alive, [limit, event]) => not_alive(limit, event)
    (:alive, [birth, death, event]) => alive(birth, death, event)
    (:successor, [before, after]) => successor(before, after)
    else => none
  }
}

pub spec fn follows(finding: Finding, chain: [Statement]) -> Bool {
  every history: History {
    if (every statement in chain { holds(history, statement) }) { is_true(history, finding) }
  }
}

fn recall(statement: Statement) -> Finding {
  claim follows(result, [statement])

  match statement {
    :born(person, year) => Finding { ask: :year_of(:birth(person)), answer: :year(year) }
    :died(person, year) => Finding { ask: :year_of(:death(person)), answer: :year(year) }
    :parent(parent, child) => Finding { ask: :parent_of(child), answer: :person(parent) }
    :reigned(reign) => Finding { ask: :reign_of(reign.ruler, reign.realm), answer: span_of(reign) }
  }
}

// The first `up` links climb to an ancestor, and the rest descend.
fn kinship(links: [Statement], up: Int) -> Finding? {
  claim if result is some(finding) { follows(finding, links) }

  if not 0 <= up <= links.size { return none }
  (start, _) = try step(try links.first(), is_climbing: up > 0)
  var path: List<PersonId> = [start]
  for i, link in links {
    (from, to) = try step(link, is_climbing: i < up)
    if from != path[i] or path.has(to) { return none }
    path.push(to)
  }

  kin = Kinship { up, down: links.size - up }

  // The path that was walked is the one that shows the kinship in any history.
  prove every history: History {
    if (every link in links { holds(history, link) }) { is_family_path(history, path, kin) }
  }

  Finding { ask: :relation(start, path[links.size]), answer: :kin(kin) }
}

fn step(link: Statement, is_climbing: Bool) -> (PersonId, PersonId)? {
  :parent(parent, child) = link else return none
  if is_climbing { (child, parent) } else { (parent, child) }
}

// Years don't say who ruled on a day in the year that the throne changed hands.
fn ruler(dated: Statement, reigned: Statement) -> Finding? {
  (event, year) = try dated_event(dated)
  :reigned(reign) = reigned else return none
  if not reign.from < year < reign.end() { return none }
  Finding { ask: :ruler_at(event, reign.realm), answer: :person(reign.ruler) }
}

fn age(birth: Statement, later: Statement) -> Finding? {
  :born(person, year) = birth else return none
  if later.subject() != person { return none }
  match later {
    :died(_, death) => Finding { ask: :age_at_death(person), answer: :age(Int(death) - year) }
    :reigned(reign) => {
      Finding { ask: :age_at_crowning(person, reign.realm), answer: :age(Int(reign.from) - year) }
    }
    else => none
  }
}

fn elder(first: Statement, second: Statement) -> Finding? {
  (:born(a, a_year), :born(b, b_year)) = (first, second) else return none
  if a == b { return none }
  answer: Answer = if a_year == b_year {
    :same_year
  } else {
    :person(if a_year < b_year { a } else { b })
  }

  Finding { ask: :elder_of(a, b), answer }
}

// One date is enough to show that someone was yet to be born, or already dead.
fn not_alive(limit: Statement, dated: Statement) -> Finding? {
  (event, year) = try dated_event(dated)
  life: Life = match limit {
    :born(_, birth) if year < birth => :unborn
    :died(_, death) if death < year => :dead
    else => return none
  }

  if event.person() == limit.subject() { return none }
  Finding { ask: :alive_at(limit.subject(), event), answer: :life(life) }
}

// It takes both dates to show that they were alive. A missing death doesn't mean that they lived.
fn alive(birth: Statement, death: Statement, dated: Statement) -> Finding? {
  (:born(person, from), :died(same, until)) = (birth, death) else return none
  (event, year) = try dated_event(dated)
  if same != person or event.person() == person or not from < year < until { return none }
  Finding { ask: :alive_at(person, event), answer: :life(:living) }
}

// A gap between two reigns may hide a ruler whom nobody has entered.
fn successor(first: Statement, second: Statement) -> Finding? {
  claim if result is some(finding) { follows(finding, [first, second]) }

  (:reigned(before), :reigned(after)) = (first, second) else return none
  if before.realm != after.realm or before.ruler == after.ruler { return none }
  if before.until != after.from { return none }
  Finding { ask: :successor_of(before.ruler, before.realm), answer: :person(after.ruler) }
}
