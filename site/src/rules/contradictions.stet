// Finds the facts that can't all be true. The page never picks a winner: it sets all of them aside.
import ./canon { Canon }
import ./facts { FactId, PersonId, Reign, Statement }
import ./lineage

pub type Flaw =
  | backward_reign
  | two_births
  | two_deaths
  | before_birth
  | reign_after_death
  | shared_throne
  | not_younger_than_parent
  | long_after_parents_death
  | three_parents
  | own_ancestor
  | no_time_for_generations
  // These dates may or may not clash. The search gave up in a loop before it could tell.
  | unchecked

pub data Contradiction { flaw: Flaw, facts: List<FactId> }

// One reign may end in the year that the next begins.
fn overlap(a: Reign, b: Reign) -> Bool {
  a.realm == b.realm and a.from < b.end() and b.from < a.end()
}

// What's wrong with a statement by itself.
pub fn flaw_of_one(statement: Statement) -> Flaw? {
  match statement {
    :reigned(reign) if reign.end() < reign.from => :backward_reign
    :parent(parent, child) if parent == child => :own_ancestor
    else => none
  }
}

// What's wrong with two different statements. Each flaw is found in just one of their two orders.
pub fn flaw_of_two(first: Statement, second: Statement) -> Flaw? {
  if first is :reigned(a) and second is :reigned(b) {
    is_in_order = (a.from, a.end(), a.ruler) < (b.from, b.end(), b.ruler)
    return if is_in_order and overlap(a, b) { :shared_throne } else { none }
  }

  if first.subject() != second.subject() { return none }
  match (first, second) {
    (:born(_, a), :born(_, b)) if a < b => :two_births
    (:died(_, a), :died(_, b)) if a < b => :two_deaths
    (:born(_, birth), :died(_, death)) if death < birth => :before_birth
    (:born(_, birth), :reigned(reign)) if reign.from < birth => :before_birth
    (:died(_, death), :reigned(reign)) if death < reign.end() => :reign_after_death
    else => none
  }
}

// What's wrong with two statements, given that `parent` is a parent of `child`. A fantasy world
// sets its own lifespans, so a parent need only be older. A child may be born in the year after a
// parent's death.
pub fn flaw_across(
  parent: PersonId,
  child: PersonId,
  first: Statement,
  second: Statement,
) -> Flaw? {
  if second.subject() != child { return none }
  match (first, second) {
    (:born(person, birth), _) if person == parent => {
      if (try second.born_by()) <= birth { :not_younger_than_parent } else { none }
    }
    (:died(person, death), :born(_, birth)) if person == parent and birth - 1 > death => {
      :long_after_parents_death
    }
    (:parent(a, same), :parent(b, _)) if same == child and parent < a < b => :three_parents
    else => none
  }
}

pub fn is_blamed(found: [Contradiction], id: FactId) -> Bool {
  found.any(contradiction => contradiction.facts.has(id))
}

fn among_two(canon: Canon) -> List<Contradiction> {
  claim blames_pairs(canon, result)

  var found = List<Contradiction>()
  for i, first in canon.facts {
    if flaw_of_one(first.statement) is some(flaw) { found.push(Contradiction { flaw, facts: [i] }) }
    for j, second in canon.facts {
      flaw = flaw_of_two(first.statement, second.statement) else continue
      found.push(Contradiction { flaw, facts: [i, j] })
    }
  }

  found
}

fn across_link(
  canon: Canon,
  link: FactId,
  parent: PersonId,
  child: PersonId,
) -> List<Contradiction> {
  claim blames_across(canon, link, parent, child, result)

  var found = List<Contradiction>()
  for i, first in canon.facts {
    if first.statement.subject() != parent and first.statement.subject() != child { continue }
    for j, second in canon.facts {
      flaw = flaw_across(parent, child, first.statement, second.statement) else continue
      found.push(Contradiction { flaw, facts: [i, link, j] })
    }
  }

  found
}

fn across_links(canon: Canon) -> List<Contradiction> {
  claim blames_triples(canon, result)

  var found = List<Contradiction>()
  for link, fact in canon.facts {
    :parent(parent, child) = fact.statement else continue
    if parent != child { found.append(across_link(canon, link, parent, child)) }
  }

  found
}

// The contradictions that run through several generations.
fn along_lines(canon: Canon) -> List<Contradiction> {
  loops = lineage.loops(canon).map(facts => Contradiction { flaw: :own_ancestor, facts })
  lines = lineage.search_lines(canon, Set.of(loops.flat_map(found => found.facts)))
  crowded = lines.crowded.map(facts => Contradiction { flaw: :no_time_for_generations, facts })
  if lines.unchecked.is_empty() { return loops + crowded }
  loops + crowded + [Contradiction { flaw: :unchecked, facts: lines.unchecked }]
}

pub fn contradictions_in(canon: Canon) -> List<Contradiction> {
  claim blames_pairs(canon, result) and blames_triples(canon, result)

  among_two(canon) + across_links(canon) + along_lines(canon)
}

// Every fact that's flawed by itself, or together with another, is in a contradiction.
pub spec fn blames_pairs(canon: Canon, found: [Contradiction]) -> Bool {
  every i, first in canon.facts {
    (flaw_of_one(first.statement) is none or is_blamed(found, i))
      and every j, second in canon.facts {
        flaw_of_two(first.statement, second.statement) is none
          or (is_blamed(found, i) and is_blamed(found, j))
      }
  }
}

spec fn blames_across(
  canon: Canon,
  link: FactId,
  parent: PersonId,
  child: PersonId,
  found: [Contradiction],
) -> Bool {
  every i, first in canon.facts {
    every j, second in canon.facts {
      if flaw_across(parent, child, first.statement, second.statement) is not none {
        is_blamed(found, i) and is_blamed(found, link) and is_blamed(found, j)
      }
    }
  }
}

// So is every parent link that clashes with two other facts, and so are those two.
pub spec fn blames_triples(canon: Canon, found: [Contradiction]) -> Bool {
  every link, fact in canon.facts {
    if fact.statement is :parent(parent, child) and parent != child {
      blames_across(canon, link, parent, child, found)
    }
  }
}
