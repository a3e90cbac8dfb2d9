import random
import ./canon { Character }
import ./facts { Fact, Year, max_year }
import ./helpers {
  Sketch, add_large_loop, born, canon_of, died, fact_at, parent, reigned, sketched,
}

fn flaws(statements: [Statement]) -> List<Flaw> {
  contradictions_in(canon_of(statements)).map(contradiction => contradiction.flaw)
}

// The positions of the statements that no contradiction names.
fn in_use(statements: [Statement]) -> List<Int> {
  found = contradictions_in(canon_of(statements))
  List.filled_by(statements.size, i => i).filter(i => not is_blamed(found, fact_at(i)))
}

expect flaws([]) == []
expect flaws([reigned(1, 20, 10)]) == [:backward_reign]
expect flaws([born(1, 12), born(1, 10)]) == [:two_births]
expect flaws([died(1, 10), died(1, 12)]) == [:two_deaths]
expect flaws([died(1, 9), born(1, 10)]) == [:before_birth]
expect flaws([born(1, 10), reigned(1, 9, 20)]) == [:before_birth]
expect flaws([died(1, 19), reigned(1, 9, 20)]) == [:reign_after_death]
expect flaws([died(1, max_year), reigned(1, 9, none)]) == [:reign_after_death]
expect flaws([reigned(2, 10, 20), reigned(1, 10, 20)]) == [:shared_throne]
expect flaws([reigned(1, 10, none), reigned(2, 500, 500)]) == [:shared_throne]
expect flaws([born(1, 10), parent(1, 2), born(2, 10)]) == [:not_younger_than_parent]
expect flaws([died(1, 10), parent(1, 2), born(2, 12)]) == [:long_after_parents_death]
expect flaws([parent(3, 4), parent(1, 4), parent(2, 4)]) == [:three_parents]
expect flaws([parent(1, 1)]) == [:own_ancestor]
expect flaws([parent(1, 2), parent(2, 3), parent(3, 1)]) == [:own_ancestor]

test "what's only unusual isn't a contradiction" {
  expect flaws([born(1, 10), died(1, 10), reigned(1, 10, 10)]) == []
  expect flaws([born(1, -900), died(1, 10), parent(1, 2), born(2, 11)]) == []
  expect flaws([reigned(1, 10, 20), reigned(2, 20, 20), reigned(1, 20, none)]) == []
  expect flaws([reigned(1, 10, 20), reigned(2, 10, 20, realm: "Esk")]) == []
}

test "dates are checked through people who have none" {
  line = [born(1, 10), parent(1, 2), parent(2, 3)]
  expect flaws(line + [born(3, 12)]) == []
  expect contradictions_in(canon_of(line + [born(3, 11)]))
    == [Contradiction { flaw: :no_time_for_generations, facts: [0, 1, 2, 3].map(fact_at) }]
  expect flaws([born(1, 50), parent(1, 3), parent(2, 3), died(2, 20)]) == [:no_time_for_generations]
}

test "both of two lines that clash are set aside" {
  diamond = [born(1, 300), parent(1, 2), parent(1, 3), parent(2, 4), parent(3, 4), born(4, 250)]
  expect contradictions_in(canon_of(diamond)).map(it => it.facts)
    == [[0, 1, 3, 5].map(fact_at), [0, 2, 4, 5].map(fact_at)]
}

test "a shorter line is set aside only if it clashes too" {
  lines = [parent(1, 2), parent(2, 5), parent(1, 3), parent(3, 4), parent(4, 5), born(1, 10)]
  expect in_use(lines + [born(5, 11)]) == []
  expect in_use(lines + [born(5, 12)]) == [0, 1]
}

test "a line is checked against the death of a parent who is on a longer one" {
  longer = [parent(1, 2), parent(2, 3), parent(3, 5)]
  expect in_use([born(1, 50), died(3, 20)] + longer + [parent(1, 5)]) == []
}

test "a loop doesn't hide a line that runs through it" {
  line = [born(1, 10), parent(1, 2), parent(2, 3), parent(3, 4), parent(3, 2)]
  expect in_use(line + [born(4, 12)]) == []
  expect in_use(line + [born(4, 13)]) == [0, 1, 3, 5]
}

test "a knot of loops is searched in a bounded time, and a line outside it is still found" {
  var canon = canon_of([born(1, 10), parent(1, 2), parent(2, 3), born(3, 11)]), knot = List<Int>()
  for number in 0..14 {
    knot.push(Int(canon.add_character(Character { name: "K{number}" })))
  }

  for elder in [1] + knot {
    for child in knot { _ = canon.add_fact(Fact { statement: parent(elder, child) }) }
  }

  // Entering it again puts the line's first link after the knot's.
  canon.remove_fact(fact_at(1))
  first_link = canon.add_fact(Fact { statement: parent(1, 2) })
  lines = along_lines(canon).filter(it => it.flaw == :no_time_for_generations)
  expect lines.map(it => it.facts) == [[fact_at(0), first_link, fact_at(2), fact_at(3)]]
}

test "one wrong year isn't blamed on every ancestor" {
  expect flaws([born(1, 10), parent(1, 2), born(2, 30), parent(2, 3), born(3, 5)])
    == [:not_younger_than_parent]
}

test "a death before a birth isn't blamed on the children" {
  expect flaws([born(1, 10), died(1, 5), parent(1, 2)]) == [:before_birth]
}

// A slow, plain model. Everyone's birth and death start early, and are put off for as long as any
// statement asks for that. If that ever has to move a stated year, or never ends, no history fits.
fn has_history(statements: [Statement]) -> Bool {
  var births = List.filled(6, -100), deaths = List.filled(6, -100)
  for _ in 0..40 {
    before = (copy births, copy deaths)
    for statement in statements { put_off(statement, edit births, edit deaths) }
    for person in 0..6 { deaths[person] = max(deaths[person], births[person]) }
    if before == (births, deaths) {
      return statements.all(statement => fits(statement, statements, births, deaths))
    }
  }

  false
}

fn put_off(statement: Statement, edit births: List<Int>, edit deaths: List<Int>) {
  person = Int(statement.subject())
  match statement {
    :born(_, year) => births[person] = max(births[person], year)
    :died(_, year) => deaths[person] = max(deaths[person], year)
    :reigned(reign) => deaths[person] = max(deaths[person], reign.until else 1000)
    :parent(elder, _) => {
      births[person] = max(births[person], births[Int(elder)] + 1)
      deaths[Int(elder)] = max(deaths[Int(elder)], births[person] - 1)
    }
  }
}

fn fits(statement: Statement, all: [Statement], births: [Int], deaths: [Int]) -> Bool {
  person = Int(statement.subject())
  match statement {
    :born(_, year) => births[person] == year
    :died(_, year) => deaths[person] == year
    :parent(_, child) => all.count(other => other is :parent(_, same) and same == child) <= 2
    :reigned(reign) => births[person] <= reign.from <= (reign.until else 1000)
      and all.all(other => {
        :reigned(rival) = other else return true
        is_apart = (rival.until else 1000) <= reign.from or (reign.until else 1000) <= rival.from
        rival == reign or rival.realm != reign.realm or is_apart
      })
  }
}

// Every set of these statements that no history fits, but would if any one of them were left out.
fn smallest_clashes(statements: [Statement]) -> List<List<Statement>> {
  var clashes = List<List<Statement>>(), possible: List<List<Statement>> = [[]]
  for statement in statements {
    for others in copy possible {
      more = others + [statement]
      if clashes.any(clash => clash.all(it => more.has(it))) { continue }
      if has_history(more) { possible.push(more) } else { clashes.push(more) }
    }
  }

  clashes
}

// The one kind of clash that isn't blamed as a whole: a line of descent that passes through someone
// who has a year of birth of their own.
fn passes_a_birth(clash: [Statement], all: [Statement]) -> Bool {
  all.any(statement => {
    :born(person, _) = statement else return false
    is_child = clash.any(it => it is :parent(_, child) and child == person)
    children = clash.count(it => it is :parent(elder, _) and elder == person)

    // A line may end with a link up to a parent who had died, which isn't a step down through them.
    steps_down = children - clash.count(it => it is :died(dead, _) and dead == person)
    is_child and steps_down > 0 and clash.any(it => it is :born(elder, _) and elder != person)
  })
}

fn is_death_before_birth(clash: [Statement]) -> Bool {
  clash.any(death => {
    :died(person, _) = death else return false
    clash.any(it => it is :born(_, _))
      and not clash.any(it => it is :parent(elder, _) and elder == person)
  })
}

fn check_against_model(statements: [Statement]) {
  canon = canon_of(statements)
  found = contradictions_in(canon)
  for contradiction in found {
    expect not has_history(contradiction.facts.map(id => canon.facts[id].statement))
    expect Set.of(contradiction.facts).size == contradiction.facts.size
  }

  all = canon.facts.map((_, fact) => fact.statement)
  blamed = found.flat_map(it => it.facts).map(id => canon.facts[id].statement)
  left = all.filter(statement => not blamed.has(statement))
  expect has_history(left)

  clashes = smallest_clashes(all)
  for clash in clashes {
    expect passes_a_birth(clash, all) or clash.filter(statement => left.has(statement)) == []
  }

  // No bystander is blamed, unless a statement is false by itself or someone dies before their
  // birth. Such a fact is also listed with others that it can't agree with.
  if clashes.any(clash => clash.size == 1 or is_death_before_birth(clash)) { return }
  expect blamed.filter(statement => not clashes.any(clash => clash.has(statement))) == []
}

test "what's set aside agrees with the model, in any small canon" (sketches: List<Sketch>) {
  check_against_model(sketches.first_items(12).map(sketched))
}

// Generated canons seldom have two lines between the same people, so these are mostly links.
fn intermarried(seed: Int) -> List<Statement> {
  var rng = random.new(seed), statements = [born(1, 3)].list()
  for _ in 0..6 {
    elder = rng.between(1, 4)
    child = if rng.chance(0.15) { rng.between(1, 5) } else { rng.between(elder + 1, 5) }
    statements.push(parent(elder, child))
  }

  for _ in 0..2 {
    (person, year) = (max(rng.between(1, 5), rng.between(1, 5)), Year(rng.between(1, 7)))
    statements.push(
      [born(person, year), died(person, year), reigned(person, year, 9)][rng.below(3)]
    )
  }

  rng.shuffle(edit statements)
  statements
}

test "what's set aside agrees with the model, in families that intermarry" {
  set_time_limit(120s)
  check_against_model(intermarried(each(0..600)))
}

// The same statement about other people, whose ids are higher by `shift`.
fn moved(statement: Statement, shift: Int) -> Statement {
  match statement {
    :born(person, year) => born(Int(person) + shift, year)
    :died(person, year) => died(Int(person) + shift, year)
    :parent(elder, child) => parent(Int(elder) + shift, Int(child) + shift)
    :reigned(it) => reigned(Int(it.ruler) + shift, it.from, it.until, realm: "Realm {shift}")
  }
}

test "a search that gives up sets aside each date that a full one does, and none far from a loop" {
  set_time_limit(120s)
  batch = each(0..20)
  families = List.filled_by(50, i => intermarried(batch * 50 + i))
  var canon = canon_of([]), shifts = List<Int>()
  add_large_loop(edit canon)
  for i, family in families {
    people = List.filled_by(5, n => canon.add_character(Character { name: "F{i} {n}" }))
    shifts.push(Int(people[0]) - 1)
    for statement in Set.of(family) {
      _ = canon.add_fact(Fact { statement: moved(statement, shifts[i]) })
    }
  }

  found = contradictions_in(canon)
  for i, family in families {
    alone = canon_of(family)
    full = contradictions_in(alone)
    has_loop = full.any(it => it.flaw == :own_ancestor)
    for id, fact in alone.facts {
      same = canon.find_fact(moved(fact.statement, shifts[i])) else panic("it was added")
      if not has_loop {
        expect is_blamed(found, same) == is_blamed(full, id)
      } else if fact.statement is not :parent(_, _) and is_blamed(full, id) {
        expect is_blamed(found, same)
      }
    }
  }
}
