import ./facts { max_year }
import ./helpers { Sketch, born, canon_of, died, fact_at, parent, reigned, sketched }

fn flaws(statements: [Statement]) -> List<Flaw> {
  contradictions_in(canon_of(statements)).map(contradiction => contradiction.flaw)
}

expect flaws([]) == []
expect flaws([reigned(1, 20, 10)]) == [:backward_reign]
expect flaws([born(1, 12), born(1, 10)]) == [:two_births]
expect flaws([died(1, 10), died(1, 12)]) == [:two_deaths]
expect flaws([died(1, 9), born(1, 10)]) == [:before_birth]
expect flaws([born(1, 10), reigned(1, 9, 20)]) == [:before_birth]
expect flaws([died(1, 19), reigned(1, 9, 20)]) == [:reign_after_death]
expect flaws([died(1, max_year), reigned(1, 9, none)]) == [:reign_after_death]
expect flaws([reigned(2, 10, 20), reigned(1, 10, 20)]) == [:shared_throne]
expect flaws([reigned(1, 10, none), reigned(2, 500, 500)]) == [:shared_throne]
expect flaws([born(1, 10), parent(1, 2), born(2, 10)]) == [:not_younger_than_parent]
expect flaws([died(1, 10), parent(1, 2), born(2, 12)]) == [:long_after_parents_death]
expect flaws([parent(3, 4), parent(1, 4), parent(2, 4)]) == [:three_parents]
expect flaws([parent(1, 1)]) == [:own_ancestor]
expect flaws([parent(1, 2), parent(2, 3), parent(3, 1)]) == [:own_ancestor]

test "what's only unusual isn't a contradiction" {
  expect flaws([born(1, 10), died(1, 10), reigned(1, 10, 10)]) == []
  expect flaws([born(1, -900), died(1, 10), parent(1, 2), born(2, 11)]) == []
  expect flaws([reigned(1, 10, 20), reigned(2, 20, 20), reigned(1, 20, none)]) == []
  expect flaws([reigned(1, 10, 20), reigned(2, 10, 20, realm: "Esk")]) == []
}

test "dates are checked through people who have none" {
  line = [born(1, 10), parent(1, 2), parent(2, 3)]
  expect flaws(line + [born(3, 12)]) == []
  expect contradictions_in(canon_of(line + [born(3, 11)]))
    == [Contradiction { flaw: :no_time_for_generations, facts: [0, 1, 2, 3].map(fact_at) }]
  expect flaws([born(1, 50), parent(1, 3), parent(2, 3), died(2, 20)]) == [:no_time_for_generations]
}

test "one wrong year isn't blamed on every ancestor" {
  expect flaws([born(1, 10), parent(1, 2), born(2, 30), parent(2, 3), born(3, 5)])
    == [:not_younger_than_parent]
}

test "a death before a birth isn't blamed on the children" {
  expect flaws([born(1, 10), died(1, 5), parent(1, 2)]) == [:before_birth]
}

// A slow, plain model. Everyone's birth and death start early, and are put off for as long as any
// statement asks for that. If that ever has to move a stated year, or never ends, no history fits.
fn has_history(statements: [Statement]) -> Bool {
  var births = List.filled(6, -100), deaths = List.filled(6, -100)
  for _ in 0..40 {
    before = (copy births, copy deaths)
    for statement in statements { put_off(statement, edit births, edit deaths) }
    for person in 0..6 { deaths[person] = max(deaths[person], births[person]) }
    if before == (births, deaths) {
      return statements.all(statement => fits(statement, statements, births, deaths))
    }
  }

  false
}

fn put_off(statement: Statement, edit births: List<Int>, edit deaths: List<Int>) {
  person = Int(statement.subject())
  match statement {
    :born(_, year) => births[person] = max(births[person], year)
    :died(_, year) => deaths[person] = max(deaths[person], year)
    :reigned(reign) => deaths[person] = max(deaths[person], reign.until else 1000)
    :parent(elder, _) => {
      births[person] = max(births[person], births[Int(elder)] + 1)
      deaths[Int(elder)] = max(deaths[Int(elder)], births[person] - 1)
    }
  }
}

fn fits(statement: Statement, all: [Statement], births: [Int], deaths: [Int]) -> Bool {
  person = Int(statement.subject())
  match statement {
    :born(_, year) => births[person] == year
    :died(_, year) => deaths[person] == year
    :parent(_, child) => all.count(other => other is :parent(_, same) and same == child) <= 2
    :reigned(reign) => births[person] <= reign.from <= (reign.until else 1000)
      and all.all(other => {
        :reigned(rival) = other else return true
        is_apart = (rival.until else 1000) <= reign.from or (reign.until else 1000) <= rival.from
        rival == reign or rival.realm != reign.realm or is_apart
      })
  }
}

test "no history fits a contradiction, and one fits all the facts that are left" (
  sketches: List<Sketch>,
) {
  canon = canon_of(sketches.first_items(12).map(sketched))
  found = contradictions_in(canon)
  for contradiction in found {
    expect not has_history(contradiction.facts.map(id => canon.facts[id].statement))
  }

  left = canon.facts.filter((id, _) => not found.any(other => other.facts.has(id)))
  expect has_history(left.map((_, fact) => fact.statement))
}
