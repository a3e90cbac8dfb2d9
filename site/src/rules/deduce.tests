import ./helpers { born, died, parent, reigned }

fn answer(kind: Kind, chain: [Statement]) -> Answer? { deduce(kind, chain)?.answer }

fn person(number: Int) -> Answer { :person(PersonId(number)) }

test "a chain of parents gives a kinship" {
  aunt = deduce(:kinship(1), [parent(1, 2), parent(1, 3), parent(3, 4)])
  expect aunt == Finding {
    ask: :relation(PersonId(2), PersonId(4)),
    answer: :kin(Kinship { up: 1, down: 2 }),
  }

  expect answer(:kinship(0), [parent(1, 2)]) == :kin(Kinship { up: 0, down: 1 })
}

test "a chain that's broken or doubles back gives none" {
  expect answer(:kinship(0), []) is none
  expect answer(:kinship(1), [parent(1, 2), parent(5, 3)]) is none
  expect answer(:kinship(2), [parent(2, 3), parent(1, 2), parent(1, 2), parent(2, 4)]) is none
}

test "nobody is said to rule in a year when the throne changed hands" {
  expect answer(:ruler, [born(1, 11), reigned(2, 10, 20)]) == person(2)
  expect answer(:ruler, [died(1, 900), reigned(2, 10, none)]) == person(2)
  expect answer(:ruler, [born(1, each(9, 10, 20, 21)), reigned(2, 10, 20)]) is none
}

test "ages count across the year 0" {
  expect answer(:age, [born(1, -10), died(1, 30)]) == :age(40)
  expect answer(:age, [born(1, 5), reigned(1, 30, 50)]) == :age(25)
  expect answer(:age, [born(1, 5), died(2, 30)]) is none
}

test "of two born in one year, neither is called the elder" {
  expect answer(:elder, [born(1, 12), born(2, 11)]) == person(2)
  expect answer(:elder, [born(1, 12), born(2, 12)]) == :same_year
}

test "being alive takes both a birth and a death" {
  expect answer(:alive, [born(1, 10), born(2, 20)]) is none
  expect answer(:alive, [born(1, 10), died(1, 30), born(2, 20)]) == :life(:living)
  expect answer(:alive, [born(1, 10), died(1, 20), born(2, 20)]) is none
  expect answer(:alive, [born(1, 21), born(2, 20)]) == :life(:unborn)
  expect answer(:alive, [died(1, 19), born(2, 20)]) == :life(:dead)
}

test "nobody succeeds across a gap, or in another realm" {
  expect answer(:successor, [reigned(1, 10, 20), reigned(2, 20, 30)]) == person(2)
  expect answer(:successor, [reigned(1, 10, 20), reigned(2, 21, 30)]) is none
  expect answer(:successor, [reigned(1, 10, 20), reigned(2, 20, 30, realm: "Esk")]) is none
}
