import ./helpers { born, canon_of, died, fact_at, parent }

test "two characters can't share a name, however it's spaced or capitalized" {
  var canon = Canon("Test")
  maud = canon.add_character(Character { name: "  Maud   the Red " })
  expect canon.name(maud) == "Maud the Red"
  expect canon.add_character(Character { name: "maud THE red" }) fails Refusal.name_taken
  expect canon.add_character(Character { name: " " }) fails Refusal.blank_name
  canon.change_character(maud, Character { name: "MAUD the Red" })
  expect canon.name(maud) == "MAUD the Red"
}

test "a fact is entered once, but one that contradicts it is let in" {
  var canon = canon_of([born(1, 10)])
  expect canon.add_fact(Fact { statement: born(1, 10) }) fails Refusal.already_entered
  second = canon.add_fact(Fact { statement: born(1, 12) })
  expect canon.replace_fact(second, Fact { statement: born(1, 10) }) fails Refusal.already_entered
  expect canon.add_fact(Fact { statement: parent(99, 1) }) fails Refusal.unknown_character
  expect canon.facts.size == 2
}

test "removing a character removes the facts that mention them, and no others" {
  var canon = canon_of([born(1, 10), parent(1, 2), parent(3, 1), died(2, 50)])
  canon.remove_character(PersonId(1))
  expect canon.facts.keys() == [fact_at(3)]
}

test "a removed fact's id isn't used again" {
  var canon = canon_of([born(1, 10)])
  canon.remove_fact(fact_at(0))
  expect canon.add_fact(Fact { statement: born(1, 10) }) != fact_at(0)
}
