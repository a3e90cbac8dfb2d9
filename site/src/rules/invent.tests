import ./contradictions { contradictions_in }

test "an invented dynasty has rulers, and never contradicts itself" (seed: Int) {
  canon = invent(seed)
  expect 18 <= canon.characters.size <= 20 and canon.reigns().size >= 2
  expect contradictions_in(canon) == []
}

test "a large dynasty still has a name for everyone" {
  expect invent(1, size: 300).characters.size >= 300
}
