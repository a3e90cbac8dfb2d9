import ./helpers { born, canon_of, died, fact_at, parent }

test "both sides of a contradiction are set aside, and the rest is kept" {
  evidence = Evidence(canon_of([born(1, 10), died(1, 60), born(1, 12), parent(1, 2)]))
  expect evidence.sound.keys() == [fact_at(1), fact_at(3)]
}
