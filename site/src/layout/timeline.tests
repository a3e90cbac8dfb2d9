import ../rules/evidence { Evidence }
import ../rules/helpers { born, canon_of, died, parent, reigned }

fn timeline(statements: [Statement]) -> Timeline? {
  timeline_of(Evidence(canon_of(statements)).sound)
}

expect timeline([parent(1, 2)]) is none

test "the axis covers every date, with round ticks" {
  laid = timeline([died(1, 50), reigned(2, 0, none), born(2, -30)]) else panic("there are dates")
  expect (laid.first, laid.last) == (-40, 60) and laid.ticks() == [-20, 0, 20, 40]
  expect laid.percent(-30) == 10.0 and laid.percent(1_000_000) == 100.0
  expect laid.lives.map(life => Int(life.person)) == [2, 1]
}

test "a single date is in the middle" { expect timeline([born(1, 7)])?.percent(7) == 50.0 }
