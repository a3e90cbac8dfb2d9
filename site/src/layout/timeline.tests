import ../rules/evidence { Evidence }
import ../rules/helpers { born, canon_of, died, parent, reigned }

fn timeline(statements: [Statement]) -> Timeline? {
  timeline_of(Evidence(canon_of(statements)).sound)
}

expect timeline([parent(1, 2)]) is none

test "the axis covers every date, with round ticks" {
  laid = timeline([died(1, 50), reigned(2, 0, none), born(2, -30)]) else panic("there are dates")
  expect (laid.first, laid.last) == (-40, 60) and laid.ticks() == [-20, 0, 20, 40]
  expect laid.percent(-30) == 10.0 and laid.percent(1_000_000) == 100.0
  expect laid.lives.map(life => Int(life.person)) == [2, 1]
}

test "a single date is in the middle" { expect timeline([born(1, 7)])?.percent(7) == 50.0 }

test "zooming in brings more ticks, and stops once a year fills the frame" {
  sound = Evidence(canon_of([born(1, 0), died(1, 400)])).sound
  zoomed = [1, 8, 256, 512].filter_map(zoom => timeline_of(sound, zoom: zoom))
  expect zoomed.map(it => it.step) == [100, 10, 1, 1]
  expect zoomed.map(it => it.can_zoom_in()) == [true, true, true, false]
}

test "reigns that begin in the same year share it" {
  reigns = [reigned(1, 0, 20), reigned(2, 20, 20), reigned(3, 20, 80)]
  laid = timeline(reigns) else panic("there are dates")
  throne = laid.thrones[0]
  expect throne.reigns.map(((_, reign)) => laid.bar(throne, reign))
    == [(10.0, 30.0), (30.0, 30.5), (30.5, 90.0)]
}
