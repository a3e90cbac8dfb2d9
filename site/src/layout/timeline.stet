// Lays out dates along one axis: a row for each throne, and a row for each life.
import ../rules/facts { FactId, PersonId, Reign, Statement }

pub data Date { id: FactId, year: Int }
pub data Lifeline { key person: PersonId, birth: Date? = none, death: Date? = none }
pub data Throne { key realm: Text, reigns: List<(FactId, Reign)> }

// `zoom` is how many times as wide as its frame the axis is drawn.
pub data Timeline {
  first: Int,
  last: Int,
  zoom: Int,
  step: Int,
  thrones: List<Throne>,
  lives: List<Lifeline>,
}

const ticks_in_frame = 8
const most_ticks = 1024

// A browser can't lay out anything much wider than this many frames.
const most_zoom = 16_384

// Gives none if no statement has a date. The statements mustn't contradict each other.
pub fn timeline_of(statements: Map<FactId, Statement>, zoom: Int = 1) -> Timeline? {
  var lives = Map<PersonId, Lifeline>(), thrones = Map<Text, Throne>(), years = List<Int>()
  for id, statement in statements {
    year = statement.year() else continue
    years.push(year)
    person = statement.subject()
    if statement is :reigned(reign) {
      thrones.get_or_insert(reign.realm, Throne { realm: reign.realm, reigns: [] }).reigns
        .push((id, reign))
      years.push(reign.until else year)
    } else {
      edit life = lives.get_or_insert(person, Lifeline { person })
      if statement is :born(_, _) {
        life.birth = Date { id, year }
      } else {
        life.death = Date { id, year }
      }
    }
  }

  for _, edit throne in thrones {
    throne.reigns.sort_by(((_, reign)) => (reign.from, reign.end()))
  }

  (earliest, latest) = (try years.min(), try years.max())

  // The margin leaves room for the years that are written beside each end of a life.
  margin = (latest - earliest) / 10 + 2
  Timeline {
    first: earliest - margin,
    last: latest + margin,
    zoom,
    step: tick_step(latest - earliest + 2 * margin, min(ticks_in_frame * zoom, most_ticks)),
    thrones: thrones.values(),
    lives: lives.values().sorted_by(life => life.birth?.year else life.death?.year else 0),
  }
}

// The least round number that doesn't crowd the axis.
fn tick_step(years: Int, ticks: Int) -> Int {
  var power = 1
  loop {
    for step in [power, 2 * power, 5 * power] {
      if years <= step * ticks { return step }
    }

    power *= 10
  }
}

pub fn Timeline.ticks(self) -> List<Int> {
  var ticks = List<Int>()
  for n in (@first.floor_div(@step) + 1)..@last.ceil_div(@step) { ticks.push(n * @step) }
  ticks
}

// How far along the axis a year is, from 0 to 100. A reign that's still going on runs to the end.
pub fn Timeline.percent(self, year: Int) -> F64 { @percent_within(year, 0, 1) }

// The same, for the point that's `part` of `parts` into the year.
fn Timeline.percent_within(self, year: Int, part: Int, parts: Int) -> F64 {
  along = (min(year, @last) - @first) * parts + part
  F64(along * 10_000 * @zoom / ((@last - @first) * parts)) / F64(100 * @zoom)
}

// Where a reign's bar begins and ends. Those that begin in the same year share it, so that one
// which also ended in that year has room for its label.
pub fn Timeline.bar(self, throne: Throne, reign: Reign) -> (F64, F64) {
  sharing = throne.reigns.map(((_, other)) => other).filter(other => other.from == reign.from)
  place = sharing.find(reign) else panic("the reign is on this throne")
  start = @percent_within(reign.from, place, sharing.size)
  if reign.until != reign.from { return (start, @percent(reign.end())) }
  (start, @percent_within(reign.from, place + 1, sharing.size))
}

// It zooms in until one year fills the frame.
pub fn Timeline.can_zoom_in(self) -> Bool { @zoom < min(@last - @first, most_zoom) }
