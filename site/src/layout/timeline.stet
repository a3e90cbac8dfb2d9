// Lays out dates along one axis: a row for each throne, and a row for each life.
import ../rules/facts { FactId, PersonId, Reign, Statement }

pub data Date { id: FactId, year: Int }
pub data Lifeline { key person: PersonId, birth: Date? = none, death: Date? = none }
pub data Throne { key realm: Text, reigns: List<(FactId, Reign)> }

pub data Timeline { first: Int, last: Int, step: Int, thrones: List<Throne>, lives: List<Lifeline> }

const most_ticks = 8

// Gives none if no statement has a date. The statements mustn't contradict each other.
pub fn timeline_of(statements: Map<FactId, Statement>) -> Timeline? {
  var lives = Map<PersonId, Lifeline>(), thrones = Map<Text, Throne>(), years = List<Int>()
  for id, statement in statements {
    year = statement.born_by() else continue
    years.push(year)
    person = statement.subject()
    if statement is :reigned(reign) {
      thrones.get_or_insert(reign.realm, Throne { realm: reign.realm, reigns: [] }).reigns
        .push((id, reign))
      years.push(reign.until else year)
    } else {
      edit life = lives.get_or_insert(person, Lifeline { person })
      if statement is :born(_, _) {
        life.birth = Date { id, year }
      } else {
        life.death = Date { id, year }
      }
    }
  }

  for _, edit throne in thrones {
    throne.reigns.sort_by(((_, reign)) => (reign.from, reign.end()))
  }

  (earliest, latest) = (try years.min(), try years.max())

  // The margin leaves room for the years that are written beside each end of a life.
  margin = (latest - earliest) / 10 + 2
  Timeline {
    first: earliest - margin,
    last: latest + margin,
    step: tick_step(latest - earliest + 2 * margin),
    thrones: thrones.values(),
    lives: lives.values().sorted_by(life => life.birth?.year else life.death?.year else 0),
  }
}

// The least round number that doesn't crowd the axis.
fn tick_step(years: Int) -> Int {
  var power = 1
  loop {
    for step in [power, 2 * power, 5 * power] {
      if years <= step * most_ticks { return step }
    }

    power *= 10
  }
}

pub fn Timeline.ticks(self) -> List<Int> {
  var ticks = List<Int>()
  for n in (@first.floor_div(@step) + 1)..@last.ceil_div(@step) { ticks.push(n * @step) }
  ticks
}

// How far along the axis a year is, from 0 to 100. A reign that's still going on runs to the end.
pub fn Timeline.percent(self, year: Int) -> F64 {
  F64((min(year, @last) - @first) * 10_000 / (@last - @first)) / 100.0
}
