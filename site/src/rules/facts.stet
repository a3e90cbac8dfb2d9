// What an editor can say about a world: births, deaths, parents and reigns.
import json { Json }

pub type PersonId = distinct Int
pub type FactId = distinct Int

pub const max_year = 999_999

// The calendar has a year 0, and the years before it are negative.
pub type Year = Int
  where -max_year <= it <= max_year, "A year is a whole number of up to six digits."

// A reign with no `until` is still going on.
pub data Reign { ruler: PersonId, realm: Text, from: Year, until: Year? }

pub type Statement =
  | born(person: PersonId, year: Year)
  | died(person: PersonId, year: Year)
  | parent(parent: PersonId, child: PersonId)
  | reigned(Reign)

// The source says where the statement comes from, such as a book and chapter.
pub data Fact { statement: Statement, source: Text = "" }

PersonId is Json
FactId is Json
Reign is Json
Statement is Json
Fact is Json

// A reign that's still going on ends after every year that can be entered.
pub fn Reign.end(self) -> Int { @until else (max_year + 1) }

// The character whom the statement is about. For a parent and a child, that's the child.
pub fn Statement.subject(self) -> PersonId {
  match self {
    :born(person, _) | :died(person, _) | :parent(_, person) => person
    :reigned(reign) => reign.ruler
  }
}

pub fn Statement.mentions(self, person: PersonId) -> Bool {
  claim result == match self {
    :born(named, _) | :died(named, _) => named == person
    :parent(elder, child) => elder == person or child == person
    :reigned(reign) => reign.ruler == person
  }

  @subject() == person or (self is :parent(parent, _) and parent == person)
}

pub fn Statement.people(self) -> List<PersonId> {
  if self is :parent(parent, child) { [parent, child] } else { [@subject()] }
}

// The year of a birth or a death, or the first year of a reign.
pub fn Statement.year(self) -> Year? {
  match self {
    :born(_, year) | :died(_, year) => year
    :reigned(reign) => reign.from
    :parent(_, _) => none
  }
}

// The latest year in which the subject can have been born, since nobody dies or rules before that.
pub fn Statement.born_by(self) -> Year? { @year() }
