// What can be asked, and what can be answered.
import json { Json }
import ./facts { FactId, PersonId, Reign, Statement, Year }

// How a question's facts are put together.
pub type Kind = recall | kinship(up: Int) | ruler | age | elder | alive | successor

// A question is known by the chain of facts that it rests on, so what it depends on is never in
// doubt. Its words and its answer come from those facts.
pub data Question { kind: Kind, facts: List<FactId> }

Kind is Json
Question is Json

pub type Event = birth(PersonId) | death(PersonId)

// One person is `up` generations below an ancestor, and the other is `down` generations below.
// So 1 and 1 are siblings, and with 0 and 1 the first is a parent of the second.
pub data Kinship { up: Int, down: Int }

pub type Life = unborn | living | dead

pub type Ask =
  | year_of(Event)
  | parent_of(PersonId)
  | reign_of(PersonId, realm: Text)
  | relation(PersonId, to: PersonId)
  | ruler_at(Event, realm: Text)
  | age_at_death(PersonId)
  | age_at_crowning(PersonId, realm: Text)
  | elder_of(PersonId, PersonId)
  | alive_at(PersonId, Event)
  | successor_of(PersonId, realm: Text)

Event is Json
Ask is Json

pub type Answer =
  | year(Int)
  | span(from: Int, until: Int?)
  | person(PersonId)
  | kin(Kinship)
  | age(Int)
  | same_year
  | life(Life)
  // This fills out the choices in a small world. It's never the right one.
  | unrecorded

Kinship is Json
Life is Json
Answer is Json

// The answer to when a ruler ruled.
pub fn span_of(reign: Reign) -> Answer { :span(reign.from, reign.until.map(year => Int(year))) }

pub data Finding { ask: Ask, answer: Answer }

// Findings that an editor couldn't tell apart are equal in this form.
pub fn Finding.as_learned(self) -> Finding {
  Finding {
    ask: @ask.as_learned(),
    answer: if @answer is :kin(kinship) { :kin(kinship.as_named()) } else { @answer },
  }
}

// Which of two people is named first goes by the ids of their births, so it can change when one is
// entered again.
pub fn Ask.as_learned(self) -> Ask {
  if self is :elder_of(a, b) and b < a { :elder_of(b, a) } else { self }
}

pub fn Ask.wordings(self) -> List<Ask> {
  if self is :elder_of(a, b) { [self, :elder_of(b, a)] } else { [self] }
}

pub fn recall_of(id: FactId) -> Question { Question { kind: :recall, facts: [id] } }

// Cousins have the same name for each other, whichever of them is further from the ancestor.
pub fn Kinship.as_named(self) -> Kinship {
  if @up > @down >= 2 { Kinship { up: @down, down: @up } } else { self }
}

pub fn Event.person(self) -> PersonId {
  match self {
    :birth(person) | :death(person) => person
  }
}

pub fn dated_event(statement: Statement) -> (Event, Year)? {
  match statement {
    :born(person, year) => (Event.birth(person), year)
    :died(person, year) => (Event.death(person), year)
    else => none
  }
}
