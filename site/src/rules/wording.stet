// Puts facts, questions and answers into English.
import ./canon { Canon, Pronouns, Refusal }
import ./contradictions { Flaw }
import ./facts { Statement }
import ./questions { Answer, Ask, Event, Kinship }

pub fn sentence(canon: Canon, statement: Statement) -> Text {
  name = canon.name(statement.subject())
  match statement {
    :born(_, year) => "{name} was born in {year}."
    :died(_, year) => "{name} died in {year}."
    :parent(parent, _) => {
      word = kin_term(Kinship { up: 0, down: 1 }, canon.characters[parent].pronouns)
      "{canon.name(parent)} is {name}’s {word}."
    }
    :reigned(reign) => match reign.until {
      some(until) => "{name} ruled {reign.realm} from {reign.from} to {until}."
      none => "{name} has ruled {reign.realm} since {reign.from}."
    }
  }
}

pub fn happened(canon: Canon, event: Event) -> Text {
  match event {
    :birth(person) => "{canon.name(person)} was born"
    :death(person) => "{canon.name(person)} died"
  }
}

pub fn prompt(canon: Canon, ask: Ask) -> Text {
  match ask {
    :year_of(:birth(person)) => "In what year was {canon.name(person)} born?"
    :year_of(:death(person)) => "In what year did {canon.name(person)} die?"
    :parent_of(child) => "Which of these is a parent of {canon.name(child)}?"
    :reign_of(ruler, realm) => "When did {canon.name(ruler)} rule {realm}?"
    :relation(a, b) => "What is {canon.name(a)} to {canon.name(b)}?"
    :ruler_at(event, realm) => "Who ruled {realm} when {happened(canon, event)}?"
    :age_at_death(person) => "To what age did {canon.name(person)} live?"
    :age_at_crowning(ruler, realm) => "At what age did {canon.name(ruler)} come to rule {realm}?"
    :elder_of(a, b) => "Who was born first, {canon.name(a)} or {canon.name(b)}?"
    :alive_at(person, event) => "Was {canon.name(person)} alive when {happened(canon, event)}?"
    :successor_of(ruler, realm) => {
      "Who came to rule {realm} in the year that {canon.name(ruler)}’s reign ended?"
    }
  }
}

pub fn label(canon: Canon, ask: Ask, answer: Answer) -> Text {
  match answer {
    :year(year) => "{year}"
    :span(from, some(until)) => "{from} to {until}"
    :span(from, none) => "Since {from}"
    :person(person) => canon.name(person)
    :kin(kinship) => {
      pronouns = if ask is :relation(person, _) { canon.characters[person].pronouns } else { :they }
      term = kin_term(kinship, pronouns)
      term[..1].upper_ascii() + term[1..]
    }
    :age(age) => "About {age}"
    :same_year => "They were born in the same year"
    :life(:unborn) => "No, not yet born"
    :life(:living) => "Yes"
    :life(:dead) => "No, already dead"
    :unrecorded => "The canon doesn’t say"
  }
}

// What the first of two relatives is to the second. A half relation has the same name as a full
// one, since the canon often gives only one parent.
pub fn kin_term(kinship: Kinship, pronouns: Pronouns) -> Text {
  (she, he, they) = match (kinship.up, kinship.down) {
    (0, 1) => ("mother", "father", "parent")
    (0, 2) => ("grandmother", "grandfather", "grandparent")
    (0, 3) => ("great-grandmother", "great-grandfather", "great-grandparent")
    (1, 0) => ("daughter", "son", "child")
    (2, 0) => ("granddaughter", "grandson", "grandchild")
    (3, 0) => ("great-granddaughter", "great-grandson", "great-grandchild")
    (1, 1) => ("sister", "brother", "sibling")
    (1, 2) => ("aunt", "uncle", "parent’s sibling")
    (1, 3) => ("great-aunt", "great-uncle", "grandparent’s sibling")
    (2, 1) => ("niece", "nephew", "sibling’s child")
    (3, 1) => ("great-niece", "great-nephew", "sibling’s grandchild")
    (2, 2) => return "first cousin"
    (2, 3) | (3, 2) => return "first cousin once removed"
    (3, 3) => return "second cousin"
    else => panic("no question reaches past three generations")
  }

  match pronouns {
    :she => she
    :he => he
    :they => they
  }
}

pub table complaint(flaw: Flaw) -> Str {
  :backward_reign           => "A reign ends before it begins"
  :two_births               => "Born in two different years"
  :two_deaths               => "Dead in two different years"
  :before_birth             => "Dead or crowned before being born"
  :reign_after_death        => "Still ruling after death"
  :shared_throne            => "Two reigns on one throne at once"
  :not_younger_than_parent  => "A child is no younger than a parent"
  :long_after_parents_death => "Born over a year after a parent’s death"
  :three_parents            => "More than two parents"
  :own_ancestor             => "Someone is their own ancestor"
  :no_time_for_generations  => "These generations don’t fit the dates"
  :unchecked                => "A loop of ancestry needs settling first"
}

pub table advice(refusal: Refusal) -> Str {
  :blank_name        => "A name can’t be blank."
  :name_taken        => "Another character has that name. Add a number or a byname."
  :unknown_character => "That character has been removed from the canon."
  :unknown_fact      => "That fact has been struck from the canon."
  :already_entered   => "The canon already says that."
  :bad_year          => "A year is a whole number of up to six digits, such as 312 or -40."
  :blank_realm       => "Name the realm that was ruled."
  :outdated_form     => "That has changed since this form was opened. Cancel, and open it again."
}
