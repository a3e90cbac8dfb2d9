// The invented dynasty that a first visit starts with. It has gaps, as a real canon does, and one
// contradiction, which is Wren's year of birth.
import ./canon { Canon, Character, Pronouns }
import ./facts { Fact, PersonId, Reign, Statement, Year }

data Entry { name: Str, pronouns: Pronouns, born: Year, died: Year?, parents: List<Str>, book: Int }

const cast: List<Entry> = [
  entry("Aldric", :he, 212, 271, [], 1),
  entry("Ysolde", :she, 216, 290, [], 1),
  entry("Maud", :she, 240, 303, ["Aldric", "Ysolde"], 1),
  entry("Tancred", :he, 236, 281, [], 1),
  entry("Corvin", :he, 244, 298, ["Aldric", "Ysolde"], 1),
  entry("Senna", :she, 247, 312, [], 2),
  entry("Wren", :they, 251, none, ["Aldric", "Ysolde"], 1),
  entry("Edric", :he, 264, 309, ["Maud", "Tancred"], 2),
  entry("Liora", :she, 268, 335, [], 2),
  entry("Isaut", :she, 269, 331, ["Maud", "Tancred"], 2),
  entry("Bram", :he, 273, 340, ["Corvin", "Senna"], 2),
  entry("Odile", :she, 278, 326, ["Corvin", "Senna"], 2),
  entry("Perrin", :he, 296, 352, ["Edric", "Liora"], 3),
  entry("Tamsin", :she, 301, 349, ["Isaut"], 3),
  entry("Hale", :he, 305, none, ["Bram"], 3),
  entry("Nyx", :she, 327, none, ["Perrin"], 3),
]

const reigns: List<(Str, Str, Year, Year?)> = [
  ("Aldric", "Saltmere", 238, 271),
  ("Maud", "Saltmere", 271, 303),
  ("Edric", "Saltmere", 303, 309),
  ("Isaut", "Saltmere", 309, 331),
  ("Perrin", "Saltmere", 331, 352),
  ("Nyx", "Saltmere", 352, none),
  ("Senna", "Highfell", 266, 312),
  ("Bram", "Highfell", 312, 340),
  ("Hale", "Highfell", 340, none),
]

fn entry(
  name: Str,
  pronouns: Pronouns,
  born: Year,
  died: Year?,
  parents: List<Str>,
  book: Int,
) -> Entry {
  Entry { name, pronouns, born, died, parents, book }
}

pub fn sample_canon() -> Canon {
  build() catch _ { panic("the sample has no repeated name or fact") }
}

fn build() -> Canon {
  var canon = Canon("The Herons of Saltmere")
  for member in cast {
    person = canon.add_character(Character { name: member.name, pronouns: member.pronouns })
    var statements: List<Statement> = [:born(person, member.born)]
    if member.died is some(year) { statements.push(:died(person, year)) }
    for parent in member.parents { statements.push(:parent(named(canon, parent), person)) }
    for statement in statements {
      _ = canon.add_fact(Fact { statement, source: "Book {member.book}" })
    }
  }

  for (name, realm, from, until) in reigns {
    reign = Reign { ruler: named(canon, name), realm, from, until }
    _ = canon.add_fact(Fact { statement: :reigned(reign), source: "The Roll of Crowns" })
  }

  _ = canon.add_fact(Fact {
    statement: :born(named(canon, "Wren"), 254),
    source: "The Ferryman’s Tale",
  })

  canon
}

fn named(canon: Canon, name: Str) -> PersonId {
  canon.find_character(name) else panic("the cast lists parents first")
}
