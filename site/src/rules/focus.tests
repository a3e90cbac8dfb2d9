import ./facts { Statement }
import ./helpers { Sketch, Someone, born, cited, picks_of, reigned, sketched }
import ./sample { sample_canon }
import ./wording { sentence }

fn in_focus(canon: Canon, names: [Text]) -> List<Text> {
  scope = scope_of(Evidence(canon), picks_of(canon, names))
  canon.facts.filter((id, _) => scope.has(id)).map((_, fact) => sentence(canon, fact.statement))
}

fn herons(names: List<Text>) -> Int { in_focus(sample_canon(), names).size }

test herons {
  []                               => 58
  ["Book 1"]                       => 17
  ["Book 3"]                       => 11
  ["Highfell"]                     => 8
  ["Corvin"]                       => 16
  ["Book 3", "Highfell"]           => 18
  ["Book 3", "Highfell", "Corvin"] => 28
}

test "a line has each link to a parent, but not that parent's own facts" {
  line = in_focus(sample_canon(), ["Corvin"])
  expect line.has("Senna is Bram’s mother.") and not line.has("Senna was born in 247.")
}

test "a source's book is its text before any comma, whatever its capitals and spaces" {
  sources: List<Text> = ["Book 1, ch. 3", "book 1", "Book 12", "", ", ch. 9", " BOOK\u{a0} 1 ,a, b"]
  canon = cited(List.filled_by(6, i => born(i + 1, 5)), sources)
  expect topics_in(canon).filter((topic, _) => topic is :book(_)).values() == ["Book 1", "Book 12"]
  expect in_focus(canon, ["Book 1"])
    == ["P1 was born in 5.", "P2 was born in 5.", "P6 was born in 5."]
}

test "a realm is the same pick whatever its capitals" {
  before = cited([reigned(1, 10, 20)], [])
  after = cited([reigned(1, 10, 20, realm: "ORN")], [])
  expect picks_of(before, ["Orn"]).keys() == picks_of(after, ["ORN"]).keys()
}

fn descends(stated: [Statement], person: PersonId, founder: PersonId, generations: Int) -> Bool {
  person == founder
    or (generations > 0 and stated.any(it => {
      it is :parent(elder, child)
        and child == person
        and descends(stated, elder, founder, generations - 1)
    }))
}

test "a focus has just the facts that a plain reading of its picks gives" (
  sketches: List<(Sketch, Bool)>,
  has_book: Bool,
  has_realm: Bool,
  founder: Someone?,
) {
  drawn = sketches.first_items(12)
  sources: List<Text> = drawn.map(it => if it.1 { "BOOK 1, ch. 2" } else { "Book 12" })
  canon = cited(drawn.map(it => sketched(it.0)), sources)
  var focus = Focus()
  if has_book { focus[:book("book 1")] = "Book 1" }
  if has_realm { focus[:realm("orn")] = "Orn" }
  if founder is some(number) { focus[:line(PersonId(number))] = "P{number}" }

  scope = scope_of(Evidence(canon), focus)
  stated = canon.facts.map((_, fact) => fact.statement)
  for id, fact in canon.facts {
    person = fact.statement.subject()
    is_of_realm = match fact.statement {
      :reigned(reign) => reign.realm == "Orn"
      :parent(_, _) => false
      else =>
        stated.any(it => it is :reigned(reign) and reign.realm == "Orn" and reign.ruler == person)
    }

    is_covered = (has_book and fact.source == "BOOK 1, ch. 2")
      or (has_realm and is_of_realm)
      or (founder is some(number) and descends(stated, person, PersonId(number), 5))
    expect scope.has(id) == (focus.is_empty() or is_covered)
  }
}
