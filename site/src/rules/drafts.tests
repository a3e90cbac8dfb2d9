import ./helpers { Sketch, born, canon_of, fact_at, parent, reigned, sentences, sketched }

test "a new character comes with their years and parents, and an unknown parent is added" {
  var notebook = Notebook(canon_of([]))
  draft = CharacterDraft {
    name: " Maud  II",
    born: " −4",
    first_parent: "p1",
    second_parent: "Ysolde",
  }

  _ = draft.save(edit notebook)
  expect sentences(notebook.canon)
    == ["Maud II was born in -4.", "P1 is Maud II’s parent.", "Ysolde is Maud II’s parent."]
  expect notebook.canon.characters.size == 12
}

test "a year that can't be read adds nobody" {
  var notebook = Notebook(canon_of([]))
  year = each("", "soon", "3.5", "1000000", "99999999999999999999")
  expect FactDraft { person: "Maud", year }.save(edit notebook) fails Refusal.bad_year
  expect notebook.canon.characters.size == 10
}

test "a realm keeps one spelling, so that its reigns are compared" {
  var notebook = Notebook(canon_of([reigned(1, 10, 20)]))
  draft = FactDraft { kind: :reign, person: "P2", realm: " ORN ", year: "15" }
  expect draft.preview(notebook.canon)?.2.map(found => found.flaw) == some([:shared_throne])
  _ = draft.save(edit notebook)
  expect sentences(notebook.canon)[1] == "P2 has ruled Orn since 15."
}

test "a name or a realm that's pasted with another kind of space is the same one" {
  (space, other) = (each(" ", "\u{a0}"), each("\u{a0}", "\u{202f}", "\u{2009} ", "\u{3000}"))
  var notebook = Notebook(Canon("Test"))
  first = FactDraft { kind: :reign, person: "Maud{space}II", realm: "Iron{space}Isles", year: "7" }
  _ = first.save(edit notebook)
  second = FactDraft { kind: :reign, person: "Maud{other}II", realm: "Iron{other}Isles", year: "8" }
  _ = second.save(edit notebook)
  expect notebook.canon.characters.size == 1
  expect contradictions_in(notebook.canon).map(found => found.flaw) == [:shared_throne]
}

test "a fact that's opened and saved is unchanged" (sketches: List<Sketch>) {
  before = Notebook(canon_of(sketches.first_items(6).map(sketched)))
  var notebook = copy before
  for id, _ in before.canon.facts { _ = draft_of(before.canon, id).save(edit notebook) }
  expect notebook == before
}

test "a revision keeps the fact's id" {
  var notebook = Notebook(canon_of([born(1, 10), parent(2, 1)]))
  draft = FactDraft { ..draft_of(notebook.canon, fact_at(1)), parent: "P3" }
  expect draft.save(edit notebook) == fact_at(1)
  expect notebook.canon.statement(fact_at(1)) == parent(3, 1)
}
