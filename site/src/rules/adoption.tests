import ./helpers { Sketch, born, canon_of, died, parent, problem_in, sketched, start }

fn sentences(canon: Canon) -> Set<Text> {
  Set.of(canon.facts.map((_, fact) => sentence(canon, fact.statement)))
}

fn all_known(canon: Canon) -> Notebook {
  var notebook = Notebook(canon)
  for i in 0..canon.facts.size {
    notebook.record(problem_in(canon, :recall, [i]), true, start)
  }

  notebook
}

test "a new edition keeps progress on the facts that it leaves alone" {
  var notebook = all_known(canon_of([born(1, 10), died(1, 60), parent(1, 2), born(3, 5)]))
  changes = adopt(edit notebook, canon_of([died(2, 90), parent(1, 2), died(1, 61), born(1, 10)]))
  expect changes == Changes {
    kept: 2,
    revised: [("P1 died in 60.", "P1 died in 61.")],
    added: ["P2 died in 90."],
    struck: ["P3 was born in 5."],
  }

  standings = notebook.canon.facts.map((id, _) => notebook.standing(id, start))
  expect standings == [:held, :revised, :held, :unseen]
}

test "starting over keeps no progress, and reuses no id" {
  world = canon_of([born(1, 10)])
  var notebook = all_known(world)
  start_over(edit notebook, world)
  expect notebook.facts.is_empty() and notebook.questions.is_empty()
  expect sentences(notebook.canon) == sentences(world)
  expect notebook.canon.facts.all((id, _) => not world.facts.has(id))
}

test "after any edition is adopted, the canon says just what it does" (
  a: List<Sketch>,
  b: List<Sketch>,
) {
  before = canon_of(a.first_items(8).map(sketched))
  var edition = canon_of((a.first_items(3) + b.first_items(5)).map(sketched))
  edition.remove_character(PersonId(5))
  var notebook = Notebook(before)
  changes = adopt(edit notebook, edition)
  expect sentences(notebook.canon) == sentences(edition) and notebook.canon.characters.size == 9
  expect changes.kept == sentences(before).keys().count(words => sentences(edition).has(words))
  expect changes.kept + changes.revised.size + changes.struck.size == before.facts.size
}
