import test_tabs { css, open_tab, role }
import ../rules/evidence { Evidence }
import ../rules/facts { Fact, Year }
import ../rules/helpers {
  add_large_loop, all_problems, born, canon_of, died, parent, reigned, study,
}
import ../rules/notebook { Notebook }
import ../steps { focus_on, open_with, open_world, strike_fact, tally }

with test_tabs

test "each fact has a row, with its kind, year and status" {
  tab = open_world(
    [born(1, 1200), parent(1, 2), reigned(4, -5, 9), died(3, 7), died(3, 8)],
    "/facts",
  )
  cells = tab.texts(css("tbody td")).chunks(6).list().map(row => row[..5].join("|"))
  expect cells == [
    "P1 was born in 1200.|Birth|1200||Not yet asked",
    "P1 is P2’s parent.|Parent|||Not yet asked",
    "P4 ruled Orn from -5 to 9.|Reign|-5||Not yet asked",
    "P3 died in 7.|Death|7||Contradicted",
    "P3 died in 8.|Death|8||Contradicted",
  ]
}

test "the sample's contradiction is shown with its sources, and is settled by striking one side" {
  tab = open_tab("/")
  tab.click("Settle 1 contradiction")
  expect tab.texts(css(".case h3")) == ["Born in two different years"]
  expect tab.texts(css(".case small"))
    == ["Contradicted · Book 1", "Contradicted · The Ferryman’s Tale"]
  strike_fact(tab, "Wren was born in 254.", within: ".case")
  expect tab.count(css(".case")) == 0
  tab.click("Chronicle")
  expect tab.texts(css(".person[aria-label=Wren] .detail")) == ["born 251"]
}

test "the facts can be narrowed to the focus, with just the contradictions that touch it" {
  (book, size, contradictions) = each(("Book 3", 11, 0), ("Book 1", 17, 1))
  tab = open_tab("/facts")
  expect not tab.is_visible("Only the focus")
  tab.click("Chronicle")
  focus_on(tab, book)
  tab.click("Facts")
  whole = tab.texts(css("tbody .sentence"))
  tab.click("Only the focus")
  sources = tab.texts(css("tbody td")).chunks(6).list().map(row => row[3])
  expect sources == List.filled(size, Text(book)) and tab.count(css(".case")) == contradictions
  tab.click("Only the focus")
  expect tab.texts(css("tbody .sentence")) == whole and whole.size > size
}

test "a world's first fact brings its characters, and gives the drill a question" {
  tab = open_world([], "/facts")
  expect tab.has_text(css(".empty"), "There are no facts yet")
  tab.click("Add a fact")
  tab.click("Parent")
  tab.type("Child", "Quill")
  tab.type("Their parent", "Jory")
  tab.press("enter")
  expect tab.texts(css("tbody .sentence")) == ["Jory is Quill’s parent."]
  tab.click(role(:link, "Drill"))
  expect tab.count(css(".choice")) == 4
}

test "a large loop doesn't leave another family's clashing births in the drill" {
  var canon = canon_of([], names: ["Xan", "Yve", "Zed", "Wil"])
  add_large_loop(edit canon)
  for statement in [born(1, 100), born(3, 101)] { _ = canon.add_fact(Fact { statement }) }
  var notebook = Notebook(canon)
  for problem in all_problems(Evidence(canon)) {
    if problem.question.kind == :elder { study(edit notebook, problem, true, Clock.now()) }
  }

  for statement in [parent(1, 2), parent(2, 3), parent(3, 4), parent(4, 1)] {
    _ = notebook.add_fact(Fact { statement })
  }

  drilled = all_problems(Evidence(notebook.canon)).flat_map(problem => problem.chain)
  expect not drilled.has(born(1, 100)) and not drilled.has(born(3, 101))

  tab = open_with(notebook, "/facts")
  expect tab.texts(css(".case h3"))[0] == "A loop of ancestry needs settling first"
  expect tab.texts(css(".case:first-child .sentence"))
    == ["A1 was born in 0.", "Xan was born in 100.", "Zed was born in 101."]

  tab.click("Add a fact")
  tab.type("Character", "B16")
  tab.type("Year", "200")
  expect tab.has_text(css("dialog .note"), "no question will use this date until it can be checked")

  // With both lines between them cut, the births are back, with their progress.
  notebook.strike_all([parent(2, 3), parent(4, 1)].filter_map(it => notebook.canon.find_fact(it)))
  expect tally(open_with(notebook, "/"))[0] == "Known 2"
}

test "twelve contradictions are shown at most, and the rest are counted" {
  births = List.filled_by(6, i => born(1, Year(240 + i)))
  tab = open_with(Notebook(canon_of(births, names: ["Ann"])), "/facts")
  expect tab.is_visible("15 contradictions") and tab.count(css(".case")) == 12
  expect tab.is_visible("The other 3 will show as these are settled.")
  strike_fact(tab, "Ann was born in 245.")
  expect tab.is_visible("10 contradictions") and tab.count(css(".case")) == 10
  expect not tab.has_text(css("main"), "will show as these are settled")
}
