import test_tabs { BrowserTab, css, open_tab, role }
import ../rules/helpers { born, cited, problem_in, study }
import ../rules/notebook { Notebook }
import ../steps {
  add_character, answer_rightly, download_canon, focus_on, heading, open_with, remove, rename,
  revise_fact, save_form, saved, strike_fact,
}

with test_tabs

const nothing_to_ask = "There’s nothing to ask in this focus"

fn chips(tab: BrowserTab) -> List<Text> { tab.texts(css(".chip .pick")) }

test "a focus has every fact of any pick, and is named on both screens until it's cleared" {
  (first, second) = each(("Chronicle", "Drill"), ("Drill", "Chronicle"))
  tab = open_tab("/")
  tab.click(role(:link, first))
  for (name, size) in [("book 3", 11), ("Highfell", 18), ("Corvin's line", 28)] {
    focus_on(tab, name)
    expect tab.is_visible("{size} facts in focus")
  }

  tab.click(role(:link, second))
  expect chips(tab) == ["Book 3 · 11 facts", "Highfell · 8 facts", "Corvin’s line · 16 facts"]
  tab.click("Remove: Highfell")
  expect chips(tab) == ["Book 3 · 11 facts", "Corvin’s line · 16 facts"]
  tab.click("Clear the focus")
  tab.reload()
  expect chips(tab) == []
}

test "a focus with only a contradicted fact asks nothing, and offers the whole world" {
  tab = open_tab("/drill")
  focus_on(tab, "Ferryman")
  tab.reload()
  expect heading(tab) == nothing_to_ask and chips(tab) == ["The Ferryman’s Tale · 1 fact"]
  tab.click("Drill the whole world")
  expect tab.is_visible("Question 1 of 10") and chips(tab) == []
}

test "facts join and leave a book by their sources, and an empty pick stays listed" {
  births = List.filled_by(4, i => born(i + 1, 5))
  world = cited(births, ["Book 1, ch. 3", "book 1", "Book 12"])
  var notebook = Notebook(world)
  study(edit notebook, problem_in(world, :recall, [2]), true, Clock.now())
  tab = open_with(notebook, "/")
  tab.type("Focus", "book")
  expect tab.texts(role(:option)) == ["Book 1 · book, 2 facts", "Book 12 · book, 1 fact"]
  focus_on(tab, "Book 12")
  add_character(tab, [
    ("Name", "Ann"), ("Born in", "1"), ("Died in", "9"), ("Source", "Book 12, ch. 1"),
  ])
  expect chips(tab) == ["Book 12 · 3 facts"]

  // A question that's left waiting goes with the focus's last fact.
  tab.click(role(:link, "Drill"))
  expect tab.is_visible("Question 1 of 10")
  tab.click("Facts")
  for words in ["P3 was born in 5.", "Ann was born in 1.", "Ann died in 9."] {
    revise_fact(tab, words, "Source", "Book 13")
  }

  tab.click(role(:link, "Drill"))
  expect chips(tab) == ["Book 12 · empty"] and heading(tab) == nothing_to_ask
  expect saved(tab).facts == notebook.facts and saved(tab).questions == notebook.questions

  other = open_tab("/facts")
  revise_fact(other, "Ann died in 9.", "Source", "BOOK 12")
  expect chips(tab) == ["BOOK 12 · 1 fact"] and tab.is_visible("Question 1 of 10")
}

test "a line follows a renaming and edits, is in no file, and goes with its world" {
  tab = open_tab("/")
  focus_on(tab, "Corvin")
  rename(tab, "Corvin", "Corwin")
  for control in ["Hale", "Add a child"] { tab.click(control) }
  save_form(tab, [("Name", "Ivo"), ("Born in", "330")])
  tab.reload()
  expect chips(tab) == ["Corwin’s line · 18 facts"]
  tab.click("Hale")
  strike_fact(tab, "Bram is Hale’s father.")
  expect chips(tab) == ["Corwin’s line · 13 facts"]

  focused = download_canon(tab)
  tab.click("Clear the focus")
  expect download_canon(tab) == focused

  focus_on(tab, "Corwin")
  remove(tab, "Corwin")
  expect chips(tab) == ["Corwin’s line · empty"]
  for control in ["World", "Start a blank world", "Replace it"] { tab.click(control) }
  expect chips(tab) == []
}

test "a change of focus in either tab starts a new round, and changes no progress" {
  tab = open_tab("/drill")
  focus_on(tab, "Book 3")
  changer = if each(true, false) { tab } else { open_tab("/") }
  for is_cleared in [false, true] {
    _ = answer_rightly(tab)
    expect tab.is_visible("Question 2 of 10")
    var expected = saved(tab)
    if is_cleared { changer.click("Clear the focus") } else { focus_on(changer, "Highfell") }
    expect tab.is_visible("Question 1 of 10") and chips(tab).size == if is_cleared { 0 } else { 2 }
    expected.set_focus(saved(tab).focus)
    expect saved(tab) == expected
  }
}

test "a number that's typed into the focus doesn't answer the question" {
  tab = open_tab("/drill")
  tab.press_in("Focus", each("0", "1"))
  expect tab.stored(:unsent, "notebook") is none and tab.count(css(".choice")) > 0
}
