import test_tabs { BrowserTab, css, open_tab, role, wait }
import ../steps {
  add_fact, focus_on, heading, open_with, open_world, revise_fact, strike_fact, tally,
}
import ../rules/evidence { Evidence }
import ../rules/helpers { all_problems, born, canon_of, died, parent, problem_in, reigned, study }
import ../rules/notebook { Notebook }
import ../rules/sample { sample_canon }
import ../rules/wording { prompt }

with test_tabs

const world = canon_of([born(1, 15), reigned(2, 10, 30), died(1, 60)])
const who_ruled = "Who ruled Orn when P1 was born?"

// Having missed it before puts this question first.
fn open_at_who_ruled() -> BrowserTab {
  var notebook = Notebook(world)
  study(edit notebook, problem_in(world, :ruler, [0, 1]), false, Clock.now())
  tab = open_with(notebook, "/drill")
  expect heading(tab) == who_ruled
  tab
}

test "a right answer shows its chain, and counts for each fact in it" {
  tab = open_at_who_ruled()
  tab.click("P2")
  expect tab.texts(css("#result p")) == ["P2", "That’s right."]
  expect tab.texts(css(".chain li"))
    == ["P1 was born in 15.", "P2 ruled Orn from 10 to 30.", "15 falls within P2’s reign."]
  expect tab.texts(css(".reign")) == ["P2"] and tab.texts(css(".life small")) == ["15"]

  // The axis runs from 6 to 34, and the line through 15 is 9 of its 28 years along.
  expect tab.attribute(css(".axis i"), "style") == "left: 32.14%;"
  tab.visit("/")
  expect tally(tab) == ["Known 2", "Not yet asked 1"]
  wait(24h + 1m)
  expect tally(tab) == ["Due 2", "Not yet asked 1"]
}

test "a miss is traced to one fact, which comes back in a different question" {
  tab = open_at_who_ruled()
  tab.click("I don’t know")
  expect heading(tab) == "In what year was P1 born?" and tab.is_visible("Fact 1 of 2")
  expect tab.count(css(".chain")) == 0
  wrong = tab.texts(css(".choice")).first_where(year => year != "15") else panic("there are four")
  tab.click(wrong)
  expect heading(tab) == "When did P2 rule Orn?" and tab.is_visible("Fact 2 of 2")
  tab.click("10 to 30")

  expect heading(tab) == who_ruled and tab.texts(css(".answer")) == ["P2"]
  expect tab.texts(css(".slipped .sentence")) == ["P1 was born in 15."]
  expect tab.texts(css(".mark")) == ["You said “{wrong}”.", "You had this."]
  tab.click("Next")
  expect heading(tab) == "To what age did P1 live?" and tab.is_visible("Reusing a weak fact")
  tab.click("About 45")
  tab.click("Next")

  // Only the bare death is left to ask.
  tab.click("60")
  tab.click("Next")
  expect heading(tab) == "2 of 3 right"
  expect tab.texts(css(".summary .list li > *")) == ["P1 was born in 15.", "Weak"]
  expect tally(tab) == ["Known 2", "Weak 1"]

  tab.click("Another round")
  expect heading(tab) == who_ruled and tab.is_visible("Question 1 of 10")
}

test "when every fact is known, the miss blames none of them" {
  tab = open_at_who_ruled()
  for choice in ["I don’t know", "15", "10 to 30"] { tab.click(choice) }
  expect tab.has_text(css(".diagnosis"), "the slip was in the reasoning")
  tab.visit("/")
  expect tally(tab) == ["Known 2", "Not yet asked 1"]
}

test "a weak fact is kept if the page is reloaded partway through the probes" {
  tab = open_at_who_ruled()
  tab.press("0")
  tab.press("0")
  tab.reload()
  expect tab.is_visible("Reusing a weak fact")
}

test "a fact that another tab revises during the probes is withdrawn, and then asked afresh" {
  tab = open_at_who_ruled()
  tab.click("I don’t know")
  tab.click("15")
  other = open_tab("/facts")
  revise_fact(other, "P1 was born in 15.", "Year", "16")
  expect heading(tab) == "The canon has changed under this question"
  tab.press("0")
  tab.click("Next question")
  expect heading(tab) == "In what year was P1 born?" and tab.is_visible("The canon was revised")
  tab.click("16")
  expect tab.is_visible("That’s right.")
  expect other.texts(css("tbody .tag")) == ["Revised", "Not yet asked", "Not yet asked"]
}

test "an editor who was right, and mends the canon, isn't marked wrong in the round" {
  tab = open_world([born(1, 15)], "/drill")
  year = tab.texts(css(".choice")).first_where(it => it != "15") else panic("there are four")
  tab.click(year)
  tab.click("Facts")
  revise_fact(tab, "P1 was born in 15.", "Year", year)
  tab.click(role(:link, "Drill"))
  expect tab.is_visible("It’s been withdrawn, so that you aren’t marked against an old version.")
  tab.click("Next question")
  expect tab.is_visible("Question 2 of 10") and tab.count(css(".pips .weak")) == 0
  tab.click(year)
  tab.click("Next")
  expect heading(tab) == "1 of 1 right"
}

test "a question is withdrawn while another tab contradicts it, and takes no answer" {
  tab = open_at_who_ruled()
  other = open_tab("/facts")
  add_fact(other, "Birth", [("Character", "P1"), ("Year", "16")])
  expect heading(tab) == "The canon has changed under this question"
  for key in ["1", "0", "0"] { tab.press(key) }
  strike_fact(other, "P1 was born in 16.", within: ".case")
  expect heading(tab) == who_ruled
  expect other.texts(css("tbody .tag")) == ["Not yet asked", "Not yet asked", "Not yet asked"]
}

test "two tabs that drill at once both keep their answers" {
  (tab, other) = (open_at_who_ruled(), open_tab("/drill"))
  for each_tab in [tab, other] { each_tab.click("I don’t know") }
  tab.click("15")
  other.click("15")
  other.click("I don’t know")
  tab.visit("/")
  expect tally(tab) == ["Known 1", "Weak 1", "Not yet asked 1"]
}

test "a kinship is drawn from its own chain" {
  family = canon_of([parent(1, 2), parent(1, 4), parent(4, 6), parent(7, 6)])
  var notebook = Notebook(family)
  study(edit notebook, problem_in(family, :kinship(1), [0, 1, 2]), false, Clock.now())
  tab = open_with(notebook, "/drill")
  expect heading(tab) == "What is P2 to P6?"
  tab.click("Parent’s sibling")
  expect tab.texts(css(".tree .name")).sorted() == ["P1", "P2", "P4", "P6"]
  expect tab.texts(css(".marked + .name")).sorted() == ["P2", "P6"]
  expect tab.count(css(".line.held")) == 3 and tab.count(css(".line")) == 3
}

test "the number keys choose, and do nothing once the question is answered" {
  tab = open_at_who_ruled()
  place = tab.texts(css(".choice")).find("P2") else panic("the answer is on offer")
  tab.press("{place + 1}")
  tab.press("0")
  expect tab.is_visible("That’s right.")
  tab.press("enter")
  expect tab.is_visible("Question 2 of 10")
  expect tab.count(css(".pips .held")) == 1 and tab.count(css(".pips .weak")) == 0
}

test "a key that's held down doesn't answer the probes" {
  tab = open_at_who_ruled()
  tab.key_down("0")
  tab.key_repeat("0")
  expect tab.is_visible("Fact 1 of 2")
}

test "a double click doesn't answer the probe that follows" {
  tab = open_at_who_ruled()
  tab.double_click("I don’t know")
  expect tab.is_visible("Fact 1 of 2")
}

test "a round of the sample has ten different questions" {
  tab = open_tab("/drill")
  var asked = Set<Text>()
  for _ in 0..10 {
    asked.add(heading(tab))
    while tab.count(css(".choice")) > 0 { tab.click("I don’t know") }
    tab.click("Next")
  }

  expect asked.size == 10 and heading(tab) == "0 of 10 right"
}

test "a question on Highfell offers all three of its rulers, with or without a focus" {
  var notebook = Notebook(sample_canon())
  question = "Who ruled Highfell when Edric died?"
  problems = all_problems(Evidence(notebook.canon))
  problem = problems.first_where(it => prompt(notebook.canon, it.finding.ask) == question)
  study(edit notebook, copy (problem else panic("it can be asked")), false, Clock.now())
  tab = open_with(notebook, "/drill")
  if each(true, false) { focus_on(tab, "Highfell") }
  expect heading(tab) == question
  expect ["Senna", "Bram", "Hale"].all(name => tab.texts(css(".choice")).has(name))
  tab.click("Senna")
  expect tab.is_visible("That’s right.")
}

test "a canon of nothing but contradictions has nothing to ask" {
  expect heading(open_world([born(1, 10), born(1, 11)], "/drill")) == "There’s nothing to ask yet"
}

test "of two who were born in one year, neither was first" {
  tab = open_with(Notebook(canon_of([born(1, 240), born(2, 240)], names: ["Ann", "Bor"])), "/drill")
  same_year = "They were born in the same year"
  expect heading(tab) == "Who was born first, Bor or Ann?"
  expect tab.texts(css(".choice")) == ["Ann", "Bor", same_year]
  tab.click(same_year)
  expect tab.texts(css("#result p")) == [same_year, "That’s right."]
  expect tab.texts(css(".chain li")).last() == "Both were born in 240."
}
