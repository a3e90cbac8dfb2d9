import test_tabs { BrowserTab, css, open_tab, role, wait }
import ../rules/evidence { Evidence }
import ../rules/facts { Fact }
import ../rules/helpers {
  all_shown, born, cited, fact_at, parent, problem_in, reigned, saved_before, study,
}
import ../rules/notebook { Notebook }
import ../rules/problems { pose }
import ../rules/questions { recall_of }
import ../rules/sample { sample_canon }
import ../steps { Turn, add_fact, answer_rightly, focus_on, heading, open_with, play_round, tally }

with test_tabs

const names: List<Text> = ["Ann", "Bor", "Cai", "Dun", "Eve", "Fay"]

fn waiting(tab: BrowserTab) -> List<Text> { tab.texts(css(".waiting li")) }

test "a book's contradicted fact is counted, though its rival is outside" {
  tab = open_tab("/")
  focus_on(tab, "Book 1")
  expect tally(tab) == ["Contradicted 1", "Not yet asked 16"]
  expect waiting(tab) == ["No weak, revised or due fact waits outside, and no changed answer."]
  tab.click("Maud")
  expect tally(tab) == ["Contradicted 1", "Not yet asked 16"]
}

test "what waits outside is counted by kind, apart from what's inside or contradicted" {
  world = cited(List.filled_by(8, i => born(i + 1, 5)), ["Book 1", "Book 1"])
  var notebook = Notebook(world)
  for i in 0..8 {
    study(edit notebook, problem_in(world, :recall, [i]), i % 2 == 0, Clock.now())
  }

  notebook.revise(fact_at(0), Fact { statement: born(1, 6), source: "Book 1" })
  notebook.revise(fact_at(2), Fact { statement: born(3, 6) })
  notebook.strike(fact_at(4))
  for statement in [born(5, 6), born(8, 6)] { _ = notebook.add_fact(Fact { statement }) }
  tab = open_with(notebook, "/")
  focus_on(tab, "Book 1")
  wait(24h + 1m)
  expect tally(tab) == ["Weak 1", "Revised 1"]
  expect waiting(tab) == [
    "2 weak facts wait outside.",
    "1 revised fact waits outside.",
    "1 due fact waits outside.",
    "2 changed answers wait outside.",
  ]
}

test "an outside fact that a miss is traced to is reused with the focus, and then waits" {
  facts = [born(1, 240), born(4, 242), reigned(2, 230, 245), reigned(3, 245, 260)]
  world = cited(facts, ["Book 1", "Book 1", "Book 2", "Book 2"], names: names)
  var notebook = Notebook(world)
  study(edit notebook, problem_in(world, :ruler, [0, 2]), false, Clock.now())
  tab = open_with(notebook, "/drill")
  focus_on(tab, "Book 1")
  expect heading(tab) == "Who ruled Orn when Ann was born?"
  for choice in ["Cai", "240", "I don’t know", "Next"] { tab.click(choice) }
  expect answer_rightly(tab) == Turn {
    tag: "Reusing a weak fact",
    question: "Who ruled Orn when Dun was born?",
    answer: "Bor",
  }

  while tab.count(css(".choice")) > 0 {
    expect not answer_rightly(tab).question.contains("Bor’s reign ended")
  }

  expect tally(tab) == ["Known 2"] and waiting(tab) == ["1 weak fact waits outside."]
  tab.click("Clear the focus")
  expect tab.is_visible("Reusing a weak fact")
  tab.click(css(".choice", text: if heading(tab).starts_with("Who came") { "Cai" } else { "Bor" }))
  expect tab.texts(css(".chain .sentence")).has("Bor ruled Orn from 230 to 245.")
}

test "a changed answer waits while its chain is outside, and is asked once that's in the focus" {
  set_time_limit(120s)
  links = [parent(1, 2), parent(1, 3), parent(2, 4), parent(3, 5), parent(6, 4)]
  world = cited(links, List.filled(4, "Book 1") + ["Book 2"], names: names)
  tab = open_with(all_shown(world, now: Clock.now()), "/")
  cousins = "What is Eve to Dun?"
  focus_on(tab, "Book 1")
  tab.click("Facts")
  add_fact(tab, "Parent", [("Child", "Eve"), ("Their parent", "Fay"), ("Source", "Book 2")])
  expect play_round(tab).all(turn => turn.question != cousins)
  expect waiting(tab) == ["1 changed answer waits outside."]
  tab.visit("/")
  expect waiting(tab) == ["1 changed answer waits outside."]
  focus_on(tab, "Book 2")
  tab.click(role(:link, "Drill"))
  expect answer_rightly(tab)
    == Turn { tag: "The canon was revised", question: cousins, answer: "Sibling" }
}

test "an earlier save has no focus, and its weak fact waits outside a new one" {
  var notebook = Notebook(sample_canon())
  aldrics_birth = pose(Evidence(notebook.canon), recall_of(notebook.canon.facts.key_at(0)))
  study(edit notebook, aldrics_birth else panic("it's sound"), false, Clock.now())
  tab = open_tab("/")
  tab.store(:unsent, "notebook", saved_before(:focus, notebook))
  tab.reload()
  expect tally(tab) == ["Weak 1", "Contradicted 2", "Not yet asked 55"] and waiting(tab) == []
  focus_on(tab, "Book 3")
  turns = play_round(tab)
  expect turns.size == 10 and turns.all(turn => turn.tag != "Reusing a weak fact")
  expect waiting(tab) == ["1 weak fact waits outside."]
}
