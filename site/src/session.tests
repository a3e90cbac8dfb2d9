import test_tabs { BrowserTab, css }
import ./rules/canon { Canon }
import ./rules/helpers { born, canon_of, died, parent, problem_in, reigned, study }
import ./rules/notebook { Notebook }
import ./steps { Turn, add_fact, answer_rightly, heading, open_with, play_round, strike_fact }

with test_tabs

const names: List<Text> = ["Ann", "Bor", "Cai", "Dun", "Eve", "Fay"]

const cousins =
  canon_of([parent(1, 2), parent(1, 3), parent(2, 4), parent(6, 4), parent(3, 5)], names: names)

const two_reigns =
  canon_of([born(1, 240), reigned(2, 230, 245), reigned(3, 245, 260)], names: names)

fn statuses(tab: BrowserTab) -> List<Text> {
  tab.visit("/facts")
  tab.texts(css("tbody .tag"))
}

fn revisions(turns: [Turn]) -> List<Text> {
  revised = turns.filter(turn => turn.tag == "The canon was revised")
  revised.map(turn => "{turn.question} {turn.answer}").sorted()
}

test "cousins whom a new fact makes siblings are asked about as a revision" {
  var notebook = Notebook(cousins)
  study(edit notebook, problem_in(cousins, :kinship(2), [4, 1, 0, 2]), true, Clock.now())
  study(edit notebook, problem_in(cousins, :kinship(0), [1, 4]), true, Clock.now())
  study(edit notebook, problem_in(cousins, :recall, [3]), true, Clock.now())
  tab = open_with(notebook, "/facts")
  add_fact(tab, "Parent", [("Child", "Eve"), ("Their parent", "Fay")])
  expect statuses(tab) == ["Known", "Known", "Known", "Known", "Known", "Not yet asked"]
  expect revisions(play_round(tab)) == ["What is Eve to Dun? Sibling"]
  expect revisions(play_round(tab)) == []
}

fn open_with_two_births() -> BrowserTab {
  tab = open_with(Notebook(two_reigns), "/")
  expect play_round(tab).size == 5
  tab.visit("/facts")
  add_fact(tab, "Birth", [("Character", "Ann"), ("Year", "250")])
  tab.reload()
  tab
}

test "a year that's replaced by adding one and striking the other is asked as a revision" {
  tab = open_with_two_births()
  strike_fact(tab, "Ann was born in 240.")
  expect statuses(tab) == ["Known", "Known", "Not yet asked"]
  expect revisions(play_round(tab))
    == ["In what year was Ann born? 250", "Who ruled Orn when Ann was born? Cai"]
}

test "a contradiction that's settled for the old year revises nothing" {
  tab = open_with_two_births()
  strike_fact(tab, "Ann was born in 250.")
  expect statuses(tab) == ["Known", "Known", "Known"]
  expect revisions(play_round(tab)) == []
}

test "a probe whose answer has changed is called a revision" {
  world = canon_of([born(1, 240), died(1, 303)], names: names)
  var notebook = Notebook(world)
  study(edit notebook, problem_in(world, :recall, [0]), true, Clock.now())
  study(edit notebook, problem_in(world, :recall, [1]), false, Clock.now())
  tab = open_with(notebook, "/facts")
  strike_fact(tab, "Ann was born in 240.")
  tab.reload()
  add_fact(tab, "Birth", [("Character", "Ann"), ("Year", "250")])
  tab.visit("/drill")
  expect heading(tab) == "To what age did Ann live?" and tab.is_visible("Reusing a weak fact")
  tab.press("0")
  expect heading(tab) == "In what year was Ann born?" and tab.is_visible("The canon was revised")
}

const fathered = [parent(2, 3), parent(2, 4), parent(2, 5)].list()

// Every link is known but the first, which is that Bor is Cai's father.
fn with_weak_father(world: Canon) -> Notebook {
  var notebook = Notebook(world)
  for i in 0..world.facts.size {
    study(edit notebook, problem_in(world, :recall, [i]), i > 0, Clock.now())
  }

  notebook
}

test "a weak father isn't reused or mended by what the mother would answer" {
  world = canon_of(fathered + [parent(1, 3), parent(1, 4), parent(1, 5)], names: names)
  var notebook = with_weak_father(world)
  for links in [[1, 0], [0, 2]] {
    study(edit notebook, problem_in(world, :kinship(1), links), true, Clock.now())
  }

  tab = open_with(notebook, "/")
  expect statuses(tab)[0] == "Weak"
  tab.visit("/drill")
  expect [answer_rightly(tab), answer_rightly(tab)] == [
    Turn { tag: "Reusing a weak fact", question: "What is Cai to Bor?", answer: "Child" },
    Turn {
      tag: "Reusing a weak fact",
      question: "Which of these is a parent of Cai?",
      answer: "Bor",
    },
  ]
  expect statuses(tab)[0] == "Known"
}

test "with no mother, a question on two siblings does mend their father's link" {
  world = canon_of(fathered, names: names)
  tab = open_with(with_weak_father(world), "/drill")
  turns = [answer_rightly(tab), answer_rightly(tab)]
  expect turns.has(Turn {
    tag: "Reusing a weak fact",
    question: "What is Cai to Eve?",
    answer: "Sibling",
  })

  expect statuses(tab)[0] == "Known"
}
