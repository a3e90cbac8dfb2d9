import test_tabs { BrowserTab, css, wait }
import ../rules/facts { Statement }
import ../rules/helpers { born, canon_of, died, reigned }
import ../rules/notebook { Notebook }
import ../steps { answer_rightly, heading, open_with }

with test_tabs

fn open_drill(statements: [Statement]) -> BrowserTab {
  open_with(Notebook(canon_of(statements, names: ["Ann", "Bor", "Cai", "Dun"])), "/drill")
}

// Each fact that the round's misses came down to, followed by its status.
fn listed(tab: BrowserTab) -> List<Text> { tab.texts(css(".summary .list li > *")) }

test "a miss that's traced to two facts lists both as weak" {
  tab = open_drill([born(1, 240), died(1, 300)])
  expect heading(tab) == "To what age did Ann live?"
  for _ in 0..3 { tab.click("I don’t know") }
  expect tab.texts(css("#result p")) == [
    "The answer is About 60",
    "2 weak facts are marked below. Each will come back until you’ve had it right twice.",
  ]
  tab.click("Next")
  expect heading(tab) == "0 of 1 right" and tab.is_visible("Your misses came down to 2 facts:")
  expect listed(tab) == ["Ann was born in 240.", "Weak", "Ann died in 300.", "Weak"]
}

test "a fact that slips, and is then used rightly twice, is listed as mended" {
  tab = open_drill([
    born(1, 240),
    reigned(2, 230, 250),
    reigned(3, 235, 260, realm: "Esk"),
    reigned(4, 238, 270, realm: "Vale"),
  ])
  reigns = Map<Text, Text>.of_pairs([
    ("Who ruled Orn when Ann was born?", "230 to 250"),
    ("Who ruled Esk when Ann was born?", "235 to 260"),
    ("Who ruled Vale when Ann was born?", "238 to 270"),
  ])
  reign = reigns[heading(tab)]
  tab.click("I don’t know")
  expect heading(tab) == "In what year was Ann born?"
  for control in ["I don’t know", reign, "Next"] { tab.click(control) }

  tags = List.filled_by(4, _ => answer_rightly(tab).tag)
  expect tags[..2] == ["Reusing a weak fact", "Reusing a weak fact"]
  expect heading(tab) == "4 of 5 right" and listed(tab) == ["Ann was born in 240.", "Mended"]
}

test "a round with no miss lists no fact, and its fact comes due a day later" {
  tab = open_drill([born(1, 240)])
  for control in ["240", "Next"] { tab.click(control) }
  expect heading(tab) == "1 of 1 right" and listed(tab) == []
  expect tab.is_visible("No weak fact turned up in this round.")

  (time, tag) = each((23h, "Extra practice"), (25h, "Due for review"))
  wait(time)
  tab.reload()
  expect heading(tab) == "In what year was Ann born?" and tab.is_visible(tag)
}
