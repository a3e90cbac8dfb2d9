import json
import random
import test_tabs { BrowserTab, css, open_tab, wait }
import ./rules/helpers { born, canon_of }
import ./rules/notebook { Notebook }

with test_tabs

// What each warning downloads.
fn salvaged(tab: BrowserTab) -> List<Text> {
  // Only ten downloads can begin at a time, and any more wait their turn.
  wait(2s)
  before = tab.downloads().size
  for i in 0..tab.count(css("main .alert")) {
    tab.click(css("main .alert:nth-child({i + 1}) button", text: "Download what was saved"))
  }

  tab.downloads()[before..].map(file => file.text())
}

test "an unreadable save can be downloaded until its warning is dismissed" {
  saved = json.encode(Notebook(canon_of([born(1, 15)], names: ["Æthel’s heir"])))
  cut = saved[..saved.size - 20]
  tab = open_tab("/drill")
  tab.store(:unsent, "notebook", cut)
  tab.reload()
  tab.click("I don’t know")
  expect tab.count(css("main .alert")) == 1
  tab.reload()
  expect tab.has_text(css("main .alert"), "couldn’t be read") and salvaged(tab) == [cut]
  tab.click("Dismiss")
  expect salvaged(tab) == []
  tab.reload()
  expect salvaged(tab) == []
}

test "whatever two tabs do, both offer each unreadable text until it's dismissed" {
  set_time_limit(120s)
  var rng = random.new(each(0..12)), owed = List<Text>()
  tabs = [open_tab("/drill"), open_tab("/drill")]
  if rng.chance(0.7) {
    // An earlier version of the page may have left one, and saved since.
    owed.push(" \{left\r\nbehind ")
    tabs[0].store(:local, ["notebook", "notebook.unread"][rng.below(2)], owed[0])
  }

  for step in 0..10 {
    tab = tabs[rng.below(2)]
    is_torn = owed.any(text => tab.stored(:unsent, "notebook") == text)
    match rng.below(6) {
      0 | 1 if not is_torn => {
        owed.push("torn {step}")
        tab.store(:unsent, "notebook", "torn {step}")
      }
      2 => tab.reload()
      3 if not owed.is_empty() => {
        dismissed = salvaged(tab).first()
        owed.retain(text => dismissed != text)
        tab.click(css("main .alert:first-child button", text: "Dismiss"))
      }
      else => if tab.is_visible("I don’t know") { tab.click("I don’t know") }
    }

    for either in tabs { expect salvaged(either).sorted() == owed.sorted() }
  }
}
