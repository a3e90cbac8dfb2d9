import json
import test_tabs { BrowserTab, css, open_tab }
import ./rules/helpers { born, canon_of }
import ./rules/notebook { Notebook }

with test_tabs

// What each warning downloads.
fn salvaged(tab: BrowserTab) -> List<Text> {
  before = tab.downloads().size
  for i in 0..tab.count(css("main .alert")) {
    tab.click(css("main .alert:nth-child({i + 1}) button", text: "Download what was saved"))
  }

  tab.downloads()[before..].map(file => file.text())
}

test "an unreadable save can be downloaded until its warning is dismissed" {
  saved = json.encode(Notebook(canon_of([born(1, 15)], names: ["Æthel’s heir"])))
  cut = saved[..saved.size - 20]
  tab = open_tab("/drill")
  tab.store(:unsent, "notebook", cut)
  tab.reload()
  tab.click("I don’t know")
  expect tab.count(css("main .alert")) == 1
  tab.reload()
  expect tab.has_text(css("main .alert"), "couldn’t be read") and salvaged(tab) == [cut]
  tab.click("Dismiss")
  expect salvaged(tab) == []
  tab.reload()
  expect salvaged(tab) == []
}
