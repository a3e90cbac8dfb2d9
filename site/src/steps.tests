// Steps that the page's tests share.
import json
import test_tabs { BrowserTab, css, open_tab }
import ./rules/facts { Statement }
import ./rules/helpers { canon_of }
import ./rules/notebook { Notebook }

pub fn open_with(notebook: Notebook, address: Str) -> BrowserTab {
  // Only a page that's open can store in :unsent.
  tab = open_tab("/nowhere")
  tab.store(:unsent, "notebook", json.encode(notebook))
  tab.visit(address)
  tab
}

pub fn open_world(statements: [Statement], address: Str) -> BrowserTab {
  open_with(Notebook(canon_of(statements)), address)
}

pub fn heading(tab: BrowserTab) -> Text { tab.texts(css("main h1")).join("") }

// The counts in the meter's key that aren't zero.
pub fn tally(tab: BrowserTab) -> List<Text> { tab.texts(css(".key li:not(.none)")) }
