// Steps that the page's tests share.
import json
import test_tabs { BrowserTab, css, open_blank_tab }
import ./rules/facts { Statement }
import ./rules/helpers { canon_of }
import ./rules/notebook { Notebook }

pub fn open_with(notebook: Notebook, address: Str) -> BrowserTab {
  tab = open_blank_tab()
  tab.store(:local, "notebook", json.encode(notebook))
  tab.visit(address)
  tab
}

pub fn open_world(statements: [Statement], address: Str) -> BrowserTab {
  open_with(Notebook(canon_of(statements)), address)
}

pub fn heading(tab: BrowserTab) -> Text { tab.texts(css("main h1")).join("") }

// The counts in the meter's key that aren't zero.
pub fn tally(tab: BrowserTab) -> List<Text> { tab.texts(css(".key li:not(.none)")) }
