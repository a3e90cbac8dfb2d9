// Steps that the page's tests share.
import json
import test_tabs { BrowserTab, css, open_tab }
import ./rules/evidence { Evidence }
import ./rules/facts { Statement }
import ./rules/helpers { all_problems, canon_of }
import ./rules/notebook { Notebook }
import ./rules/problems { problems_asking }
import ./rules/wording { label, prompt }

pub fn open_with(notebook: Notebook, address: Str) -> BrowserTab {
  // Only a page that's open can store in :unsent.
  tab = open_tab("/nowhere")
  tab.store(:unsent, "notebook", json.encode(notebook))
  tab.visit(address)
  tab
}

pub fn open_world(statements: [Statement], address: Str) -> BrowserTab {
  open_with(Notebook(canon_of(statements)), address)
}

pub fn heading(tab: BrowserTab) -> Text { tab.texts(css("main h1")).join("") }

// The counts in the meter's key that aren't zero.
pub fn tally(tab: BrowserTab) -> List<Text> { tab.texts(css(".key li:not(.none)")) }

pub data Turn { tag: Text, question: Text, answer: Text }

// Answers the question that's showing from the saved canon, and goes on.
pub fn answer_rightly(tab: BrowserTab) -> Turn {
  notebook = saved(tab)
  (canon, evidence) = (notebook.canon, Evidence(notebook.canon))
  (tag, question) = (tab.texts(css(".tally .tag")).join(""), heading(tab))
  compared = notebook.shown.keys()
    .flat_map(ask => ask.wordings())
    .filter(ask => ask is :elder_of(_, _) | :alive_at(_, _))
  distant = compared.flat_map(ask => problems_asking(evidence, ask, :any_distance))
  findings = (all_problems(evidence) + distant).map(problem => problem.finding)
  asked = findings.filter(it => prompt(canon, it.ask) == question)
  right = asked.map(it => label(canon, it.ask, it.answer))
  answer = tab.texts(css(".choice")).first_where(it => right.has(it)) else panic("one is right")
  tab.click(answer)
  tab.click("Next")
  Turn { tag, question, answer }
}

// Loads the drill, and answers a whole round rightly.
pub fn play_round(tab: BrowserTab) -> List<Turn> {
  tab.visit("/drill")
  var turns = List<Turn>()
  while tab.count(css(".choice")) > 0 { turns.push(answer_rightly(tab)) }
  turns
}

// Adds the first suggestion for this name to the focus.
pub fn focus_on(tab: BrowserTab, name: Str) {
  tab.type("Focus", name)
  tab.press("enter")
}

pub fn saved(tab: BrowserTab) -> Notebook {
  json.decode<Notebook>(tab.stored(:unsent, "notebook") else "")
}
