// Steps that the page's tests share.
import json
import test_tabs { BrowserTab, css, open_tab }
import ./rules/evidence { Evidence }
import ./rules/facts { Statement }
import ./rules/helpers { all_problems, canon_of }
import ./rules/notebook { Notebook }
import ./rules/problems { problems_asking }
import ./rules/wording { label, prompt }

pub fn open_with(notebook: Notebook, address: Str) -> BrowserTab {
  // Only a page that's open can store in :unsent.
  tab = open_tab("/nowhere")
  store(tab, notebook)
  tab.visit(address)
  tab
}

pub fn open_world(statements: [Statement], address: Str) -> BrowserTab {
  open_with(Notebook(canon_of(statements)), address)
}

pub fn heading(tab: BrowserTab) -> Text { tab.texts(css("main h1")).join("") }

// The counts in the meter's key that aren't zero.
pub fn tally(tab: BrowserTab) -> List<Text> { tab.texts(css(".key li:not(.none)")) }

// Why the question that's showing was chosen.
pub fn tag_of(tab: BrowserTab) -> Text { tab.texts(css(".tally .tag")).join("") }

// Says "I don't know" to the question that's showing, and to any probes.
pub fn miss_all(tab: BrowserTab) {
  while tab.count(css(".choice")) > 0 { tab.press("0") }
}

pub data Turn { tag: Text, question: Text, answer: Text }

// Answers the question that's showing from the saved canon, and goes on.
pub fn answer_rightly(tab: BrowserTab) -> Turn {
  notebook = saved(tab)
  (canon, evidence) = (notebook.canon, Evidence(notebook.canon))
  (tag, question) = (tag_of(tab), heading(tab))
  compared = notebook.shown.keys()
    .flat_map(ask => ask.wordings())
    .filter(ask => ask is :elder_of(_, _) | :alive_at(_, _))
  distant = compared.flat_map(ask => problems_asking(evidence, ask, :any_distance))
  findings = (all_problems(evidence) + distant).map(problem => problem.finding)
  asked = findings.filter(it => prompt(canon, it.ask) == question)
  right = asked.map(it => label(canon, it.ask, it.answer))
  answer = tab.texts(css(".choice")).first_where(it => right.has(it)) else panic("one is right")
  tab.click(answer)
  tab.click("Next")
  Turn { tag, question, answer }
}

// Loads the drill, and answers a whole round rightly.
pub fn play_round(tab: BrowserTab) -> List<Turn> {
  tab.visit("/drill")
  var turns = List<Turn>()
  while tab.count(css(".choice")) > 0 { turns.push(answer_rightly(tab)) }
  turns
}

// Adds the first suggestion for this name to the focus.
pub fn focus_on(tab: BrowserTab, name: Str) {
  tab.type("Focus", name)
  tab.press("enter")
}

pub fn saved(tab: BrowserTab) -> Notebook {
  json.decode<Notebook>(tab.stored(:unsent, "notebook") else "")
}

// The page hears this as another tab's save.
pub fn store(tab: BrowserTab, notebook: Notebook) {
  tab.store(:unsent, "notebook", json.encode(notebook))
}

// The steps below start from the screen that's showing. None reloads it, which would end a round.

// Types into each of these fields of the form that's open, and saves it.
pub fn save_form(tab: BrowserTab, fields: [(Str, Str)]) {
  for (field, text) in fields { tab.type(field, text) }
  tab.click("Save")
}

pub fn add_character(tab: BrowserTab, fields: [(Str, Str)]) {
  tab.click("Add a character")
  save_form(tab, fields)
}

// On Facts, the form opens on a birth.
pub fn add_fact(tab: BrowserTab, kind: Str, fields: [(Str, Str)]) {
  tab.click("Add a fact")
  if kind != "Birth" { tab.click(css("dialog button", text: kind)) }
  save_form(tab, fields)
}

pub fn revise_fact(tab: BrowserTab, words: Str, field: Str, text: Str) {
  tab.click("Revise: {words}")
  save_form(tab, [(field, text)])
}

// A fact that's contradicted has a second button, within ".case".
pub fn strike_fact(tab: BrowserTab, words: Str, within: Str = ":is(tbody, .dossier)") {
  tab.click(css("{within} [aria-label='Strike: {words}']"))
  tab.click("Strike it")
}

pub fn rename(tab: BrowserTab, name: Str, new_name: Str) {
  choose_for(tab, name, "Rename")
  save_form(tab, [("Name", new_name)])
}

pub fn remove(tab: BrowserTab, name: Str) {
  choose_for(tab, name, "Remove from the canon")
  tab.click("Remove")
}

// Opens a character from the family tree, and chooses from their menu.
fn choose_for(tab: BrowserTab, name: Str, item: Str) {
  tab.click(css(".person[aria-label='{name}']"))
  for control in ["More for {name}", item] { tab.click(control) }
}

pub fn download_canon(tab: BrowserTab) -> Text {
  for control in ["Share", "Download the canon"] { tab.click(control) }
  tab.press("escape")
  tab.downloads().last()?.text() else panic("it was downloaded")
}

pub fn choose_file(tab: BrowserTab, text: Str) {
  tab.add_file("canon.json", "application/json", text.bytes)
  tab.click("Share")
  tab.type(css("input[type=file]"), "canon.json")
}
