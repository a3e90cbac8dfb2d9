import random
import test_tabs { BrowserTab, css, open_tab, role }
import ../rules/canon { Canon }
import ../rules/canon_file { write_canon }
import ../rules/evidence { Evidence }
import ../rules/facts { Fact, Statement, Year }
import ../rules/helpers {
  all_problems, born, canon_of, cited, died, parent, problem_in, reigned, restate, state, study,
}
import ../rules/notebook { Notebook }
import ../rules/sample { sample_canon }
import ../rules/wording { prompt }
import ../steps {
  answer_rightly, choose_file, focus_on, heading, miss_all, open_with, play_round, remove,
  revise_fact, saved, store, strike_fact, tag_of, tally,
}

with test_tabs

const aldrics_birth = "In what year was Aldric born?"
const aldrics_age = "To what age did Aldric live?"

// Each of these questions has been answered rightly.
fn open_after(questions: [Text], canon: Canon = sample_canon()) -> BrowserTab {
  var notebook = Notebook(canon)
  problems = all_problems(Evidence(canon))
  for question in questions {
    problem = problems.first_where(it => prompt(canon, it.finding.ask) == question)
    study(edit notebook, problem else panic("it can be asked"), true, Clock.now())
  }

  open_with(notebook, "/facts")
}

fn revise_in_facts(tab: BrowserTab, words: Str, field: Str, text: Str) {
  tab.visit("/facts")
  tab.type(css("input[type=search]"), words)
  revise_fact(tab, words, field, text)
}

// Answers rightly until the drill asks this.
fn drill_until(tab: BrowserTab, question: Str) {
  tab.visit("/drill")
  while heading(tab) != question { _ = answer_rightly(tab) }
}

fn offers(tab: BrowserTab, wanted: [Text]) -> Bool {
  choices = tab.texts(css(".choice"))
  choices.size == 4 and wanted.all(it => choices.has(it))
}

fn result_of(tab: BrowserTab) -> List<Text> { tab.texts(css("#result p")) }

fn old_answers(tab: BrowserTab) -> List<Text> { tab.texts(css(".old-answer")) }

fn was(words: Str) -> Text { "Before the revision, the answer was “{words}”." }

test "a revised year is asked beside the old one, which the verdict gives once" {
  tab = open_after([aldrics_birth])
  revise_in_facts(tab, "Aldric was born in 212.", "Year", "205")
  drill_until(tab, aldrics_birth)
  years = tab.texts(css(".choice"))
  expect offers(tab, ["205", "212"]) and years == years.sorted()
  tab.click("205")
  expect result_of(tab) == ["205", "That’s right.", was("212")]
  expect old_answers(tab).size == 1

  // Missing a question on his birth has it asked again, as a probe.
  tab.click("Next")
  miss_all(tab)
  expect tab.texts(css(".slipped .sentence")).has("Aldric was born in 205.")
  expect old_answers(tab) == []
}

test "picking the old age is a miss, which blames no fact that's known" {
  tab = open_after([aldrics_age])
  revise_in_facts(tab, "Aldric was born in 212.", "Year", "205")
  drill_until(tab, aldrics_age)
  expect offers(tab, ["About 59", "About 66"])
  for choice in ["About 59", "205", "271"] { tab.click(choice) }
  expect result_of(tab) == [
    "The answer is About 66",
    "You picked the old answer, “About 59”. You know every fact here, so the slip was in the "
      + "reasoning. This question will come back.",
    was("About 59"),
  ]
  tab.visit("/")
  expect tally(tab) == ["Known 2", "Contradicted 2", "Not yet asked 54"]
}

test "a ruler whom a file replaces is the old answer after a reload, and one who stays isn't" {
  question = "Who ruled Saltmere when Tamsin was born?"
  tab = open_after([question])
  year = each(311, 299)
  tab.visit("/")
  edition = write_canon(sample_canon()).replace("301", "{year}")
  choose_file(tab, edition)
  tab.click("Adopt it")
  tab.reload()
  drill_until(tab, question)
  expect year == 299 or offers(tab, ["Maud", "Isaut"])
  for _ in 0..3 { tab.press("0") }
  expect tab.texts(css(".answer")) == [if year == 311 { "Isaut" } else { "Maud" }]
  expect old_answers(tab) == if year == 311 { [was("Maud")] } else { [] }
}

test "after two revisions, the old answer is the one that was shown" {
  question = "When did Bram rule Highfell?"
  tab = open_after([question])
  revise_in_facts(tab, "Bram ruled Highfell from 312 to 340.", "Until", "338")
  revise_in_facts(tab, "Bram ruled Highfell from 312 to 338.", "Until", "335")
  drill_until(tab, question)
  expect offers(tab, ["312 to 335", "312 to 340"])
  tab.click("312 to 335")
  expect old_answers(tab) == [was("312 to 340")]
}

test "a revised link offers the old parent and the old kinship" {
  (link, kinship) = ("Which of these is a parent of Hale?", "What is Hale to Bram?")
  tab = open_after([link, kinship])
  revise_in_facts(tab, "Bram is Hale’s father.", "Their parent", "Odile")
  for (question, right, before) in [(link, "Odile", "Bram"), (kinship, "Nephew", "Son")] {
    drill_until(tab, question)
    expect offers(tab, [right, before])
    tab.click(right)
    expect result_of(tab) == [right, "That’s right.", was(before)]
  }
}

// Ann's birth, which is outside the focus, has been revised from 240, and her age has been missed.
fn open_at_probe() -> BrowserTab {
  canon = cited([died(1, 300), born(1, 240)], ["Book 1", "Book 2"], names: ["Ann"])
  tab = open_after(["In what year was Ann born?"], canon: canon)
  tab.visit("/")
  focus_on(tab, "Book 1")
  revise_in_facts(tab, "Ann was born in 240.", "Year", "231")
  drill_until(tab, "To what age did Ann live?")
  tab.press("0")
  expect heading(tab) == "In what year was Ann born?" and offers(tab, ["231", "240"])
  tab
}

test "a probe's old answer is given beside its fact, whatever the reply" {
  (reply, mark, status) = each(
    ("240", "You picked the old answer, “240”.", "weak slipped"),
    ("231", "You had this.", "revised"),
    ("I don’t know", "You didn’t know.", "weak slipped"),
  )
  tab = open_at_probe()
  for choice in [reply, "300"] { tab.click(choice) }
  expect tab.texts(css(".chain li:first-child :is(.sentence, .mark, .old-answer)"))
    == ["Ann was born in 231.", mark, was("240")]
  expect tab.attribute(css(".chain li:first-child"), "class") == status
  expect old_answers(tab).size == 1
}

test "a revision of what was never shown gives no old answer" {
  tab = open_tab("/facts")
  revise_in_facts(tab, "Aldric was born in 212.", "Year", "205")
  drill_until(tab, aldrics_birth)
  for _ in 0..3 {
    miss_all(tab)
    expect old_answers(tab) == []
    tab.click("Next")
  }
}

test "until the verdict, the old answer is drawn as any other choice is" {
  tab = open_at_probe()
  for choice in tab.texts(css(".choice")) {
    expect tab.attribute(choice, "class") == "choice" and tab.attribute(choice, "title") is none
  }

  for reply in ["240", "300"] {
    expect not ["old answer", "Before the revision"].any(it => tab.has_text(css("main"), it))
    tab.click(reply)
  }

  expect ["old answer", "Before the revision"].all(it => tab.has_text(css("main"), it))
}

test "picking the old answer saves just what another miss does" {
  tab = open_at_probe()
  before = saved(tab)
  tab.click("240")
  var missed = copy before
  missed.record(problem_in(before.canon, :recall, [1]), false, Clock.now())
  expect saved(tab) == missed and missed != before
}

test "two tabs that were dealt one change both give its old answer, and then neither does" {
  tab = open_after([aldrics_birth])
  revise_in_facts(tab, "Aldric was born in 212.", "Year", "205")
  drill_until(tab, aldrics_birth)
  other = open_tab("/drill")
  for each_tab in [tab, other] { each_tab.click("212") }
  for each_tab in [tab, other] {
    expect old_answers(each_tab) == [was("212")]
    each_tab.click("Next")
    miss_all(each_tab)
    expect each_tab.texts(css(".slipped .sentence")).has("Aldric was born in 205.")
    expect old_answers(each_tab) == []
  }
}

test "a parent who has been removed is offered and told by name" {
  question = "Which of these is a parent of Hale?"
  tab = open_after([question])
  revise_in_facts(tab, "Bram is Hale’s father.", "Their parent", "Odile")
  tab.visit("/")
  remove(tab, "Bram")
  drill_until(tab, question)
  expect offers(tab, ["Odile", "Bram"])
  tab.click("Bram")
  expect old_answers(tab) == [was("Bram")]
}

const who_first = "Who was born first, Bor or Ann?"
const was_bor_alive = "Was Bor alive when Ann was born?"

// Both of those were shown while Ann was born in 240.
fn open_with_ann_born_in(year: Str) -> BrowserTab {
  canon = canon_of([born(1, 240), born(2, 245), died(2, 300)], names: ["Ann", "Bor"])
  tab = open_after([who_first, was_bor_alive], canon: canon)
  revise_in_facts(tab, "Ann was born in 240.", "Year", year)
  tab
}

// The question that's showing is a revision, which offers and then tells its old answer.
fn expect_revision(tab: BrowserTab, right: Str, before: Str) {
  expect tag_of(tab) == "The canon was revised" and tab.texts(css(".choice")).has(before)
  tab.click(right)
  expect result_of(tab) == [right, "That’s right.", was(before)]
}

test "an answer that a large revision changes is asked, with its old answer" {
  tab = open_with_ann_born_in("260")
  (question, right, before) =
    each((who_first, "Bor", "Ann"), (was_bor_alive, "Yes", "No, not yet born"))
  drill_until(tab, question)
  expect_revision(tab, right, before)
}

test "an answer that a large revision leaves as it was isn't asked" {
  asked = play_round(open_with_ann_born_in("220")).map(turn => turn.question)
  expect asked.has("In what year was Ann born?")
  expect not asked.has(who_first) and not asked.has(was_bor_alive)
}

test "a miss on a changed answer comes back until it's right, however far apart its years are" {
  tab = open_with_ann_born_in("260")
  drill_until(tab, who_first)
  tab.press("0")
  while tab.count(css(".choice")) > 0 {
    tab.click(if heading(tab).contains("Ann") { "260" } else { "245" })
  }

  is_revised_again = each(false, true)
  if is_revised_again { revise_in_facts(tab, "Ann was born in 260.", "Year", "270") }
  drill_until(tab, who_first)
  expect tag_of(tab) == if is_revised_again { "The canon was revised" } else { "Missed before" }
  tab.click("Bor")
  expect result_of(tab) == ["Bor", "That’s right."]
  expect play_round(tab).all(turn => turn.question != who_first)
}

// Only the first of the canon's facts has been shown.
fn open_after_first(canon: Canon) -> BrowserTab {
  var notebook = Notebook(canon)
  study(edit notebook, problem_in(canon, :recall, [0]), true, Clock.now())
  open_with(notebook, "/facts")
}

// Another tab adds this fact.
fn state_elsewhere(tab: BrowserTab, statement: Statement) {
  var notebook = saved(tab)
  state(edit notebook, statement)
  store(tab, notebook)
}

// Answers rightly, in as many rounds as it takes, until this is among the choices of the question.
fn drill_until_offered(tab: BrowserTab, question: Str, choice: Text) {
  for _ in 0..5 {
    tab.visit("/drill")
    while tab.count(css(".choice")) > 0 {
      if heading(tab) == question and tab.texts(css(".choice")).has(choice) { return }
      _ = answer_rightly(tab)
    }
  }

  panic("it was never asked")
}

fn expect_no_revision(tab: BrowserTab, right: Str) {
  expect tag_of(tab) != "The canon was revised"
  tab.click(right)
  expect result_of(tab) == [right, "That’s right."]
}

test "the old answer goes to the reign that replaced it, and not to the one beside it" {
  question = "When did Bram rule Orn?"
  tab = open_after_first(canon_of([reigned(1, 300, 310), reigned(1, 320, 330)], names: ["Bram"]))
  state_elsewhere(tab, reigned(1, 300, 312))
  tab.reload()
  strike_fact(tab, "Bram ruled Orn from 300 to 310.")
  drill_until_offered(tab, question, "300 to 312")
  expect_revision(tab, "300 to 312", "300 to 310")
  drill_until_offered(tab, question, "320 to 330")
  expect_no_revision(tab, "320 to 330")
}

test "a struck parent is the old answer to a later one, though the other is asked between" {
  question = "Which of these is a parent of Edric?"
  names: List<Text> = ["Maud", "Tancred", "Edric", "Senna"]
  tab = open_after_first(canon_of([parent(1, 3), parent(2, 3)], names: names))
  if each(true, false) {
    strike_fact(tab, "Maud is Edric’s parent.")
  } else {
    revise_in_facts(tab, "Maud is Edric’s parent.", "Child", "P5")
  }

  drill_until_offered(tab, question, "Tancred")
  expect_no_revision(tab, "Tancred")
  state_elsewhere(tab, parent(4, 3))
  drill_until_offered(tab, question, "Senna")
  expect_revision(tab, "Senna", "Maud")
}

const ann = canon_of([born(1, 240), died(1, 300)], names: ["Ann"])
const anns_age = "To what age did Ann live?"

// Misses Ann's age, and goes to Facts at the first probe.
fn leave_during_probes(tab: BrowserTab) {
  drill_until(tab, anns_age)
  tab.click("I don’t know")
  expect tab.is_visible("Fact 1 of 2")
  tab.click(role(:link, "Facts"))
}

test "an answer that I left before seeing isn't the old one, and the last that I saw still is" {
  tab = open_after([anns_age], canon: ann)
  revise_in_facts(tab, "Ann was born in 240.", "Year", "231")
  leave_during_probes(tab)
  is_revised_again = each(true, false)
  if is_revised_again { revise_in_facts(tab, "Ann was born in 231.", "Year", "220") }
  drill_until(tab, anns_age)
  expect_revision(tab, if is_revised_again { "About 80" } else { "About 69" }, "About 60")
}

test "a question whose verdict I never saw has no old answer" {
  tab = open_after([], canon: ann)
  leave_during_probes(tab)
  revise_in_facts(tab, "Ann was born in 240.", "Year", "220")
  drill_until(tab, anns_age)
  tab.click("About 80")
  expect result_of(tab) == ["About 80", "That’s right."]
}

// Another tab revises the fact at this position.
fn restate_elsewhere(tab: BrowserTab, position: Int, statement: Statement) {
  var notebook = saved(tab)
  restate(edit notebook, position, statement)
  store(tab, notebook)
}

// Each question of a verdict on Ann, with its answer and any old answer, as the page gives them.
fn read_verdict(tab: BrowserTab) -> List<(Text, Text, List<Text>)> {
  var given =
    [(heading(tab), tab.texts(css(".answer"))[0], tab.texts(css("#result .old-answer")))].list()
  if tab.count(css(".mark")) < 2 { return given }
  for i, question in ["In what year was Ann born?", "In what year did Ann die?"] {
    link = ".chain li:nth-child({i + 1})"
    year = tab.texts(css("{link} .sentence"))[0].cut_last(' ').1 else panic("it ends in a year")
    given.push((question, year.replace(".", ""), tab.texts(css("{link} .old-answer"))))
  }

  given
}

test "whenever I leave or the canon is revised, the old answer is the last that a verdict gave" {
  set_time_limit(300s)
  var rng = random.new(each(0..12)), last_seen = Map<Text, Text>()
  tab = open_with(Notebook(ann), "/drill")
  for _ in 0..40 {
    if tab.count(css(".verdict")) > 0 {
      for (question, answer, told) in read_verdict(tab) {
        before = last_seen.get(question) else answer
        expect told == if before == answer { [] } else { [was(before)].list() }
        last_seen[question] = answer
      }

      if rng.chance(0.7) { tab.click("Next") } else { tab.reload() }
    } else if tab.count(css(".choice")) == 0 or rng.chance(0.15) {
      tab.reload()
    } else if rng.chance(0.2) {
      (position, shift) = (rng.below(2), 5 * rng.below(3))
      dates = [born(1, Year(240 - shift)), died(1, Year(300 + shift))]
      restate_elsewhere(tab, position, dates[position])
    } else {
      tab.press("{rng.below(5)}")
    }
  }
}
