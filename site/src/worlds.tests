import json
import random { Rng }
import test_tabs { BrowserTab, css, open_blank_tab, open_tab, role }
import ./rules/canon { Character, Pronouns }
import ./rules/facts { Fact, PersonId, Year }
import ./rules/sample { sample_canon }
import ./rules/helpers {
  all_known, born, canon_of, died, fact_at, parent, problem_in, reigned, study,
}
import ./steps {
  add_character, add_fact, choose_file, download_canon, heading, open_with, rename, revise_fact,
  tally,
}
import ./rules/notebook { Notebook }
import ./rules/wording { sentence }

with test_tabs

test "a blank world is started only once it's confirmed, and can be named" {
  tab = open_tab("/drill")
  tab.click("Chronicle")
  for (answer, counts) in [
    ("Cancel", "16 characters and 58 facts"),
    ("Replace it", "0 characters and 0 facts"),
  ] {
    tab.click("World")
    tab.click("Start a blank world")
    tab.click(answer)
    expect tab.is_visible(counts)
  }

  tab.click("World")
  tab.click("Rename this world")
  tab.type("The world’s name", " ")
  tab.click("Save")
  expect tab.is_visible("A name can’t be blank.")
  tab.type("The world’s name", "Orn")
  tab.click("Save")
  expect heading(tab) == "Orn"
  tab.click(role(:link, "Drill"))
  expect heading(tab) == "There’s nothing to ask yet"
}

test "a blank world is empty, and the Herons replace it without asking" {
  tab = open_tab("/")
  for control in ["World", "Start a blank world"] { tab.click(control) }
  expect tab.is_visible("Replace this world?")
  tab.click("Replace it")
  expect tab.has_text(css("main"), "Nobody lives here yet.")
  for control in ["World", "Start with the Herons"] { tab.click(control) }
  expect not tab.is_visible("Replace this world?") and tab.is_visible("16 characters and 58 facts")
  expect tally(tab) == ["Contradicted 2", "Not yet asked 56"]
}

test "an invented dynasty starts with no progress, and with a round of its own" {
  tab = open_tab("/drill")
  tab.click("I don’t know")
  tab.click("Chronicle")
  tab.click("World")
  tab.click("Invent a dynasty")
  tab.click("Replace it")
  expect heading(tab) != "The Herons of Saltmere" and tab.count(css(".person")) >= 18
  expect tally(tab).size == 1 and tally(tab)[0].starts_with("Not yet asked")
  tab.click("Start the drill")
  expect tab.is_visible("Question 1 of 10") and tab.is_visible("New ground")
}

test "a colleague's revision comes up for review, and the rest stays known" {
  world = canon_of([born(1, 15), died(1, 60)])
  var notebook = Notebook(world)
  study(edit notebook, problem_in(world, :age, [0, 1]), true, Clock.now())
  tab = open_with(notebook, "/")
  choose_file(tab, download_canon(tab).replace("60", "61"))
  expect tab.texts(css(".changes del")) == ["P1 died in 60."]
  expect tab.texts(css(".changes ins")) == ["P1 died in 61."]
  expect tab.has_text(role(:dialog), "It revises 1 fact, adds 0 and strikes 0.")
  expect tab.has_text(role(:dialog), "You keep your progress on the 1 that")
  expect not tab.has_text(role(:dialog), "It also changes")
  tab.click("Adopt it")
  expect tally(tab) == ["Known 1", "Revised 1"]
  tab.click("Start the drill")
  expect heading(tab) == "In what year did P1 die?"
}

test "a fact that a colleague adds is asked before all those that haven't been asked yet" {
  tab = open_tab("/")
  var edition = sample_canon()
  quill = edition.add_character(Character { name: "Quill" })
  _ = edition.add_fact(Fact { statement: :born(quill, 333) })
  choose_file(tab, write_canon(edition))
  expect tab.has_text(role(:dialog), "It revises 0 facts, adds 1 and strikes 0.")
  tab.click("Adopt it")
  expect tally(tab) == ["Revised 1", "Contradicted 2", "Not yet asked 56"]
  tab.click("Start the drill")
  expect heading(tab) == "In what year was Quill born?" and tab.is_visible("The canon was revised")
}

test "an edition that would erase a source or a character says so first" {
  var mine = canon_of([born(1, 15)])
  mine.replace_fact(fact_at(0), Fact { statement: born(1, 15), source: "Book 9, chapter 2" })
  _ = mine.add_character(Character { name: "Quill", pronouns: :she })
  tab = open_with(Notebook(mine), "/")
  choose_file(tab, write_canon(canon_of([born(1, 15)])))
  expect tab.texts(css(".changes del"))
    == ["Quill (she)", "P1 was born in 15. Source: Book 9, chapter 2"]
  expect tab.texts(css(".changes ins")) == ["P1 was born in 15. No source"]
  expect tab.has_text(role(:dialog), "It also changes 1 character and 1 source.")
}

// Each thing that an editor can have entered, as the words that it takes to recognize it.
fn entered(canon: Canon) -> List<List<Text>> {
  [[canon.title].list()]
    + canon.characters.map((_, it) => [it.name, it.pronouns.name].list())
    + canon.facts.map((_, it) => [sentence(canon, it.statement)].list())
}

// The source of each character's one fact.
fn sources(canon: Canon) -> Map<Text, Text> {
  Map.of(canon.facts.values(), it => (Text(canon.name(it.statement.subject())), it.source))
}

// Two canons from this have much in common, and may differ in anything.
fn some_canon(edit rng: Rng) -> Canon {
  var canon = Canon(["Herons", "Otters"][rng.below(2)])
  for name in ["Maud", "Quill", "Wren"] {
    if rng.chance(0.2) { continue }
    person = canon.add_character(Character { name, pronouns: Pronouns.all[rng.below(3)] })
    if rng.chance(0.3) { continue }
    source = ["", "Book 1", "Book 2"][rng.below(3)]
    _ = canon.add_fact(Fact { statement: :born(person, Year(rng.between(10, 11))), source })
  }

  canon
}

test "an edition takes away nothing that was entered, unless it has listed that" {
  set_time_limit(120s)
  var rng = random.new(each(0..20))
  (mine, theirs) = (some_canon(edit rng), some_canon(edit rng))
  tab = open_with(Notebook(mine), "/")
  choose_file(tab, write_canon(theirs))
  listed = tab.texts(css(".changes del"))
  var lost = entered(mine).filter(words => not entered(theirs).has(words))

  // A fact that's struck takes its source with it, which goes without saying.
  for name, source in sources(mine) {
    if sources(theirs).get(name) is some(other) and other != source {
      lost.push(["{name} was born", source])
    }
  }

  expect lost.filter(words => not listed.any(line => words.all(it => line.contains(it)))) == []
}

test "an edition's new title, characters and sources are listed after its facts" {
  tab = open_with(Notebook(canon_of([born(1, 15)])), "/")
  var edition = canon_of([born(1, 16)])
  edition.retitle("Second")
  edition.change_character(PersonId(2), Character { name: "p2", pronouns: :he })
  _ = edition.add_character(Character { name: "Quill" })
  edition.replace_fact(fact_at(0), Fact { statement: born(1, 16), source: "Book 2" })
  choose_file(tab, write_canon(edition))
  expect tab.has_text(role(:dialog), "It also changes the world’s name, 2 characters and 1 source.")
  expect tab.texts(css(".changes ins")) == [
    "P1 was born in 16.",
    "Second",
    "p2 (he)",
    "Quill (they)",
    "P1 was born in 16. Source: Book 2",
  ]
}

// The colleague has the same canon from a handwritten file, so their ids aren't mine.
const by_hand = """
  \{"title": "Test", "characters": [\{"name": "Bor"}, \{"name": "Maud"}], "facts": [
    \{"kind": "birth", "person": "Bor", "year": 250},
    \{"kind": "birth", "person": "Maud", "year": 240},
    \{"kind": "death", "person": "Maud", "year": 303},
    \{"kind": "parent", "person": "Cai", "parent": "Maud"},
    \{"kind": "reign", "person": "Maud", "realm": "Orn", "year": 271, "until": 303}
  ]}
  """

// My tab, in which all five facts are known, and the colleague's.
fn open_both() -> (BrowserTab, BrowserTab) {
  facts = [born(1, 240), died(1, 303), parent(1, 2), reigned(1, 271, 303), born(3, 250)]
  var world = canon_of(facts, names: ["Maud", "Cai", "Bor"])
  for number in 4..=10 { world.remove_character(PersonId(number)) }
  theirs = open_tab("/", browser: "colleague")
  choose_file(theirs, by_hand)
  theirs.click("Adopt it")
  (open_with(all_known(world, now: Clock.now()), "/"), theirs)
}

fn send_file(from: BrowserTab, to: BrowserTab) {
  for tab in [from, to] { tab.reload() }
  choose_file(to, download_canon(from))
}

test "a colleague's renaming resets nothing, though they revise a fact too" {
  (mine, theirs) = open_both()
  rename(theirs, "Maud", "Maude")
  revise_fact(theirs, "Maude died in 303.", "Year", "304")
  send_file(theirs, mine)
  expect mine.has_text(role(:dialog), "It revises 1 fact, adds 0 and strikes 0.")
  expect mine.texts(css(".changes small")) == ["Maud is renamed Maude."]
  mine.click("Adopt it")
  mine.click("Facts")
  expect mine.texts(css("tbody .tag")) == ["Known", "Revised", "Known", "Known", "Known"]
  expect mine.texts(css("tbody .sentence"))[1] == "Maude died in 304."
}

test "a colleague's file takes back my renaming, and resets nothing" {
  (mine, theirs) = open_both()
  rename(mine, "Maud", "Maude")
  send_file(theirs, mine)
  expect mine.has_text(role(:dialog), "It revises 0 facts, adds 0 and strikes 0.")
  expect mine.texts(css(".changes small")) == ["Maude is renamed Maud."]
  mine.click("Adopt it")
  expect tally(mine) == ["Known 5"] and mine.is_visible("Maud")
}

test "characters whom we added separately aren't taken for one" {
  (mine, theirs) = open_both()
  for (tab, name) in [(mine, "Fay"), (theirs, "Gil")] {
    add_character(tab, [("Name", name), ("Born in", "280")])
  }

  send_file(theirs, mine)
  expect mine.texts(css(".changes del")) == ["Fay was born in 280.", "Fay (they)"]
  expect mine.texts(css(".changes ins")) == ["Gil was born in 280.", "Gil (they)"]
  expect mine.texts(css(".changes small")) == []
}

test "an edition that's turned down changes nothing" {
  tab = open_tab("/")
  choose_file(tab, `{"title": "Bare", "characters": [], "facts": []}`)
  expect tab.has_text(role(:dialog), "It revises 0 facts, adds 0 and strikes 58.")
  tab.click("Cancel")
  expect tab.is_visible("16 characters and 58 facts")
}

test "a file that isn't a canon changes nothing, and the page first says what's wanted" {
  tab = open_tab("/")
  choose_file(tab, each("Once upon a time", "", "[]"))
  expect tab.texts(css(".toast"))[0]
    .starts_with("Choose a canon file, which is the .json file that “Download the canon” saves.")
  expect tab.has_text(css(".toast"), "That file couldn’t be read as a canon.")
  expect tab.is_visible("16 characters and 58 facts")
}

// A test can't kill the browser, so it looks in the one area that outlasts that.
test "an edit is saved where a crash can't take it back" {
  tab = open_tab("/facts")
  add_fact(tab, "Birth", [("Character", "Quill"), ("Year", "333")])
  expect (tab.stored(:unsent, "notebook") else "").contains("Quill")
}

test "a save that can't be read is owned up to" {
  tab = open_tab("/")
  expect tab.count(css("main .alert")) == 0
  tab.store(each(:local, :unsent), "notebook", "torn")
  tab.reload()
  expect tab.has_text(css("main .alert"), "couldn’t be read")
}

test "what an earlier version of the page saved is carried on from" {
  world = canon_of([born(1, 15), died(1, 60)])
  var notebook = Notebook(world)
  study(edit notebook, problem_in(world, :recall, [0]), true, Clock.now())
  tab = open_blank_tab()
  tab.store(:local, "notebook", json.encode(notebook))
  tab.visit("/")
  expect tally(tab) == ["Known 1", "Not yet asked 1"]
  add_character(tab, [("Name", "Quill"), ("Born in", "40")])
  tab.reload()
  expect tab.is_visible("11 characters and 3 facts")
    and tally(tab) == ["Known 1", "Not yet asked 2"]
}
