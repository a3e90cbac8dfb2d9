import test_tabs { BrowserTab, css, open_tab, role }
import ./rules/helpers { born, canon_of, died, parent, problem_in, reigned, study }
import ./rules/notebook { Notebook }
import ./steps {
  add_character, add_fact, heading, open_with, open_world, rename, revise_fact, strike_fact, tally,
}

with test_tabs

fn dossier(tab: BrowserTab) -> List<Text> { tab.texts(css(".dossier .sentence")) }

// All four facts are known, through two questions on P1's birth and one that doesn't use it.
fn open_studied() -> BrowserTab {
  world = canon_of([born(1, 15), died(1, 60), reigned(2, 10, 30), born(3, 29)])
  var notebook = Notebook(world)
  study(edit notebook, problem_in(world, :age, [0, 1]), true, Clock.now())
  study(edit notebook, problem_in(world, :ruler, [0, 2]), true, Clock.now())
  study(edit notebook, problem_in(world, :ruler, [3, 2]), true, Clock.now())
  open_with(notebook, "/")
}

test "a character's page lists their own facts, and then their children" {
  tab = open_tab("/")
  tab.click("Maud")
  expect dossier(tab) == [
    "Maud was born in 240.",
    "Maud died in 303.",
    "Aldric is Maud’s father.",
    "Ysolde is Maud’s mother.",
    "Maud ruled Saltmere from 271 to 303.",
    "Maud is Edric’s mother.",
    "Maud is Isaut’s mother.",
  ]
}

test "a child is added with their facts, and is still there after a reload" {
  tab = open_tab("/")
  tab.click("Nyx")
  tab.click("Add a child")
  tab.type("Name", "Quill")
  tab.type("Born in", "350")
  tab.type("Other parent", "Jory")
  expect tab.is_visible("This adds a new character.")
  tab.click("Save")
  expect dossier(tab)
    == ["Quill was born in 350.", "Nyx is Quill’s mother.", "Jory is Quill’s parent."]
  tab.reload()
  expect tab.is_visible("18 characters and 61 facts")
}

test "a new character's source is given to each of their facts" {
  tab = open_tab("/")
  add_character(tab, [
    ("Name", "Quill"),
    ("Born in", "350"),
    ("Died in", "400"),
    ("One parent", "Nyx"),
    ("Other parent", "Jory"),
    ("Source", " Book 4,  ch. 1"),
  ])
  expect tab.texts(css(".dossier .fact small")) == List.filled(4, "Not yet asked · Book 4, ch. 1")
}

test "a form that's refused says why, keeps what was typed and saves nothing" {
  tab = open_tab("/")
  add_character(tab, [("Name", "maud"), ("Born in", "long ago")])
  expect tab.has_text(css("dialog .alert"), "Another character has that name")
  tab.type("Name", "Maud II")
  tab.click("Save")
  expect tab.has_text(css("dialog .alert"), "A year is a whole number")
  expect tab.value("Name") == "Maud II"
  tab.click("Cancel")
  expect tab.is_visible("16 characters and 58 facts")
  tab.click("Add a character")
  expect tab.value("Name") == ""
}

test "a revision resets what rests on the fact, and the drill asks that first" {
  tab = open_studied()
  tab.click("P1")
  tab.click("Revise: P1 was born in 15.")
  expect tab.count(css(".note")) == 0
  tab.type("Year", "12")
  expect tab.has_text(css(".note"), "2 questions that you’ve answered from it will be reset")
  tab.click("Save")
  tab.click("Close")
  expect tally(tab) == ["Known 3", "Revised 1"]
  expect tab.count(css("[aria-label=P1] .dot.revised")) == 1 and tab.count(css(".dot.held")) == 3

  tab.click("Start the drill")
  answers = Map<Text, Text>.of_pairs([
    ("In what year was P1 born?", "12"),
    ("To what age did P1 live?", "About 48"),
    ("Who ruled Orn when P1 was born?", "P2"),
  ])
  for _ in 0..3 {
    expect tab.is_visible("The canon was revised")
    tab.click(answers[heading(tab)])
    expect tab.is_visible("That’s right.")
    tab.click("Next")
  }

  expect tab.is_visible("Extra practice")
}

test "a question whose answer a revision changes is reviewed, though another chain now gives it" {
  world = canon_of([born(1, 15), reigned(2, 10, 30), reigned(3, 30, 50), died(1, 80), died(4, 36)])
  var notebook = Notebook(world)
  study(edit notebook, problem_in(world, :ruler, [0, 1]), true, Clock.now())
  tab = open_with(notebook, "/facts")
  revise_fact(tab, "P1 was born in 15.", "Year", "35")
  tab.click(role(:link, "Drill"))
  answers = Map<Text, Text>.of_pairs([
    ("In what year was P1 born?", "35"),
    ("To what age did P1 live?", "About 45"),
    ("Was P1 alive when P4 died?", "Yes"),
    ("Who ruled Orn when P1 was born?", "P3"),
  ])
  var reviewed = List<Text>()
  while tab.is_visible("The canon was revised") {
    reviewed.push(heading(tab))
    tab.click(answers[heading(tab)])
    tab.click("Next")
  }

  expect reviewed.has("Who ruled Orn when P1 was born?")
}

test "a new source and a new name reset nothing" {
  tab = open_studied()
  tab.click("P1")
  revise_fact(tab, "P1 was born in 15.", "Source", "Book 9")
  rename(tab, "P1", "Quill")
  expect dossier(tab) == ["Quill was born in 15.", "Quill died in 60."]
  expect tab.texts(css(".dossier .fact small")) == ["Known · Book 9", "Known"]
  tab.click("Close")
  expect tally(tab) == ["Known 4"]
}

test "a contradiction is pointed out before it's saved, and striking it restores the other fact" {
  tab = open_studied()
  tab.click("P3")
  tab.click("Add a fact")
  tab.click("Reign")
  tab.type("Realm", "orn")
  tab.type("From", "29")
  expect tab.texts(css(".note q")) == ["P2 ruled Orn from 10 to 30."]
  tab.click("Save")
  tab.click("Close")
  expect tally(tab) == ["Known 3", "Contradicted 2"]

  tab.click("P3")
  strike_fact(tab, "P3 has ruled Orn since 29.")
  tab.click("Close")
  expect tally(tab) == ["Known 4"]
}

test "removing a character asks first, and withdraws a question that names them" {
  tab = open_studied()
  tab.click("P1")
  revise_fact(tab, "P1 was born in 15.", "Year", "12")
  tab.click(role(:link, "Drill"))
  expect heading(tab) == "In what year was P1 born?"

  tab.click("Chronicle")
  for answer in ["Cancel", "Remove"] {
    tab.click("More for P1")
    tab.click("Remove from the canon")
    expect tab.has_text(role(:dialog), "That strikes 2 facts too")
    tab.click(answer)
  }

  expect tally(tab) == ["Known 2"]
  tab.click(role(:link, "Drill"))
  expect heading(tab) == "The canon has changed under this question"
  tab.click("Next question")
  expect tab.is_visible("Question 1 of 10") and not heading(tab).contains("P1")
}

test "a fact that another tab strikes can't be saved from an open form" {
  tab = open_studied()
  tab.click("P1")
  tab.click("Revise: P1 died in 60.")
  other = open_tab("/")
  other.click("P1")
  strike_fact(other, "P1 died in 60.")
  tab.type("Year", "61")
  tab.click("Save")
  expect tab.is_visible("That fact has been struck from the canon.")
  expect dossier(other) == ["P1 was born in 15."]
}

test "a form that was left open doesn't undo another tab's revision" {
  tab = open_studied()
  tab.click("P1")
  tab.click("Revise: P1 died in 60.")
  other = open_tab("/")
  other.click("P1")
  revise_fact(other, "P1 died in 60.", "Year", "61")
  tab.type("Source", "Book 9")
  tab.click("Save")
  expect dossier(other) == ["P1 was born in 15.", "P1 died in 61."]
  expect tab.has_text(css("dialog .alert"), "has changed since this form was opened")
  expect tab.value("Source") == "Book 9"
}

// Opens the form that has this field, on P2 or their reign, and changes it.
fn begin_change(tab: BrowserTab, field: Str, value: Str) {
  tab.click("P2")
  if field is "Name" | "Pronoun" {
    tab.click("More for P2")
    tab.click("Rename")
  } else {
    tab.click("Revise: P2 ruled Orn from 10 to 30.")
  }

  tab.type(field, value)
}

const changes: List<(Str, Str)> = [
  ("Name", "Quill"), ("Pronoun", "she"), ("Until", "31"), ("Source", "Book 9"),
]

test "whichever two fields are changed in two tabs, the first change to be saved is kept" {
  set_time_limit(120s)
  ((late_field, late_value), (field, value)) = (changes[each(0..4)], changes[each(0..4)])
  tab = open_world([reigned(2, 10, 30), parent(2, 3)], "/")
  begin_change(tab, late_field, late_value)
  other = open_tab("/")
  begin_change(other, field, value)
  other.click("Save")
  tab.click("Save")
  expect other.is_visible("10 characters and 2 facts")
  shown = other.texts(css(".dossier .fact")).join(" ")
  expect shown.contains(if field == "Pronoun" { "mother" } else { value })
}

test "a card gives the dates that there are, and a new fact opens on a birth until there's one" {
  facts = [died(1, 300), born(2, 240), died(2, 290), died(2, 295)]
  tab = open_with(Notebook(canon_of(facts, names: ["Ann", "Bor", "Cai"])), "/")
  (name, dates, kind) =
    each(("Ann", "died 300", "Birth"), ("Bor", "240 – ?", "Death"), ("Cai", "", "Birth"))
  expect tab.texts(css(".person[aria-label={name}] .detail")).join("") == dates
  tab.click(name)
  expect tab.is_visible("The canon says nothing about {name} yet.") == (name == "Cai")
  tab.click("Add a fact")
  expect tab.texts(css("dialog [aria-pressed=true]")) == [kind]
}

test "a reign with no realm is refused, and doesn't add its new ruler" {
  tab = open_tab("/facts")
  add_fact(tab, "Reign", [("Ruler", "Quill"), ("From", "400")])
  expect tab.texts(css("dialog .alert")) == ["Name the realm that was ruled."]
  for control in ["Cancel", "Chronicle"] { tab.click(control) }
  expect tab.is_visible("16 characters and 58 facts")
}
