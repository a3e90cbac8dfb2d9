// Reads back the names on cards and timeline rows, and measures where they're drawn.
import random { Rng }
import test_tabs { BoundingBox, BrowserTab, becomes_true, css, role }
import ../rules/canon { Canon, Character }
import ../rules/facts { Year }
import ../rules/helpers { born, canon_of, parent, problem_in, reigned, study }
import ../rules/notebook { Notebook }
import ../rules/questions { Kind }
import ../rules/sample { sample_canon }
import ../steps { miss_all, open_with }

with test_tabs

const aegons: List<Text> = ["Aegon Targaryen I", "Aegon Targaryen II", "Aegon Targaryen III"]

fn is_inside(inner: BoundingBox, outer: BoundingBox) -> Bool {
  inner.x >= outer.x - 0.5
    and inner.y >= outer.y - 0.5
    and inner.x + inner.width <= outer.x + outer.width + 0.5
    and inner.y + inner.height <= outer.y + outer.height + 0.5
}

fn expect_on_cards(tab: BrowserTab, names: [Text]) {
  written = tab.texts(css(".tree .name"))
  expect names.filter(name => not written.has(name)) == []
  cards = tab.bounding_boxes(css(".tree rect"))
  for i, box in tab.bounding_boxes(css(".tree .name")) { expect is_inside(box, cards[i]) }
}

fn expect_in_rows(tab: BrowserTab, names: [Text]) {
  written = tab.texts(css(".lane .title"))
  for name in names {
    expect written.has(name) and not tab.overflows_horizontally(css(".lane .title", text: name))
  }

  (rows, titles) = (tab.bounding_boxes(css(".lane")), tab.bounding_boxes(css(".lane .title")))
  for i, title in titles { expect is_inside(title, rows[i]) }
  for box in tab.bounding_boxes(css(".title > *")) { expect titles.any(it => is_inside(box, it)) }
}

// Looks at the tree, and then at the timeline before and after zooming.
fn expect_whole(canon: Canon, names: [Text], width: Int) -> BrowserTab {
  tab = open_with(Notebook(canon), "/")
  tab.resize(width, 800)
  expect_on_cards(tab, names)
  tab.click("Timeline")
  expect_in_rows(tab, names)
  for _ in 0..3 { tab.click("Zoom in") }
  expect_in_rows(tab, names)
  expect not tab.overflows_horizontally(css("html"))
  tab
}

fn herons_with(renamings: [(Text, Text)]) -> Canon {
  var canon = sample_canon()
  for (before, name) in renamings {
    canon.change_character(canon.find_character(before) else panic("a Heron"), Character { name })
  }

  canon
}

test "bynames and numbers are whole on their cards and in their rows" {
  set_time_limit(120s)
  renamings: List<(Text, Text)> = [
    ("Aldric", "Aldric the Bold"),
    ("Ysolde", "Ysolde of Highfell"),
    ("Tancred", "Tancred the Younger"),
    ("Edric", aegons[0]),
    ("Perrin", aegons[1]),
    ("Hale", aegons[2]),
  ]
  _ = expect_whole(herons_with(renamings), renamings.map(it => it.1), each(1280, 390))
}

// Narrow, wide and mixed letters, with few spaces or many. Some are several code points each.
const alphabets: List<Text> = [
  "a,e,r,n,d,o,l,T,g,y, ",
  "W,M,m,w",
  "W,M, ",
  "i,l,I,-",
  "A,E,G,O,N,R, ",
  "Ж,ш,а,ю,Д, ",
  "龍,王,之",
  "e\u{301},O\u{308},Æ,ß",
  "👑,🐉,👩‍👧",
  "@,%,&,0,8,_",
]

fn drawn_name(alphabet: Str, length: Int, edit rng: Rng) -> Text {
  letters = alphabet.split(',').list()
  var name = ""
  for i in 0..length {
    letter = letters[rng.below(letters.size)]
    is_stray = letter == " " and (i == 0 or i == length - 1 or name.ends_with(" "))
    name.add(if is_stray { letters[0] } else { letter })
  }

  name
}

test "any name of up to 24 characters is whole on its card and in its row" {
  set_time_limit(120s)
  (length, width) = each((24, 1280), (24, 390), (17, 390), (12, 1280), (9, 390), (6, 390))
  var rng = random.new(length + width)
  names = alphabets.map(alphabet => drawn_name(alphabet, length, edit rng))
  realm = drawn_name(alphabets[0], length, edit rng)
  dates = List.filled_by(10, i => born(i + 1, Year(10 * i))) + [reigned(1, 20, 70, realm: realm)]
  tab = expect_whole(canon_of(dates, names: names), names, width)
  expect_in_rows(tab, [realm])
}

// Having missed it before puts this question first.
fn open_verdict(canon: Canon, kind: Kind, positions: [Int]) -> BrowserTab {
  var notebook = Notebook(canon)
  study(edit notebook, problem_in(canon, kind, positions), false, Clock.now())
  tab = open_with(notebook, "/drill")
  miss_all(tab)
  tab.resize(each(1280, 390), 800)
  tab
}

const targaryens =
  canon_of([parent(1, 2), parent(2, 3), reigned(1, 215, 250), born(2, 220)], names: aegons)

test "a verdict's tree has its names whole" {
  expect_on_cards(open_verdict(targaryens, :kinship(0), [0, 1]), aegons)
}

test "a verdict's timeline has its names whole" {
  expect_in_rows(open_verdict(targaryens, :ruler, [3, 2]), [aegons[1]])
}

test "a name of over 24 characters keeps its end on its card, and is whole in a tooltip" {
  name = "Nyx Stormborn of the House of Heron IV"
  tab = open_with(Notebook(herons_with([("Nyx", name)])), "/")
  card = ".person[aria-label='{name}']"
  expect tab.texts(css("{card} .name")) == ["Nyx Stormbo… of Heron IV"]

  // Scrolling to the card would dismiss its tooltip.
  tab.resize(1280, 1000)
  tab.hover(css(card))
  expect becomes_true(2s, () => tab.texts(role(:tooltip)) == [name])
  tab.click("Timeline")
  expect_in_rows(tab, [name])
}

test "a card gives that tooltip to the keyboard too" {
  name = "Nyx Stormborn of the House of Heron IV"
  tab = open_with(Notebook(canon_of([], names: [name])), "/")
  tab.resize(1280, 1000)
  tab.focus("P2")
  tab.press("shift+tab")
  expect tab.is_focused(css(".person[aria-label='{name}']"))
  expect becomes_true(2s, () => tab.texts(role(:tooltip)) == [name])
}

test "a verdict's card has that tooltip too" {
  name = "Nyx Stormborn of the House of Heron IV"
  tab = open_verdict(canon_of([parent(1, 2)], names: [name]), :kinship(1), [0])
  tab.resize(1280, 1000)
  tab.hover(css(".tree .name", text: "Nyx Stormbo… of Heron IV"))
  expect becomes_true(2s, () => tab.texts(role(:tooltip)) == [name])
}
