// Reads back the names on cards and timeline rows, and measures where they're drawn.
import test_tabs { BoundingBox, BrowserTab, becomes_true, css, role }
import ../rules/canon { Canon, Character }
import ../rules/helpers { born, canon_of, parent, problem_in, reigned }
import ../rules/notebook { Notebook }
import ../rules/questions { Kind }
import ../rules/sample { sample_canon }
import ../steps { open_with }

with test_tabs

const aegons: List<Text> = ["Aegon Targaryen I", "Aegon Targaryen II", "Aegon Targaryen III"]

fn is_inside(inner: BoundingBox, outer: BoundingBox) -> Bool {
  inner.x >= outer.x - 0.5
    and inner.y >= outer.y - 0.5
    and inner.x + inner.width <= outer.x + outer.width + 0.5
    and inner.y + inner.height <= outer.y + outer.height + 0.5
}

fn expect_on_cards(tab: BrowserTab, names: [Text]) {
  written = tab.texts(css(".tree .name"))
  expect names.filter(name => not written.has(name)) == []
  cards = tab.bounding_boxes(css(".tree rect"))
  for i, box in tab.bounding_boxes(css(".tree .name")) { expect is_inside(box, cards[i]) }
}

fn expect_in_rows(tab: BrowserTab, names: [Text]) {
  written = tab.texts(css(".lane .title"))
  for name in names {
    expect written.has(name) and not tab.overflows_horizontally(css(".lane .title", text: name))
  }

  (rows, titles) = (tab.bounding_boxes(css(".lane")), tab.bounding_boxes(css(".lane .title")))
  for i, title in titles { expect is_inside(title, rows[i]) }
  for box in tab.bounding_boxes(css(".title > *")) { expect titles.any(it => is_inside(box, it)) }
}

// Looks at the tree, and then at the timeline before and after zooming.
fn expect_whole(canon: Canon, names: [Text], width: Int) {
  tab = open_with(Notebook(canon), "/")
  tab.resize(width, 800)
  expect_on_cards(tab, names)
  tab.click("Timeline")
  expect_in_rows(tab, names)
  for _ in 0..3 { tab.click("Zoom in") }
  expect_in_rows(tab, names)
  expect not tab.overflows_horizontally(css("html"))
}

fn herons_with(renamings: [(Text, Text)]) -> Canon {
  var canon = sample_canon()
  for (before, name) in renamings {
    canon.change_character(canon.find_character(before) else panic("a Heron"), Character { name })
  }

  canon
}

test "bynames and numbers are whole on their cards and in their rows" {
  set_time_limit(120s)
  renamings: List<(Text, Text)> = [
    ("Aldric", "Aldric the Bold"),
    ("Ysolde", "Ysolde of Highfell"),
    ("Tancred", "Tancred the Younger"),
    ("Edric", aegons[0]),
    ("Perrin", aegons[1]),
    ("Hale", aegons[2]),
  ]
  expect_whole(herons_with(renamings), renamings.map(it => it.1), each(1280, 390))
}

// Having missed it before puts this question first.
fn open_verdict(canon: Canon, kind: Kind, positions: [Int]) -> BrowserTab {
  var notebook = Notebook(canon)
  notebook.record(problem_in(canon, kind, positions), false, Clock.now())
  tab = open_with(notebook, "/drill")
  while tab.count(css(".choice")) > 0 { tab.press("0") }
  tab.resize(each(1280, 390), 800)
  tab
}

const targaryens =
  canon_of([parent(1, 2), parent(2, 3), reigned(1, 215, 250), born(2, 220)], names: aegons)

test "a verdict's tree has its names whole" {
  expect_on_cards(open_verdict(targaryens, :kinship(0), [0, 1]), aegons)
}

test "a verdict's timeline has its names whole" {
  expect_in_rows(open_verdict(targaryens, :ruler, [3, 2]), [aegons[1]])
}

test "a name of over 24 characters keeps its end on its card, and is whole in a tooltip" {
  name = "Nyx Stormborn of the House of Heron IV"
  tab = open_with(Notebook(herons_with([("Nyx", name)])), "/")
  card = ".person[aria-label='{name}']"
  expect tab.texts(css("{card} .name")) == ["Nyx Stormbo… of Heron IV"]
  tab.hover(css(card))
  expect becomes_true(2s, () => tab.texts(role(:tooltip)) == [name])
  tab.click("Timeline")
  expect_in_rows(tab, [name])
}
