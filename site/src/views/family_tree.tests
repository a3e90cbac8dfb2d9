import test_tabs { BrowserTab, css, open_tab }
import ../layout/tracing { points_on, touches }
import ../layout/tree { Spot }
import ../rules/family { links_in }
import ../rules/helpers { canon_of, parent }
import ../rules/notebook { Notebook }
import ../steps { open_with, saved }

with test_tabs

fn spot_of(tab: BrowserTab, name: Str) -> Spot? {
  card = css("g:has(> .person[aria-label='{name}'])")
  if tab.count(card) == 0 { return none }
  moved = try tab.attribute(card, "transform")
  (x, y) = moved.replace("translate(", "").replace(")", "").cut(' ')
  Spot { x: try x.to_int(), y: try (try y).to_int() }
}

// Checks that each line that's drawn touches its own two cards and no other, and counts them.
fn count_true_lines(tab: BrowserTab) -> Int {
  canon = saved(tab).canon
  cards = canon.characters.filter_map((id, it) => (id, try spot_of(tab, it.name)))
  var count = 0
  for link in links_in(canon) {
    line = css("[data-link='{canon.name(link.parent)} to {canon.name(link.child)}']")
    if tab.count(line) == 0 { continue }
    points = points_on(tab.attribute(line, "d") else "")
    touched = cards.filter(((_, spot)) => touches(points, spot)).map(((id, _)) => canon.name(id))
    expect touched.sorted() == [canon.name(link.parent), canon.name(link.child)].sorted()
    count += 1
  }

  count
}

test "a child of someone who married in leaves every line on its own cards" {
  tab = open_tab("/")
  tab.click(each("Senna", "Liora"))
  tab.click("Add a child")
  tab.type("Name", "Kay")
  tab.click("Save")
  expect count_true_lines(tab) == 20 and tab.count(css(".line")) == 20
  tab.click("Perrin")
  tab.click("Close family")
  expect count_true_lines(tab) == tab.count(css(".line")) >= 5
}

test "a line that skips a generation goes round the card between" {
  canon = canon_of([parent(1, 2), parent(1, 3), parent(2, 3)], names: ["Ann", "Bor", "Cai"])
  expect count_true_lines(open_with(Notebook(canon), "/")) == 3
}
