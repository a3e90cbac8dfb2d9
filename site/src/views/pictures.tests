import test_tabs { BrowserTab, css, open_tab, role }
import ../rules/canon { Canon, Character }
import ../rules/helpers { canon_of, parent, reigned }
import ../rules/invent { invent }
import ../rules/notebook { Notebook }
import ../steps { focus_on, miss_all, open_with, open_world }

with test_tabs

test "a character who is found is shown with their close family" {
  tab = open_tab("/")
  tab.click("Close family")
  tab.type("Find a character", "edr")
  tab.press("enter")
  expect tab.texts(css(".dossier h2")) == ["Edric"]
  expect tab.texts(css(".person .name")).sorted()
    == ["Aldric", "Edric", "Isaut", "Liora", "Maud", "Nyx", "Perrin", "Tancred", "Ysolde"]
  expect tab.count(css(".line")) == 9
}

test "a close family says whose it is, even when nobody is chosen" {
  tab = open_tab("/?show=family")
  expect tab.texts(css("h2.whose")) == ["Aldric’s close family"]
  tab.click("Maud")
  expect tab.texts(css("h2.whose")) == ["Maud’s close family"]
}

test "a line of ten generations fits in its frame" {
  tab = open_world(List.filled_by(9, i => parent(i + 1, i + 2)), "/")
  (frame, tree) = (tab.bounding_box(css(".window")), tab.bounding_box(css(".tree")))
  expect tree.height <= frame.height
}

test "the timeline zooms in on its middle until the shortest reigns can be read" {
  set_time_limit(120s)
  names: List<Text> = ["Ann", "Bartholomew the Brief", "Cassandra", "Dun"]
  reigns = [reigned(1, 0, 200), reigned(2, 200, 200), reigned(3, 200, 201), reigned(4, 201, 401)]
  tab = open_with(Notebook(canon_of(reigns, names: names)), "/?show=timeline")
  tab.resize(each(1280, 360), 800)
  labels = names[1..3].map(name => css(".reign span", text: name))
  expect labels.all(label => tab.overflows_horizontally(label))
  while not tab.is_disabled("Zoom in") { tab.click("Zoom in") }
  expect not labels.any(label => tab.overflows_horizontally(label))
  expect labels.all(label => tab.bounding_box(label).overlaps(tab.bounding_box(css("#years"))))
  expect not tab.overflows_horizontally(css("html"))
  tab.click("Show all")
  expect not tab.overflows_horizontally(css("#years"))
}

test "the timeline can be narrowed to the focus, until that's cleared" {
  tab = open_tab("/?show=timeline")
  focus_on(tab, "Highfell")
  expect tab.count(css(".life")) == 15
  tab.click("Only the focus")
  expect tab.texts(css(".reign")) == ["Senna", "Bram", "Hale"]
  expect tab.texts(css(".life small")) == ["247", "312", "273", "340", "305"]
  tab.click("Clear the focus")
  expect tab.count(css(".life")) == 15
}

test "a loop in the tree is drawn as contradicted" {
  tab = open_world([parent(1, 2), parent(2, 1), parent(3, 3), parent(4, 5)], "/")
  expect tab.count(css(".line.contradicted")) == 3 and tab.count(css(".line")) == 4
}

// The characters are C1, C2 and so on, and have no facts.
fn open_cast_of(size: Int) -> BrowserTab {
  var canon = Canon("Test")
  for number in 1..=size { _ = canon.add_character(Character { name: "C{number}" }) }
  open_with(Notebook(canon), "/")
}

test "a world of up to 40 opens on its whole tree, and a larger one on a close family" {
  (size, picture) = each((40, "Family tree"), (41, "Close family"))
  expect open_cast_of(size).texts(css("[role=tab][aria-selected=true]")) == [picture]
}

test "the focus suggests 40 lines of a larger world, and typing finds the rest" {
  tab = open_cast_of(41)
  tab.type("Focus", "C")
  expect tab.texts(role(:option)) == List.filled_by(40, i => "C{i + 1}’s line · empty")
  tab.type("Focus", "C41")
  expect tab.texts(role(:option)) == ["C41’s line · empty"]
}

test "a world of 300 opens on one family, and can be drilled" {
  set_time_limit(120s)
  tab = open_with(Notebook(invent(1, size: 300)), "/")
  expect 4 <= tab.count(css(".person")) <= 10
  tab.click("Start the drill")
  for _ in 0..3 {
    miss_all(tab)
    tab.click("Next")
  }

  expect tab.is_visible("Question 4 of 10")
}

test "wherever a zoomed timeline is scrolled to, no year is above the names" {
  set_time_limit(120s)
  tab = open_tab("/?show=timeline")
  tab.resize(each(1280, 360), 800)
  for _ in 0..3 { tab.click("Zoom in") }
  (frame, name) = (tab.bounding_box(css("#years")), tab.bounding_boxes(css("#years .title"))[0])
  for distance in [0, -400] + List.filled(16, 11) + [9000, -9000] {
    tab.scroll_by(css("#years"), F64(distance), 0)
    years = tab.bounding_boxes(css(".axis span")).filter(year => year.overlaps(frame))
    edge = name.x + name.width
    expect years.all(year => year.x >= edge)

    // No year that has room is missing.
    expect years[0].x - edge <= years[1].x - years[0].x + 1.0
  }
}
