import test_tabs { css, open_tab }
import ../rules/helpers { parent }
import ../rules/invent { invent }
import ../rules/notebook { Notebook }
import ../steps { open_with, open_world }

with test_tabs

test "a character who is found is shown with their close family" {
  tab = open_tab("/")
  tab.click("Close family")
  tab.type("Find a character", "edr")
  tab.press("enter")
  expect tab.texts(css(".dossier h2")) == ["Edric"]
  expect tab.texts(css(".person .name")).sorted()
    == ["Aldric", "Edric", "Isaut", "Liora", "Maud", "Nyx", "Perrin", "Tancred", "Ysolde"]
  expect tab.count(css(".line")) == 9
}

test "a close family says whose it is, even when nobody is chosen" {
  tab = open_tab("/?show=family")
  expect tab.texts(css("h2.whose")) == ["Aldric’s close family"]
  tab.click("Maud")
  expect tab.texts(css("h2.whose")) == ["Maud’s close family"]
}

test "a line of ten generations fits in its frame" {
  tab = open_world(List.filled_by(9, i => parent(i + 1, i + 2)), "/")
  (frame, tree) = (tab.bounding_box(css(".window")), tab.bounding_box(css(".tree")))
  expect tree.height <= frame.height
}

test "a loop in the tree is drawn as contradicted" {
  tab = open_world([parent(1, 2), parent(2, 1), parent(3, 3), parent(4, 5)], "/")
  expect tab.count(css(".line.contradicted")) == 3 and tab.count(css(".line")) == 4
}

test "a world of 300 opens on one family, and can be drilled" {
  set_time_limit(120s)
  tab = open_with(Notebook(invent(1, size: 300)), "/")
  expect 4 <= tab.count(css(".person")) <= 10
  tab.click("Start the drill")
  for _ in 0..3 {
    while tab.count(css(".choice")) > 0 { tab.press("0") }
    tab.click("Next")
  }

  expect tab.is_visible("Question 4 of 10")
}
