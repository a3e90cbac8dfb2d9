import test_tabs { css, open_tab, role }
import ../rules/helpers { born, died, parent, reigned }
import ../steps { open_world }

with test_tabs

test "each fact has a row, with its kind, year and status" {
  tab = open_world(
    [born(1, 1200), parent(1, 2), reigned(4, -5, 9), died(3, 7), died(3, 8)],
    "/facts",
  )
  cells = tab.texts(css("tbody td")).chunks(6).list().map(row => row[..5].join("|"))
  expect cells == [
    "P1 was born in 1200.|Birth|1200||Not yet asked",
    "P1 is P2’s parent.|Parent|||Not yet asked",
    "P4 ruled Orn from -5 to 9.|Reign|-5||Not yet asked",
    "P3 died in 7.|Death|7||Contradicted",
    "P3 died in 8.|Death|8||Contradicted",
  ]
}

test "the sample's contradiction is shown with its sources, and is settled by striking one side" {
  tab = open_tab("/")
  tab.click("Settle 1 contradiction")
  expect tab.texts(css(".case h3")) == ["Born in two different years"]
  expect tab.texts(css(".case small"))
    == ["Contradicted · Book 1", "Contradicted · The Ferryman’s Tale"]
  tab.click(css(".case [aria-label='Strike: Wren was born in 254.']"))
  tab.click("Strike it")
  expect tab.count(css(".case")) == 0
  tab.click("Chronicle")
  expect tab.texts(css(".person[aria-label=Wren] .detail")) == ["born 251"]
}

test "a world's first fact brings its characters, and gives the drill a question" {
  tab = open_world([], "/facts")
  expect tab.has_text(css(".empty"), "There are no facts yet")
  tab.click("Add a fact")
  tab.click("Parent")
  tab.type("Child", "Quill")
  tab.type("Their parent", "Jory")
  tab.press("enter")
  expect tab.texts(css("tbody .sentence")) == ["Jory is Quill’s parent."]
  tab.click(role(:link, "Drill"))
  expect tab.count(css(".choice")) == 4
}
