import test_tabs { css, open_tab, role }
import ./steps { add_character, focus_on, heading, revise_fact, tag_of }

with test_tabs

test "a first visit shows the sample's family tree" {
  tab = open_tab("/")
  expect tab.is_visible("16 characters and 58 facts")
  expect tab.count(css(".person")) == 16 and tab.count(css(".person.ruler")) == 9
  expect tab.texts(css(".person[aria-label=Maud] .detail")) == ["240 – 303"]
  expect tab.texts(css(".person[aria-label=Hale] .detail")) == ["born 305"]
  expect tab.texts(css(".person[aria-label=Wren] .detail")) == ["born ?"]
  expect tab.count(css(".line")) == 19 and tab.count(css("[data-link='Isaut to Tamsin']")) == 1
}

test "the README's example runs as shown" {
  tab = open_tab("/")
  for control in ["World", "Start a blank world", "Replace it"] { tab.click(control) }
  add_character(tab, [("Name", "Ann"), ("Born in", "240"), ("Died in", "300")])
  tab.click(role(:link, "Drill"))
  for (question, reply) in [
    ("To what age did Ann live?", "I don’t know"),
    ("In what year was Ann born?", "I don’t know"),
    ("In what year did Ann die?", "300"),
  ] {
    expect heading(tab) == question
    tab.click(reply)
  }

  expect tab.texts(css(".answer")) == ["About 60"]
  expect tab.texts(css(".slipped .sentence")) == ["Ann was born in 240."]
  tab.click("Next")
  expect heading(tab) == "0 of 1 right"

  tab.click("Facts")
  revise_fact(tab, "Ann was born in 240.", "Year", "231")
  tab.click(role(:link, "Drill"))
  expect heading(tab) == "In what year was Ann born?" and tag_of(tab) == "The canon was revised"
  expect tab.texts(css(".choice")).has("240")
  tab.click("231")
  expect tab.is_visible("Before the revision, the answer was “240”.")
  tab.click("Next")
  expect heading(tab) == "To what age did Ann live?" and tab.texts(css(".choice")).has("About 60")
  tab.click("About 69")
  expect tab.is_visible("That’s right.")
}

test "the timeline draws each life and reign at its dates" {
  tab = open_tab("/")
  tab.click("Timeline")
  expect tab.texts(css(".throne .title")) == ["Saltmere", "Highfell"]
  expect tab.texts(css(".reign"))
    == ["Aldric", "Maud", "Edric", "Isaut", "Perrin", "Nyx", "Senna", "Bram", "Hale"]
  expect tab.texts(css(".life[data-name=Maud] small")) == ["240", "303"]
  expect tab.count(css(".life")) == 15 and tab.count(css(".life[data-name=Wren]")) == 0

  // The axis runs from 196 to 368, so 240 is 44 of its 172 years along, and 303 is 65 from the end.
  maud = css(".life[data-name=Maud] .years")
  expect tab.attribute(maud, "style") == "left: 25.58%; right: 37.8%;"
  expect tab.attribute(css(".reign", text: "Nyx"), "style") == "left: 90.69%; right: 0%;"
}

test "every screen fits a phone" {
  tab = open_tab(each("/", "/?show=timeline", "/drill", "/facts", "/nowhere"))
  tab.resize(360, 740)
  expect not tab.overflows_horizontally(css("html"))
}

test "every screen fits a phone under a focus" {
  tab = open_tab("/")
  for name in ["The Roll of Crowns", "The Ferryman", "Corvin"] { focus_on(tab, name) }
  tab.resize(360, 740)
  for address in ["/?show=timeline", "/drill", "/facts"] {
    tab.visit(address)
    expect not tab.overflows_horizontally(css("html"))
  }
}

test "no run of clicks and keys breaks the page" {
  set_time_limit(120s)
  open_tab(each("/", "/drill", "/facts")).run_random_steps(80)
}
