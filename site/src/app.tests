import test_tabs { css, open_tab }

with test_tabs

test "a first visit shows the sample's family tree" {
  tab = open_tab("/")
  expect tab.is_visible("16 characters and 58 facts")
  expect tab.count(css(".person")) == 16 and tab.count(css(".person.ruler")) == 9
  expect tab.texts(css(".person[aria-label=Maud] .detail")) == ["240 – 303"]
  expect tab.texts(css(".person[aria-label=Hale] .detail")) == ["born 305"]
  expect tab.texts(css(".person[aria-label=Wren] .detail")) == ["born ?"]
  expect tab.count(css(".line")) == 19 and tab.count(css("[data-link='Isaut to Tamsin']")) == 1
}
