import test_tabs { css, open_tab }

with test_tabs

test "the kennel opens in March with four grown dogs and two puppies" {
  tab = open_tab("/")
  expect tab.texts(css(".date")) == ["March, year 1"]
  expect tab.texts(css(".boarder .name"))
    == ["Marigold", "Bolster", "Duchess", "Spindle", "Pip", "Button"]
  expect tab.texts(css(".boarder small"))
    == ["grown", "grown", "grown", "grown", "growing", "growing"]
}

test "every quick press passes a month, and the kennel is there after a reload" {
  tab = open_tab("/")
  for _ in 0..9 { tab.click("Next month") }
  tab.reload()
  expect tab.texts(css(".date")) == ["December, year 1"]
  expect tab.has_text(css(".bulletin"), "Pip’s legs kept growing.")
}
