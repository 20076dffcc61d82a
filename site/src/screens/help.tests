import test_tabs { css, open_tab }

with test_tabs

test "How to play has a diagram and a formula for each measurement that isn't a bare bone" {
  tab = open_tab("/")
  tab.click("How to play")
  expect tab.count(css(".diagrams .figure")) == 5
  expect tab.texts(css(".diagrams figcaption")) == [
    "Height legs + 26",
    "Length back + muzzle + 10",
    "Ear-tip height legs − ears + 22",
    "Nose raised legs + muzzle + 26",
    "Nose lowered legs − muzzle − 12",
  ]
}

test "How to play explains the wait" {
  tab = open_tab("/")
  tab.click("How to play")
  expect tab.has_text(css("dialog"), "each diet. The card also says when it will be grown")
}
