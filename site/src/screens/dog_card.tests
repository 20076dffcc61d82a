import test_tabs { css, open_tab }
import ../testing/steps { pass_months }

with test_tabs

test "the figures stay as they were until the puppy is measured" {
  tab = open_tab("/")
  pass_months(tab, 3)
  expect tab.texts(css(".about")) == ["3 months old · Marigold × Duchess"]
  expect tab.texts(css(".taped")) == ["4 cm", "20 cm", "5 cm", "3 cm"]
  expect tab.is_visible("Measured 3 months ago")
  tab.click("Measure")
  expect tab.texts(css(".taped")) == ["22 cm", "28 cm", "5 cm", "12 cm"]
  expect tab.is_visible("Up to date")

  tab.click("Button")
  expect tab.is_visible("Measured 3 months ago")
  tab.click("Measure everyone")
  expect tab.is_visible("Up to date")
}

test "measuring shows which parent's gene a puppy has" {
  tab = open_tab("/")
  pass_months(tab, 5)
  expect tab.attribute(css(".bar-legs"), "aria-label") == "Legs: from 0 until 5 or 12 months"
  expect tab.count(css(".bar-legs .month-growing")) == 5
  expect tab.count(css(".bar-legs .month-maybe")) == 7
  expect tab.texts(css(".initials .now")) == ["A"]
  tab.click("Measure")
  expect tab.count(css(".bar-legs .month-growing")) == 12
}
