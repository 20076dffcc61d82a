import test_tabs { css, open_tab }

with test_tabs

test "each household's list is compared with the chosen dog" {
  tab = open_tab("/")
  tab.click("Town")
  tab.click("Marigold")
  expect tab.texts(css(".household h3")) == ["Captain Okafor", "Mr Longfellow", "Miss Pym"]
  expect tab.texts(css(".demand"))[..3]
    == ["Back at least 76 cm", "Height at most 48 cm", "Nose lowered at most 8 cm"]
  expect tab.texts(css(".reading")).chunks(3).map(card => card.join(", ")) == [
    "44 cm fails, 78 cm fails, 22 cm fails",
    "78 cm passes, 52 cm passes, 78 cm fails",
    "52 cm passes, 78 cm fails, 61 cm fails",
  ]
}

test "old figures are marked as old, and can be taken again in town" {
  tab = open_tab("/")
  tab.click("Town")
  tab.click("Next month")
  expect tab.has_text(css(".stale"), "Measured 1 month ago. Pip may have grown")
  expect tab.texts(css(".reading"))[1] == "30 cm passes"
  tab.click("Measure")
  expect tab.count(css(".stale")) == 0 and tab.texts(css(".reading"))[1] == "36 cm passes"
}
