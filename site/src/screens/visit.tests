import test_tabs { css, open_tab }

with test_tabs

test "a dog that passes everything can stay, and the household stops looking" {
  tab = open_tab("/")
  for step in ["Town", "Bolster", "Visit Captain Okafor"] { tab.click(step) }
  expect tab.texts(css(".results .reading")) == ["84 cm passes", "42 cm passes", "0 cm passes"]
  tab.click("Let Bolster stay")
  expect tab.is_visible("Bolster now lives with Captain Okafor.")
  expect tab.texts(css(".household h3")) == ["Mr Longfellow", "Miss Pym"]
  expect tab.texts(css(".tile b")) == ["Marigold", "Duchess", "Spindle", "Pip", "Button"]
}

test "a dog that misses one thing can't stay" {
  tab = open_tab("/")
  for step in ["Town", "Marigold", "Visit Mr Longfellow"] { tab.click(step) }
  expect tab.texts(css(".results .reading")) == ["78 cm passes", "52 cm passes", "78 cm fails"]
  expect tab.is_visible("Marigold is a very good dog, for some other house.")
  expect tab.count(css(".visit .primary")) == 0
}

test "puppies and uncomfortable dogs don't go on visits" {
  tab = open_tab("/")
  tab.click("Bolster")
  tab.type("Bed", "20")
  tab.click("Town")
  expect tab.texts(css(".household button:disabled"))[0] == "Bolster needs a refit first"
  tab.click("Pip")
  expect tab.texts(css(".household button:disabled"))[0] == "Pip is still growing"
}

test "a visit goes by the actual dog, whatever the old figures say" {
  tab = open_tab("/")
  tab.type("Bed", "50")
  for _ in 0..12 { tab.click("Next month") }
  tab.click("Town")
  expect tab.texts(css(".reading"))[3..6] == ["30 cm passes", "4 cm fails", "30 cm fails"]
  tab.click("Visit Mr Longfellow")
  expect tab.texts(css(".results .reading")) == ["102 cm passes", "76 cm passes", "102 cm passes"]
}

test "a dog isn't placed twice from two tabs" {
  (tab, other) = (open_tab("/"), open_tab("/"))
  for step in ["Town", "Bolster", "Visit Captain Okafor"] {
    tab.click(step)
    other.click(step)
  }

  tab.click("Let Bolster stay")
  other.click("Let Bolster stay")
  expect other.is_visible("That dog isn’t in the kennel.")
  expect other.texts(css(".household h3")) == ["Mr Longfellow", "Miss Pym"]
}
