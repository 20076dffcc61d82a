import json
import test_tabs { css, open_tab }
import ../rules/breeder { finished_game }

with test_tabs

test "a home lights up when it has its dog, who can be called on but not placed again" {
  tab = open_tab("/")
  tab.click("Town")
  expect tab.count(css(".lit")) == 0 and tab.count(css(".unmet")) == 9
  for step in ["Bolster", "Visit Captain Okafor with Bolster", "Skip", "Let Bolster stay"] {
    tab.click(step)
  }

  expect tab.texts(css(".lit")) == ["Bolster"] and tab.texts(css(".score")) == ["1 of 12 homes"]
  tab.click("Call on Bolster and Captain Okafor")
  tab.click("Skip")
  expect tab.is_visible("Bolster, at home with Captain Okafor")
  expect not tab.is_visible("Let Bolster stay")
}

test "a newcomer takes a dog, but isn't one of the twelve" {
  tab = open_tab("/")
  for step in ["Next month", "Town", "Marigold", "Visit Mrs Tibbs with Marigold", "Skip"] {
    tab.click(step)
  }

  tab.click("Let Marigold stay")
  expect tab.count(css(".tile")) == 5 and tab.texts(css(".score")) == ["0 of 12 homes"]
}

test "the town celebrates when all twelve have their dogs" {
  (tab, kennel) = (open_tab("/"), finished_game())
  tab.store(:unsent, "kennel", json.encode(kennel))
  expect tab.has_text(css(".bulletin"), "All twelve homes have their dogs")
  tab.click("Town")
  expect tab.count(css(".lit")) == 12 and tab.count(css(".finale .figure")) == 12
  expect tab.has_text(css(".finale"), "a family of {kennel.dogs.size} dogs")
}
