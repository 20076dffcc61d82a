// README.md's first game, step by step. If one of these has to change, so does the other.
import test_tabs { css, open_tab }
import ./testing/steps { give_bolster_to_the_captain, pass_months_refitting, place }

with test_tabs

test "a newcomer can follow the first game to a placed dog and a litter" {
  set_time_limit(2m)
  tab = open_tab("/")
  tab.click("Next month")
  expect tab.texts(css(".bulletin strong")) == ["Bolster would suit Captain Okafor."]
  for step in ["Town", "Bolster"] { tab.click(step) }
  expect tab.count(css("[aria-label='Captain Okafor'] .reading.good")) == 3
  give_bolster_to_the_captain(tab)
  expect tab.texts(css(".score")) == ["1 of 12 homes"]

  tab.click("Pairing")
  tab.type("Breed for", "Mr Longfellow")
  tab.click(css(".suggestions b", text: "Marigold × Duchess"))
  expect tab.is_visible("On regular meals, each puppy’s chance of passing it all is 25%.")
  for (gene, pick) in [("Legs start", "0 Duchess"), ("Legs stop", "12 Marigold")] {
    tab.click(css("button[aria-label^='{gene}']", text: pick))
  }

  expect tab.is_visible("On regular meals, each puppy’s chance of passing it all is 100%.")
  tab.click("Pair them")
  expect tab.texts(css(".boarder .name"))[5..] == ["Trestle", "Mop"]

  pass_months_refitting(tab, 12)
  place(tab, each("Trestle", "Mop"), "Mr Longfellow")
  expect tab.texts(css(".score")) == ["2 of 12 homes"]
}
