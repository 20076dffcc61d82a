import test_tabs { css, open_tab }
import ../rules/kennel { Kennel }
import ../testing/browser_storage { stored_kennel }
import ../testing/steps {
  give_bolster_away_unheard, give_bolster_to_the_captain, mean, pass_months_refitting,
}

with test_tabs

test "who a dog is meant for can be set, changed and cleared, and shows on both their cards" {
  tab = open_tab("/")
  expect tab.texts(css("option")) == ["Nobody", "Captain Okafor", "Mr Longfellow", "Miss Pym"]
  tab.click("Light")
  for dog in ["Pip", "Marigold", "Button"] { mean(tab, dog, "Miss Pym") }
  tab.reload()
  expect tab.value("Meant for") == "cat_owner"
  tab.click("Town")
  expect tab.texts(css("[aria-label='Miss Pym'] .intended b")) == ["Marigold, Pip and Button"]

  mean(tab, "Button", "Nobody")
  mean(tab, "Pip", "Mr Longfellow")
  expect tab.attribute("Light", "aria-pressed") == "true"
  tab.click("Button")
  expect tab.value("Meant for") == "nobody"
  tab.click("Town")
  expect tab.texts(css(".intended b")) == ["Pip", "Marigold"]
}

test "it reserves nothing, and ends in every tab when the dog or the resident is suited" {
  (tab, other) = (open_tab("/"), open_tab("/"))
  mean(tab, "Bolster", "Miss Pym")
  mean(tab, "Button", "Mr Longfellow")
  mean(tab, "Pip", "Captain Okafor")
  give_bolster_to_the_captain(other)
  expect tab.value("Meant for") == "nobody"
  expect tab.texts(css("option")) == ["Nobody", "Mr Longfellow", "Miss Pym"]
  tab.click("Town")
  expect tab.texts(css(".intended b")) == ["Button"]
    and other.texts(css(".intended b")) == ["Button"]

  dogs = stored_kennel(tab).dogs
  expect dogs[1].is_placed() and dogs[1].meant_for is none and dogs[4] == Kennel().dogs[4]
}

test "a tab that hasn't heard that a resident has a dog can't mean another for them" {
  tab = open_tab("/")
  give_bolster_away_unheard(tab)
  tab.type("Meant for", "Captain Okafor")
  expect tab.is_visible("That household isn’t looking for a dog any more.")
  expect tab.value("Meant for") == "nobody" and stored_kennel(tab).dogs[4].meant_for is none
}

test "the advice names a dog and its household, and prefers one that it's meant for" {
  tab = open_tab("/")
  tab.click("Next month")
  expect tab.texts(css(".bulletin strong")) == ["Bolster would suit Captain Okafor."]
  mean(tab, "Button", "Miss Pym")
  pass_months_refitting(tab, 11)
  expect tab.texts(css(".bulletin strong")) == ["Button would suit Miss Pym."]
}
