import test_tabs { BrowserTab, css, open_tab, wait }
import ./puppy_forecast { five_months_in, pair_for_six_months }
import ./resident_choice { raise }

with test_tabs

test "a puppy is drawn stretching to its actual size, measured or not" {
  (tab, torso) = (open_tab("/"), css(".boarder[aria-label=Pip] .torso"))
  expect tab.attribute(torso, "transform") == "matrix(1 0 0 1 0 -4)"
  for _ in 0..3 { tab.click("Next month") }
  expect tab.attribute(torso, "transform") != "matrix(1 0 0 1 0 -22)"
  wait(1s)
  expect tab.attribute(torso, "transform") == "matrix(1 0 0 1 0 -22)"

  // A back of 28 cm is straight for all but its two rounded ends.
  expect (tab.attribute(torso, "d") else "").starts_with("M -7 -14 H -21 ")
}

// What's under each dog's name, which has to be the same in the yard and in Town.
fn labels(tab: BrowserTab) -> List<Text> {
  tab.click("Town")
  in_town = tab.texts(css(".tile small"))
  tab.click("Kennel")
  expect tab.texts(css(".boarder small")) == in_town
  in_town
}

fn disabled_visits(tab: BrowserTab) -> List<Text> {
  tab.click("Town")
  texts = tab.texts(css(".household button:disabled"))
  expect texts.size == 0 or texts.size == tab.count(css(".household"))
  tab.click("Kennel")
  Set.of(texts).keys()
}

test "a puppy's label and its visit buttons count down until it can visit" {
  tab = five_months_in()
  expect labels(tab) == ["grown", "grown", "grown", "grown", "7 months to go", "7 months to go"]
  expect disabled_visits(tab) == ["Pip can visit in 7 months"]
  raise(tab, 6)
  expect labels(tab)[4] == "1 month to go" and disabled_visits(tab) == ["Pip can visit in 1 month"]
  raise(tab, 1)
  expect labels(tab)[4] == "grown" and disabled_visits(tab) == []
  for step in ["Town", "Visit Mr Longfellow", "Skip"] { tab.click(step) }
  expect tab.is_visible("Let Pip stay")
}

test "each puppy has its own wait, and a grown one has none even if it isn't measured" {
  tab = five_months_in()
  pair_for_six_months(tab)
  expect labels(tab)[4..]
    == ["7 months to go", "7 months to go", "6 months to go", "6 months to go"]
  raise(tab, 5)
  tab.click("Next month")
  expect labels(tab)[4..] == ["1 month to go", "1 month to go", "grown", "grown"]
}

test "an uncomfortable puppy's label asks for a refit in place of the wait" {
  tab = five_months_in()
  tab.type("Bed", "20")
  expect labels(tab)[4..] == ["needs a refit", "7 months to go"]
  expect disabled_visits(tab) == ["Pip can visit in 7 months"]
}

test "looking at the waits leaves the save as it was" {
  tab = five_months_in()
  save = tab.stored(:unsent, "kennel") else panic("five months have been saved")
  tab.reload()
  for step in ["Button", "Town", "Pip", "Kennel"] { tab.click(step) }
  expect tab.is_visible("7 months to go") and tab.stored(:unsent, "kennel") == save
}

test "a wait can end while Town is showing it" {
  tab = five_months_in()
  raise(tab, 6)
  for step in ["Town", "Next month"] { tab.click(step) }
  expect tab.texts(css(".tile small"))[4..] == ["grown", "grown"]
  expect tab.is_enabled("Visit Mr Longfellow")
}
