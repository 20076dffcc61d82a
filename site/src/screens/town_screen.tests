import json
import test_tabs { BrowserTab, css, open_tab }
import ../rules/kennel { Kennel }
import ../rules/pairing { Picks }
import ../testing/browser_storage { store_kennel, store_save, stored_kennel }
import ../testing/kennels { grown_kennel }
import ../testing/steps { five_months_in, mean, pass_months }

with test_tabs

test "each household's list is compared with the chosen dog" {
  tab = open_tab("/")
  tab.click("Town")
  tab.click("Marigold")
  expect tab.texts(css(".household h3")) == ["Captain Okafor", "Mr Longfellow", "Miss Pym"]
  expect tab.texts(css(".demand"))[..3]
    == ["Back at least 76 cm", "Height at most 48 cm", "Nose lowered at most 8 cm"]
  expect tab.texts(css(".reading")).chunks(3).map(card => card.join(", ")) == [
    "44 cm fails, 78 cm fails, 22 cm fails",
    "78 cm passes, 52 cm passes, 78 cm fails",
    "52 cm passes, 78 cm fails, 61 cm fails",
  ]
}

test "old figures are marked as old, and can be taken again in town" {
  tab = open_tab("/")
  tab.click("Town")
  tab.click("Next month")
  expect tab.has_text(css(".stale"), "Measured 1 month ago. Pip may have grown")
  expect tab.texts(css(".reading"))[1] == "59–103 cm will fail"
  tab.click("Measure")
  expect tab.count(css(".stale")) == 0 and tab.texts(css(".reading"))[1] == "60–102 cm will fail"
}

test "a month in, Town has a newcomer, and says that measuring could narrow Pip's forecast" {
  tab = open_tab("/")
  for step in ["Next month", "Town"] { tab.click(step) }
  expect tab.texts(css("[aria-label='Mrs Tibbs'] header small")) == ["1 Crooked Lane · newcomer"]
  expect tab.texts(css(".stale span"))
    == ["Measured 1 month ago. Pip may have grown since, so measuring could narrow the forecast."]
}

test "a grown dog is shown as it was last measured, until it's measured again" {
  tab = open_tab("/")
  tab.type("Bed", "50")
  pass_months(tab, 12)
  tab.click("Town")
  expect tab.has_text(css(".stale"), "Pip may have grown out of the figures below.")
  expect tab.texts(css(".reading"))[1] == "30 cm passes" and tab.count(css(".terms")) == 0
  tab.click("Measure")
  expect tab.texts(css(".reading"))[1] == "102 cm fails"
}

test "a growing puppy is judged by its forecast" {
  tab = open_tab("/")
  tab.click("Town")
  expect tab.texts(css(".reading"))[3..6]
    == ["60–102 cm will pass", "34–76 cm might pass", "60–102 cm might pass"]
  for step in ["Kennel", "Light"] { tab.click(step) }
  tab.type("Bed", "180")
  tab.click("Town")
  expect tab.texts(css(".reading"))[5] == "55–90 cm will fail"
  expect tab.has_text(css(".terms"), "if kept comfortable on light meals. Pip is uncomfortable")
}

test "a Pip whose legs are really due to stop at 5 months shows all the same figures" {
  (tab, other) = (open_tab("/"), open_tab("/", browser: "elsewhere"))
  save = json.encode(Kennel()).replace(`{"start":0,"stop":12}`, `{"start":0,"stop":5}`)
  store_save(other, save)
  mean(tab, "Pip", "Mr Longfellow")
  mean(other, "Pip", "Mr Longfellow")
  expect stored_kennel(tab).dogs[4].genes.legs.stop == 12
    and stored_kennel(other).dogs[4].genes.legs.stop == 5
  for step in ["Town", "Kennel", "Light", "Town"] {
    tab.click(step)
    other.click(step)
    expect tab.screen() == other.screen()
  }
}

// The dog whose tile is marked, if all of that tile is in the row's view.
fn chosen_in_view(tab: BrowserTab) -> Text? {
  chosen = css(".tile[aria-pressed=true]")
  (row, tile) = (tab.bounding_box(css(".strip")), tab.bounding_box(chosen))
  is_whole = row.x <= tile.x and tile.x + tile.width <= row.x + row.width
  if is_whole { tab.name_of(chosen) } else { none }
}

test "on a phone, Town opens with the chosen dog in view, and names it on the visit buttons" {
  set_time_limit(2m)
  tab = open_tab("/")
  tab.resize(each(320, 390), 800)
  store_kennel(tab, grown_kennel())
  for step in ["Button", "Town"] { tab.click(step) }
  expect chosen_in_view(tab) == "Button" and tab.is_enabled("Visit Miss Pym with Button")
  tab.click("Marigold")
  expect chosen_in_view(tab) == "Marigold" and tab.is_enabled("Visit Miss Pym with Marigold")
}

test "on a phone, Town opens with a chosen puppy and its wait in view" {
  set_time_limit(2m)
  tab = five_months_in()
  tab.resize(each(320, 390), 800)
  for step in ["Button", "Town"] { tab.click(step) }
  expect chosen_in_view(tab) == "Button"
  expect tab.texts(css(".tile[aria-pressed=true] small")) == ["7 months to go"]
  expect Set.of(tab.texts(css(".household button:disabled"))).keys()
    == ["Button can visit in 7 months"]
}

fn expect_to_be_about(tab: BrowserTab, dog: Str) {
  expect chosen_in_view(tab) == dog
  visits = tab.texts(css(".household > button:last-child"))
  expect not visits.is_empty() and visits.all(words => words.contains(dog))
}

test "however the choice is made, Town shows and names that dog, and the page stays still" {
  set_time_limit(3m)
  var kennel = grown_kennel()
  (tab, (width, height)) = (open_tab("/"), each((320, 568), (568, 320)))
  tab.resize(width, height)
  store_kennel(tab, kennel)
  tab.click("Town")
  expect_to_be_about(tab, "Pip")

  // Until one is chosen, it's the youngest, which another tab can change.
  kennel.pair(0, 3, Picks(), 0)
  store_kennel(tab, kennel)
  expect_to_be_about(tab, "Trestle")

  // This press doesn't scroll its target into view, as a test's click does.
  top = tab.bounding_box(css("h1")).y
  for id in [7, 0, 1, 2, 6, 5, 4, 3] {
    tab.fire_event(kennel.dogs[id].name, "click")
    expect_to_be_about(tab, kennel.dogs[id].name)
    expect tab.bounding_box(css("h1")).y == top
  }

  // The chosen dog moves along the row, and then leaves it.
  kennel.place(1, :resident(:bargee))
  store_kennel(tab, kennel)
  expect_to_be_about(tab, "Spindle")
  tab.click("Pip")
  for step in ["Visit Mr Longfellow with Pip", "Skip", "Let Pip stay"] { tab.click(step) }
  expect_to_be_about(tab, "Trestle")

  for dog in ["Marigold", "Spindle", "Mop"] {
    for step in ["Kennel", dog, "Town"] { tab.click(step) }
    expect_to_be_about(tab, dog)
  }

  // The phone is turned.
  tab.resize(height, width)
  expect_to_be_about(tab, "Mop")
}

test "the widest names can be read whole on the visit buttons, on the narrowest phone" {
  set_time_limit(2m)
  tab = open_tab("/")
  tab.resize(320, 568)
  store_kennel(tab, grown_kennel())
  for (dog, name) in [("Bolster", "W".repeat(14)), ("Pip", "M".repeat(14))] {
    for step in ["Kennel", dog] { tab.click(step) }
    tab.type("Name", name)
    tab.click("Town")
    expect_to_be_about(tab, name)
    expect not tab.overflows_horizontally(css("html, .household, .household button"))
  }
}
