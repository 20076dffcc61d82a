import test_tabs { BrowserTab, css, open_tab, wait }
import ../rules/genes { Gene }
import ../rules/kennel { Kennel }
import ../rules/pairing { Picks }
import ../testing/browser_storage { store_kennel, stored_save }
import ../testing/kennels { raise, raise_and_place_everyone }
import ../testing/steps {
  five_months_in, pair_for_six_months, pair_for_twelve_months, pass_months, pass_months_refitting,
}

with test_tabs

test "a puppy is drawn stretching to its actual size, measured or not" {
  (tab, torso) = (open_tab("/"), css(".boarder[aria-label=Pip] .torso"))
  expect tab.attribute(torso, "transform") == "matrix(1 0 0 1 0 -4)"
  pass_months(tab, 3)
  expect tab.attribute(torso, "transform") != "matrix(1 0 0 1 0 -22)"
  wait(1s)
  expect tab.attribute(torso, "transform") == "matrix(1 0 0 1 0 -22)"

  // A back of 28 cm is straight for all but its two rounded ends.
  expect (tab.attribute(torso, "d") else "").starts_with("M -7 -14 H -21 ")
}

// What's under each dog's name, which has to be the same in the yard and in Town.
fn labels(tab: BrowserTab) -> List<Text> {
  tab.click("Town")
  in_town = tab.texts(css(".tile small"))
  tab.click("Kennel")
  expect tab.texts(css(".boarder small")) == in_town
  in_town
}

fn disabled_visits(tab: BrowserTab) -> List<Text> {
  tab.click("Town")
  texts = tab.texts(css(".household button:disabled"))
  expect texts.size == 0 or texts.size == tab.count(css(".household"))
  tab.click("Kennel")
  Set.of(texts).keys()
}

test "a puppy's label and its visit buttons count down until it can visit" {
  tab = five_months_in()
  expect labels(tab) == ["grown", "grown", "grown", "grown", "7 months to go", "7 months to go"]
  expect disabled_visits(tab) == ["Pip can visit in 7 months"]
  pass_months_refitting(tab, 6)
  expect labels(tab)[4] == "1 month to go" and disabled_visits(tab) == ["Pip can visit in 1 month"]
  pass_months_refitting(tab, 1)
  expect labels(tab)[4] == "grown" and disabled_visits(tab) == []
  for step in ["Town", "Visit Mr Longfellow with Pip", "Skip"] { tab.click(step) }
  expect tab.is_visible("Let Pip stay")
}

test "each puppy has its own wait, and a grown one has none even if it isn't measured" {
  tab = five_months_in()
  pair_for_six_months(tab)
  expect labels(tab)[4..]
    == ["7 months to go", "7 months to go", "6 months to go", "6 months to go"]
  pass_months_refitting(tab, 5)
  tab.click("Next month")
  expect labels(tab)[4..] == ["1 month to go", "1 month to go", "grown", "grown"]
}

test "an uncomfortable puppy's label asks for a refit in place of the wait" {
  tab = five_months_in()
  tab.type("Bed", "20")
  expect labels(tab)[4..] == ["needs a refit", "7 months to go"]
  expect disabled_visits(tab) == ["Pip can visit in 7 months"]
}

test "looking at the waits leaves the save as it was" {
  tab = five_months_in()
  save = stored_save(tab) else panic("five months have been saved")
  tab.reload()
  for step in ["Button", "Town", "Pip", "Kennel"] { tab.click(step) }
  expect tab.is_visible("7 months to go") and stored_save(tab) == save
}

test "a wait can end while Town is showing it" {
  tab = five_months_in()
  pass_months_refitting(tab, 6)
  for step in ["Town", "Next month"] { tab.click(step) }
  expect tab.texts(css(".tile small"))[4..] == ["grown", "grown"]
  expect tab.is_enabled("Visit Mr Longfellow with Pip")
}

// Each label is whole, inside its own dog's button, and clear of the next.
fn expect_labels_to_fit(tab: BrowserTab) {
  for (screen, dog) in [("Kennel", ".boarder"), ("Town", ".tile")] {
    tab.click(screen)
    (dogs, boxes) = (tab.bounding_boxes(css(dog)), tab.bounding_boxes(css("{dog} small")))
    expect boxes.size == 8 and not tab.overflows_horizontally(css("html"))
    for i, box in boxes {
      expect not tab.overflows_horizontally(css("{dog}:nth-of-type({i + 1}) small"))
      expect dogs[i].x <= box.x and box.x + box.width <= dogs[i].x + dogs[i].width
      expect i == 0 or boxes[i - 1].x + boxes[i - 1].width + 4.0 <= box.x
    }
  }
}

test "newborn twins' waits can be read whole on the narrowest phone" {
  set_time_limit(2m)
  tab = five_months_in()
  tab.resize(320, 568)
  pair_for_twelve_months(tab)
  expect labels(tab)[6..] == ["12 months to go", "12 months to go"]
  frame = tab.bounding_box(css(".yard-frame"))
  for box in tab.bounding_boxes(css(".boarder small"))[6..] {
    expect frame.x < box.x and box.x + box.width < frame.x + frame.width
  }

  expect_labels_to_fit(tab)
  for screen in ["Pairing", "Family record"] {
    tab.click(screen)
    expect not tab.overflows_horizontally(css("html"))
  }
}

// Six very long dogs leave newborn twins the least room, and a range is the widest label.
fn crowded_yard() -> Kennel {
  var kennel = Kennel(), picks = Picks()
  raise_and_place_everyone(edit kennel, :regular)
  picks[Gene { part: :back, edge: :start }] = :second
  picks[Gene { part: :back, edge: :stop }] = :first
  picks[Gene { part: :muzzle, edge: :stop }] = :second
  for seed in 0..3 { kennel.pair(1, 3, picks, seed) }
  raise(edit kennel, 12)
  kennel.pair(0, 2, Picks(), 0)
  kennel
}

test "in a crowded yard the labels stay apart, and the dogs stay at one scale on one line" {
  set_time_limit(2m)
  tab = open_tab("/")
  tab.resize(each(320, 1280), 800)
  store_kennel(tab, crowded_yard())
  tab.type("Name", "W".repeat(14))
  expect labels(tab)[6..] == ["5–12 months to go", "5–12 months to go"]

  // Every drawing is the same height in centimetres.
  drawings = tab.bounding_boxes(css(".boarder > svg"))
  for drawing in drawings {
    expect (drawing.height - drawings[0].height).abs() < 0.5
      and (drawing.y - drawings[0].y).abs() < 0.5
  }

  expect_labels_to_fit(tab)
  expect not tab.overflows_horizontally(css(".household:first-child button:disabled"))
  expect not tab.overflows_horizontally(css(".tile[aria-pressed=true]"))
}
