import json
import test_tabs { BoundingBox, BrowserTab, becomes_true, css, open_tab, wait }
import ../rules/households { home_of }
import ../rules/hurdles { Hurdle }
import ../rules/kennel { longest_name }
import ../testing/boxes { is_inside }
import ../testing/browser_storage { store_kennel, store_save }
import ../testing/edited_saves { changed, save_with }
import ../testing/kennels { grown_kennel }
import ../testing/steps {
  begin_visit, give_bolster_to_the_captain, pass_months, skip_to_verdict, visit_with_duchess,
  wait_for_crux,
}

with test_tabs

test "a dog that passes everything can stay, and the household stops looking" {
  tab = open_tab("/")
  skip_to_verdict(tab, "Bolster", "Captain Okafor")
  expect tab.texts(css(".results .reading")) == ["84 cm passes", "42 cm passes", "0 cm passes"]
  tab.click("Let Bolster stay")
  expect tab.is_visible("Bolster now lives with Captain Okafor.")
  expect tab.texts(css(".household h3")) == ["Mr Longfellow", "Miss Pym"]
  expect tab.texts(css(".tile b")) == ["Marigold", "Duchess", "Spindle", "Pip", "Button"]
}

test "a dog that misses one thing can't stay" {
  tab = open_tab("/")
  skip_to_verdict(tab, "Marigold", "Mr Longfellow")
  expect tab.texts(css(".results .reading")) == ["78 cm passes", "52 cm passes", "78 cm fails"]
  expect tab.is_visible("Marigold is a very good dog, for some other house.")
  expect tab.count(css(".visit .primary")) == 0
}

test "puppies and uncomfortable dogs don't go on visits" {
  tab = open_tab("/")
  tab.click("Bolster")
  tab.type("Bed", "20")
  tab.click("Town")
  expect tab.texts(css(".household button:disabled"))[0] == "Bolster needs a refit first"
  tab.click("Pip")
  expect tab.texts(css(".household button:disabled"))[0] == "Pip can visit in 5–12 months"
}

test "a visit goes by the actual dog, whatever the old figures say" {
  tab = open_tab("/")
  tab.type("Bed", "50")
  pass_months(tab, 12)
  tab.click("Town")
  expect tab.texts(css(".reading"))[3..6] == ["30 cm passes", "4 cm fails", "30 cm fails"]
  tab.click("Visit Mr Longfellow with Pip")
  tab.click("Skip")
  expect tab.texts(css(".results .reading")) == ["102 cm passes", "76 cm passes", "102 cm passes"]
  expect tab.is_visible("Let Pip stay")

  // The household's button stands out only once the figures show the match.
  tab.click("Close")
  expect not tab.texts(css(".household .primary")).has("Visit Mr Longfellow with Pip")
  tab.click("Measure")
  expect tab.texts(css(".household .primary")).has("Visit Mr Longfellow with Pip")
}

test "a dog isn't placed twice from two tabs" {
  (tab, other) = (open_tab("/"), open_tab("/"))
  skip_to_verdict(tab, "Bolster", "Captain Okafor")
  skip_to_verdict(other, "Bolster", "Captain Okafor")
  tab.click("Let Bolster stay")
  other.click("Let Bolster stay")
  expect other.is_visible("That dog isn’t in the kennel.")
  expect other.texts(css(".household h3")) == ["Mr Longfellow", "Miss Pym"]
}

test "a household that's offered a dog from each of two tabs takes only the first" {
  (tab, other) = (open_tab("/"), open_tab("/"))
  roomy = `[{"fixture":"lift","cm":200},{"fixture":"gap","cm":20},{"fixture":"bowl","cm":90}]`
  store_save(tab, save_with("waiting.4.hurdles", roomy))
  skip_to_verdict(tab, "Duchess", "Mr Adeyemi")
  skip_to_verdict(other, "Spindle", "Mr Adeyemi")

  tab.click("Let Duchess stay")
  other.click("Let Spindle stay")
  expect other.is_visible("That household isn’t looking for a dog any more.")
  expect other.texts(css(".tile b")) == ["Spindle", "Pip", "Button", "Trestle", "Mop"]
}

test "a visit plays each hurdle in turn, at its listed size" {
  tab = open_tab("/")
  tab.set_frame_rate(10)
  tab.set_reduced_motion(each(false, true))
  begin_visit(tab, "Marigold", "Mr Longfellow")
  expect becomes_true(
    9s,
    () => tab.is_visible("Marigold walks in without ducking. 42 cm to spare."),
  )
  expect tab.texts(css(".results .reading")) == ["78 cm passes"]
  expect tab.attribute(css(".lintel"), "y") == "-125"

  expect becomes_true(
    9s,
    () => tab.is_visible("Marigold takes the stairs one at a time. 7 cm to spare."),
  )
  expect tab.attribute(css(".riser:first-child"), "height") == "45"
  expect tab.count(css(".stage .heart")) == 1

  expect becomes_true(
    9s,
    () => tab.is_visible("Marigold waits for a pat that never arrives. Out by 16 cm."),
  )
  expect tab.texts(css(".dimension")) == ["94 cm"] and tab.count(css(".stage .heart")) == 0
  expect becomes_true(9s, () => tab.is_visible("Watch again"))
}

test "each caption gives the margin, and a bowl's says how the dog gets to it" {
  set_time_limit(2m)
  (bowl, words, ramps) = each(
    (16, "Duchess gets all the way down to dinner. An exact fit.", 0),
    (44, "Duchess gets all the way down to dinner. 28 cm to spare.", 0),
    (45, "Duchess finds dinner right under its nose. 29 cm to spare.", 0),
    (52, "Duchess finds dinner right under its nose. 36 cm to spare.", 0),
    (53, "Duchess climbs up to dinner. 37 cm to spare.", 1),
  )
  tab = open_tab("/")
  tab.set_frame_rate(5)
  visit_with_duchess(tab, [
    Hurdle { fixture: :low_door, cm: 60 },
    Hurdle { fixture: :gap, cm: 52 },
    Hurdle { fixture: :bowl, cm: bowl },
  ])
  for scene, said in [
    "Duchess walks in without ducking. An exact fit.",
    "Duchess is briefly a bridge. An exact fit.",
    words,
  ] {
    wait_for_crux(tab, scene)
    expect tab.texts(css(".caption")) == [said]
  }

  expect tab.count(css(".stage .ramp")) == ramps
}

test "a visit that's broken off changes nothing, and the next starts from the beginning" {
  tab = open_tab("/")
  tab.set_frame_rate(10)
  begin_visit(tab, "Bolster", "Captain Okafor")
  wait(6s)
  expect not tab.is_visible("Let Bolster stay")
  tab.press("escape")
  tab.click("Visit Miss Pym with Bolster")
  expect tab.texts(css(".caption")) == ["Stairs…"]
  tab.click("Skip")
  tab.click("Watch again")
  expect tab.texts(css(".caption")) == ["Stairs…"] and tab.count(css(".results .reading")) == 0
  tab.click("Close")
  wait(20s)
  expect tab.count(css(".tile")) == 6 and tab.count(css(".household")) == 3
}

test "a press that's aimed at Skip as the visit ends doesn't give the dog away" {
  tab = open_tab("/")
  tab.set_frame_rate(5)
  tab.resize(600, 800)
  begin_visit(tab, "Bolster", "Captain Okafor")
  wait_for_crux(tab, 2)
  tab.point_at("Skip", 20.0, 5.0)
  expect becomes_true(9s, () => tab.is_visible("Let Bolster stay"))
  tab.pointer_down()
  tab.pointer_up()
  expect tab.texts(css(".score")) == ["0 of 12 homes"]
}

test "the offer to stay never appears where another button was, and is all on the screen" {
  set_time_limit(3m)
  (tab, name) = (open_tab("/"), each("Bo", "Bolster", "W".repeat(longest_name)))
  tab.click("Bolster")
  tab.type("Name", name)
  begin_visit(tab, name, "Captain Okafor")
  for width in 320..=800 by 40 {
    tab.resize(width, 800)
    earlier = tab.bounding_boxes(css(".visit button"))
    tab.click("Skip")
    offer = tab.bounding_box("Let {name} stay")
    expect not earlier.any(button => button.overlaps(offer))
    expect offer.x > 0.0 and not tab.overflows_horizontally(css(".visit, .visit button"))
    tab.click("Watch again")
  }
}

// The picture, the caption and the buttons are whole in the window, and nothing else is over them.
fn expect_all_in_view(tab: BrowserTab, width: Int, height: Int) {
  window = BoundingBox { x: 0.0, y: 0.0, width: F64(width), height: F64(height) }
  (dialog, picture) = (tab.bounding_box(css(".visit")), tab.bounding_box(css(".stage")))
  parts = [picture] + tab.bounding_boxes(css(".caption, .choices button"))
  others = tab.bounding_boxes(css(".visit h2, .results, .toast"))
  expect is_inside(dialog, window) and picture.width >= 200.0 and picture.height >= 100.0
  for i, part in parts {
    expect is_inside(part, dialog) and not (parts[..i] + others).any(other => other.overlaps(part))
  }

  expect not tab.overflows_horizontally(css(".visit, .caption, .choices button"))
}

test "a visit is all in view on a small phone, whichever way up it's held" {
  set_time_limit(2m)
  (tab, (width, height)) = (open_tab("/"), each((568, 320), (667, 375), (320, 568)))
  tab.set_frame_rate(4)
  tab.resize(width, height)
  store_kennel(tab, grown_kennel())
  for step in ["Town", "Visit Mr Longfellow with Pip"] { tab.click(step) }
  var earlier = List<BoundingBox>()
  for scenes_settled in 0..=3 {
    expect becomes_true(30s, () => tab.count(css(".results .reading")) == scenes_settled)
    expect_all_in_view(tab, width, height)
    earlier += [tab.bounding_box("Skip"), tab.bounding_box("Close")]
  }

  expect becomes_true(9s, () => tab.is_visible("Let Pip stay"))
  expect_all_in_view(tab, width, height)
  offer = tab.bounding_box("Let Pip stay")
  expect not earlier.any(button => button.overlaps(offer))
}

// A grid of windows, from the smallest on each side.
fn expect_all_in_view_in_any_window(tab: BrowserTab) {
  for width in [320, 420, 568, 740, 1920] {
    for height in [320, 400, 480, 568, 900] {
      if width < 568 and height < 568 { continue }
      tab.resize(width, height)
      expect_all_in_view(tab, width, height)

      // The list may scroll, but has room for a whole item.
      expect tab.bounding_box(css(".results")).height >= 44.0
    }
  }
}

test "the wordiest visits are all in view in any window, even straight after another" {
  set_time_limit(4m)
  (tab, name) = (open_tab("/"), "W".repeat(longest_name))
  save = changed(json.encode(grown_kennel()), "waiting.2", json.encode(home_of(:mayor, 12)))
  tab.set_frame_rate(4)
  store_save(tab, save)
  tab.type("Name", name)
  tab.click("Town")
  if each(true, false) {
    // The mayor has the longest list, and it ends with the longest caption.
    tab.click("Visit Mayor Plumtree with {name}")
    expect becomes_true(40s, () => tab.has_text(css(".caption"), "without troubling it"))
  } else {
    give_bolster_to_the_captain(tab)
    expect tab.is_visible("Bolster now lives with Captain Okafor.")
    skip_to_verdict(tab, name, "Mr Longfellow")
    expect tab.is_visible("Let {name} stay")
  }

  expect_all_in_view_in_any_window(tab)
}
