import test_tabs { css, open_blank_tab, open_tab, role }
import ./testing/browser_storage {
  store_earlier_save, store_save, stored_earlier_save, stored_save,
}
import ./testing/edited_saves { save_with }
import ./testing/steps { give_bolster_to_the_captain, pass_months, skip_to_verdict, start_again }

with test_tabs

test "the kennel opens in March with four grown dogs and two puppies" {
  tab = open_tab("/")
  expect tab.texts(css(".date")) == ["March, year 1"]
  expect tab.texts(css(".boarder .name"))
    == ["Marigold", "Bolster", "Duchess", "Spindle", "Pip", "Button"]
  expect tab.texts(css(".boarder small"))
    == ["grown", "grown", "grown", "grown", "5–12 months to go", "5–12 months to go"]
}

test "every quick press passes a month, and the kennel is there after a reload" {
  tab = open_tab("/")
  pass_months(tab, 9)
  tab.reload()
  expect tab.texts(css(".date")) == ["December, year 1"]
  expect tab.has_text(css(".bulletin"), "Pip’s legs kept growing.")
}

test "starting again asks first, and forgets a half-made pairing" {
  tab = open_tab("/")
  pass_months(tab, 12)
  for step in ["Measure", "Refit to last measurement", "Pairing", "Pip"] { tab.click(step) }
  for step in ["Start a new kennel", "Keep playing"] { tab.click(step) }
  expect tab.texts(css(".date")) == ["March, year 2"] and tab.is_visible("Spindle × Pip")
  start_again(tab)
  expect tab.texts(css(".date")) == ["March, year 1"] and not tab.is_visible("Spindle × Pip")
}

test "a save in which a gene comes from neither parent is set aside" {
  tab = open_tab("/")
  tab.click("Next month")
  saved = stored_save(tab) else panic("a month has been saved")
  store_save(tab, saved.replace(`{"start":0,"stop":12}`, `{"start":1,"stop":12}`))
  tab.reload()
  expect tab.has_text(css(".alert"), "couldn’t be read")
  expect tab.texts(css(".date")) == ["March, year 1"]
}

test "a save with no dogs is set aside, and the family record still opens" {
  tab = open_tab("/")
  store_save(tab, save_with("dogs", "[]"))
  tab.reload()
  tab.click("Family record")
  expect tab.has_text(css(".alert"), "couldn’t be read")
  expect tab.count(css(".relative")) == 6 and tab.texts(css(".page h2")) == ["Button"]
}

test "a save in which Captain Okafor's home lists no hurdles is set aside" {
  tab = open_tab("/")
  store_save(tab, save_with("dogs.1.name", `"Rex"`))
  tab.reload()
  expect tab.count(css(".alert")) == 0 and tab.texts(css(".score")) == ["1 of 12 homes"]
  store_save(tab, save_with("dogs.1.home.household.hurdles", "[]"))
  tab.reload()
  expect tab.has_text(css(".alert"), "couldn’t be read")
  expect tab.texts(css(".score")) == ["0 of 12 homes"]
}

test "two tabs play the same kennel, and neither undoes the other" {
  (tab, other) = (open_tab("/"), open_tab("/"))
  tab.click("Next month")
  other.click("Hearty")
  other.click("Next month")
  tab.click("Measure")
  expect tab.texts(css(".date")) == ["May, year 1"] and other.texts(css(".taped"))[0] == "17 cm"
}

test "every screen fits a phone" {
  tab = open_tab("/")
  tab.resize(360, 740)
  for step in ["Kennel", "Pairing", "Family record", "Town", "How to play"] {
    tab.click(step)
    expect not tab.overflows_horizontally(css("html"))
  }
}

test "every screen fits the narrowest phone, even with the widest names" {
  set_time_limit(2m)
  tab = open_tab("/")
  tab.resize(320, 568)
  for i, name in ["Marigold", "Bolster", "Duchess", "Spindle", "Pip", "Button"] {
    tab.click(name)
    tab.type("Name", "M".repeat(i).pad_end(14, fill: 'W'))
  }

  var too_wide = List<Text>()
  for screen in ["Family record", "Kennel", "Pairing", "Town"] {
    tab.click(screen)
    if tab.overflows_horizontally(css("html")) { too_wide.push(screen) }
  }

  expect too_wide == []
}

test "all four tabs show whole on a narrow phone, in one row" {
  set_time_limit(2m)
  tab = open_tab("/")
  for width in [320, 360, 400] {
    tab.resize(width, 568)
    (row, tabs) = (tab.bounding_box(css("[role=tablist]")), tab.bounding_boxes(role(:tab)))
    expect tabs.size == 4 and not tab.overflows_horizontally(css("[role=tablist]"))
    for i, box in tabs {
      expect row.x <= box.x and box.x + box.width <= row.x + row.width and box.y == tabs[0].y
      expect not tab.overflows_horizontally(css("[role=tab]:nth-child({i + 1})"))
    }
  }
}

test "nothing breaks under random use" {
  set_time_limit(5m)
  tab = open_tab("/")
  tab.set_frame_rate(4)
  tab.click(each("Kennel", "Pairing", "Town", "Family record"))
  tab.run_random_steps(80)
}

test "whatever has the keyboard's focus can be seen below the bar" {
  set_time_limit(3m)
  (tab, (width, height)) = (open_tab("/"), each((740, 360), (360, 500)))
  tab.resize(width, height)
  tab.click(each("Kennel", "Pairing", "Town", "Family record"))
  tab.press_in("Start a new kennel", "shift+tab")
  while not tab.is_focused(role(:tabpanel)) {
    (focus, bar) = (tab.bounding_box(css(":focus")), tab.bounding_box(css(".bar")))
    expect focus.y + focus.height / 2.0 > bar.y + bar.height
    tab.press("shift+tab")
  }
}

test "a visit that's left open can't place a dog from the next kennel" {
  (tab, other) = (open_tab("/"), open_tab("/"))
  tab.click("Bolster")
  tab.type("Name", "Rex")
  skip_to_verdict(tab, "Rex", "Captain Okafor")
  expect tab.is_visible("Let Rex stay")
  start_again(other)
  if tab.is_visible("Let Rex stay") { tab.click("Let Rex stay") }
  expect other.texts(css(".score")) == ["0 of 12 homes"]
}

test "genes that were picked in one kennel aren't picked in the next" {
  tab = open_tab("/")
  for _ in 0..2 {
    for step in ["Pairing", "Legs start at 3, from Spindle"] { tab.click(step) }
    start_again(tab)
    expect tab.texts(css(".picks-left")) == ["3 picks left"]
  }
}

// Each leaves something chosen or half done, in the real save's fourteenth month.
const unfinished: List<List<Text>> = [
  ["Button"],
  ["Pairing", "Duchess", "Legs start at 3, from Spindle"],
  ["Town", "Breed for Miss Pym"],
  ["Town", "Spindle", "Visit Miss Pym with Spindle", "Skip"],
  ["Town", "Call on Rex and Captain Okafor", "Skip"],
  ["Family record", "Duchess in the tree"],
]

test "after a fresh start, a tab shows just what one that's newly opened does" {
  (tab, other) = (open_tab("/"), open_tab("/"))
  store_save(tab, save_with("dogs.1.name", `"Rex"`))
  for step in unfinished[each(0..unfinished.size)] { tab.click(step) }
  start_again(other)
  other.reload()
  expect tab.count(role(:dialog)) == 0
  for screen in ["Family record", "Kennel", "Pairing", "Town"] {
    tab.click(screen)
    other.click(screen)
    expect tab.screen() == other.screen()
  }
}

test "a tab that has slept through a fresh start makes no move in the new kennel" {
  (tab, elsewhere) = (open_tab("/"), open_tab("/", browser: "elsewhere"))
  start_again(elsewhere)
  fresh = stored_save(elsewhere)
  store_save(tab, fresh, is_heard: false)
  match each("month", "meals", "refit", "pair", "place") {
    "month" => tab.click("Next month")
    "meals" => tab.click("Hearty")
    "refit" => tab.click("Measure and refit everyone")
    "pair" => for step in ["Pairing", "Pair them"] { tab.click(step) }
    else => give_bolster_to_the_captain(tab)
  }

  expect stored_save(tab) == fresh

  // It has caught up by the next move.
  tab.click("Next month")
  expect tab.texts(css(".date")) == ["April, year 1"]
}

test "a placed dog is still in the record after the browser is killed" {
  tab = open_tab("/")
  give_bolster_to_the_captain(tab)

  // A browser can take a minute to write this area to its disk.
  for key in tab.stored_keys(:local) { tab.store(:local, key, none, is_heard: false) }
  tab.reload()
  expect tab.texts(css(".score")) == ["1 of 12 homes"]
}

test "a kennel that an earlier version saved is played on, until a fresh start erases it" {
  (tab, save) = (open_blank_tab(), save_with("dogs.1.name", `"Rex"`))
  store_earlier_save(tab, save)
  tab.visit("/")
  expect tab.texts(css(".score, .date, .alert")) == ["1 of 12 homes", "April, year 2"]
  tab.click("Next month")
  tab.reload()
  expect tab.texts(css(".score, .date, .alert")) == ["1 of 12 homes", "May, year 2"]

  store_save(tab, "damaged")
  expect tab.has_text(css(".alert"), "an older one") and tab.is_visible("May, year 2")
  tab.reload()
  expect tab.has_text(css(".alert"), "an older one") and tab.is_visible("April, year 2")
  start_again(tab)
  tab.reload()
  expect tab.texts(css(".score, .date, .alert")) == ["0 of 12 homes", "March, year 1"]
  expect stored_earlier_save(tab) is none
}

test "an earlier version's save that can't be read is reported, and left as it is" {
  tab = open_blank_tab()
  store_earlier_save(tab, "damaged")
  tab.visit("/")
  expect tab.has_text(css(".alert"), "couldn’t be read, so this is a new one")
  tab.click("Next month")
  expect tab.count(css(".alert")) == 0 and stored_earlier_save(tab) == "damaged"
}

test "a stamped kennel can be played on when its save is full, damaged or cleared" {
  (tab, trouble) = (open_tab("/"), each("full", "damaged", "cleared"))
  tab.click("Next month")
  tab.set_storage_full(trouble == "full")
  start_again(tab)
  if trouble == "damaged" { store_save(tab, "damaged") }
  if trouble == "cleared" { store_save(tab, none) }
  tab.click("Next month")
  tab.set_storage_full(false)
  tab.click("Next month")
  tab.reload()
  expect tab.texts(css(".date")) == ["May, year 1"]
}
