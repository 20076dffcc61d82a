import random
import test_tabs { BrowserTab, css, open_tab }

with test_tabs

test "the figures stay as they were until the puppy is measured" {
  tab = open_tab("/")
  for _ in 0..3 { tab.click("Next month") }
  expect tab.texts(css(".about")) == ["3 months old · Marigold × Duchess"]
  expect tab.texts(css(".taped")) == ["4 cm", "20 cm", "5 cm", "3 cm"]
  expect tab.is_visible("Measured 3 months ago")
  tab.click("Measure")
  expect tab.texts(css(".taped")) == ["22 cm", "28 cm", "5 cm", "12 cm"]
  expect tab.is_visible("Up to date")

  tab.click("Button")
  expect tab.is_visible("Measured 3 months ago")
  tab.click("Measure everyone")
  expect tab.is_visible("Up to date")
}

test "measuring shows which parent's gene a puppy has" {
  tab = open_tab("/")
  for _ in 0..5 { tab.click("Next month") }
  expect tab.attribute(css(".bar-legs"), "aria-label") == "Legs: from 0 until 5 or 12 months"
  expect tab.count(css(".bar-legs .month-growing")) == 5
  expect tab.count(css(".bar-legs .month-maybe")) == 7
  expect tab.texts(css(".initials .now")) == ["A"]
  tab.click("Measure")
  expect tab.count(css(".bar-legs .month-growing")) == 12
}

test "a half-typed name stays with its own dog, and a blank one is ignored" {
  tab = open_tab("/")
  tab.type("Name", "Sir Lan")
  tab.click("Button")
  expect tab.value("Name") == "Button"
  tab.type("Name", "  ")
  tab.click("Measure")
  expect tab.value("Name") == "Button"
  expect tab.texts(css(".boarder .name"))[4..] == ["Sir Lan", "Button"]
}

test "a name that's rubbed out a letter at a time comes back whole" {
  tab = open_tab("/")
  tab.click("Marigold")
  tab.press_in("Name", "end")
  for _ in 0..8 { tab.press("backspace") }
  expect tab.value("Name") == ""
  tab.click("Measure")
  expect tab.value("Name") == "Marigold"
}

test "an edit ends with the name that's in the field, or the old one if that's blank" {
  (tab, keys) = (open_tab("/"), ["backspace", "backspace", "space", "x"])
  var name = "Pip", rng = random.new(each(0..4))
  for _ in 0..12 {
    tab.press_in("Name", "end")
    for _ in 0..rng.between(1, 6) { tab.press(keys[rng.below(keys.size)]) }
    typed = tab.value("Name")
    if not typed.is_blank() { name = typed.trim() }
    if rng.below(2) == 0 { tab.reload() } else { tab.click("Measure") }
    expect tab.value("Name") == name and tab.texts(css(".boarder .name"))[5] == "Button"
  }
}

// Types over the name, a key at a time.
fn spell(tab: BrowserTab, name: Str) {
  tab.type("Name", name.first_bytes(1))
  for letter in name[1..].chars {
    tab.press(if letter == ' ' { "space" } else { "{letter}" })
  }
}

fn rename(tab: BrowserTab, dog: Str, name: Str) {
  tab.click(dog)
  spell(tab, name)
  tab.click("Measure")
}

fn names_in_yard(tab: BrowserTab) -> List<Text> { tab.texts(css(".boarder .name")) }

fn objection(tab: BrowserTab) -> Text { tab.texts(css(".name-taken")).join("") }

test "a second Rex is refused, and a name that's been given up is free again" {
  tab = open_tab("/")
  rename(tab, "Marigold", "Rex")
  tab.click("Spindle")
  spell(tab, " rex ")
  expect objection(tab) == "There’s already a Rex in the family record."
  if each(true, false) { tab.reload() } else { tab.click("Measure") }
  expect names_in_yard(tab)[..4] == ["Rex", "Bolster", "Duchess", "Spindle"]
    and objection(tab) == ""

  rename(tab, "Rex", "REX")
  rename(tab, "Spindle", "Marigold")
  expect names_in_yard(tab)[..4] == ["REX", "Bolster", "Duchess", "Marigold"]
}

test "the player can type on past a name that's taken, and a placed dog's name stays taken" {
  tab = open_tab("/")
  tab.click("Button")
  spell(tab, "Pip")
  expect objection(tab) == "There’s already a Pip in the family record."
  tab.press("p")
  expect objection(tab) == ""
  tab.press("a")
  for step in ["Town", "Bolster", "Visit Captain Okafor", "Skip"] { tab.click(step) }
  for step in ["Let Bolster stay", "Kennel", "Duchess"] { tab.click(step) }
  spell(tab, "Bolster")
  expect objection(tab) == "There’s already a Bolster in the family record."
  expect names_in_yard(tab) == ["Marigold", "Duchess", "Spindle", "Pip", "Pippa"]
}

test "a newborn doesn't get a name that another dog has in other capitals" {
  tab = open_tab("/")
  rename(tab, "Pip", "trestle")
  tab.click("Pairing")
  for step in ["Marigold", "Spindle"] {
    if tab.attribute(step, "aria-pressed") != "true" { tab.click(step) }
  }

  for step in ["Pair them", "Kennel"] { tab.click(step) }
  expect names_in_yard(tab)[4..] == ["trestle", "Button", "Mop", "Noodle"]
}
