import json
import random
import test_tabs { BrowserTab, css, open_tab }
import ../rules/kennel { Kennel }
import ../testing/browser_storage { store_save, stored_save }
import ../testing/steps { give_bolster_to_the_captain }

with test_tabs

test "a half-typed name stays with its own dog, and a blank one is ignored" {
  tab = open_tab("/")
  tab.type("Name", "Sir Lan")
  tab.click("Button")
  expect tab.value("Name") == "Button"
  tab.type("Name", "  ")
  tab.click("Measure")
  expect tab.value("Name") == "Button"
  expect tab.texts(css(".boarder .name"))[4..] == ["Sir Lan", "Button"]
}

test "a name that's rubbed out a letter at a time comes back whole" {
  tab = open_tab("/")
  tab.click("Marigold")
  tab.press_in("Name", "end")
  for _ in 0..8 { tab.press("backspace") }
  expect tab.value("Name") == ""
  tab.click("Measure")
  expect tab.value("Name") == "Marigold"
}

test "an edit ends with the name that's in the field, or the old one if that's blank" {
  (tab, keys) = (open_tab("/"), ["backspace", "backspace", "space", "x"])
  var name = "Pip", rng = random.new(each(0..4))
  for _ in 0..12 {
    tab.press_in("Name", "end")
    for _ in 0..rng.between(1, 6) { tab.press(keys[rng.below(keys.size)]) }
    typed = tab.value("Name")
    if not typed.is_blank() { name = typed.trim() }
    if rng.below(2) == 0 { tab.reload() } else { tab.click("Measure") }
    expect tab.value("Name") == name and tab.texts(css(".boarder .name"))[5] == "Button"
  }
}

// Types over the name, a key at a time.
fn spell(tab: BrowserTab, name: Str) {
  tab.type("Name", name.first_bytes(1))
  for letter in name[1..].chars {
    tab.press(if letter == ' ' { "space" } else { "{letter}" })
  }
}

fn rename(tab: BrowserTab, dog: Str, name: Str) {
  tab.click(dog)
  spell(tab, name)
  tab.click("Measure")
}

fn names_in_yard(tab: BrowserTab) -> List<Text> { tab.texts(css(".boarder .name")) }

fn objection(tab: BrowserTab) -> Text { tab.texts(css(".name-taken")).join("") }

test "a second Rex is refused, and a name that's been given up is free again" {
  set_time_limit(2m)
  tab = open_tab("/")
  rename(tab, "Marigold", "Rex")
  tab.click("Spindle")
  spell(tab, " rex ")
  expect objection(tab) == "There’s already a Rex in the family record."
  if each(true, false) { tab.reload() } else { tab.click("Measure") }
  expect names_in_yard(tab)[..4] == ["Rex", "Bolster", "Duchess", "Spindle"]
    and objection(tab) == ""

  rename(tab, "Rex", "REX")
  rename(tab, "Spindle", "Marigold")
  expect names_in_yard(tab)[..4] == ["REX", "Bolster", "Duchess", "Marigold"]
}

test "the player can type on past a name that's taken, and a placed dog's name stays taken" {
  tab = open_tab("/")
  tab.click("Button")
  spell(tab, "Pip")
  expect objection(tab) == "There’s already a Pip in the family record."
  tab.press("p")
  expect objection(tab) == ""
  tab.press("a")
  give_bolster_to_the_captain(tab)
  for step in ["Kennel", "Duchess"] { tab.click(step) }
  spell(tab, "Bolster")
  expect objection(tab) == "There’s already a Bolster in the family record."
  expect names_in_yard(tab) == ["Marigold", "Duchess", "Spindle", "Pip", "Pippa"]
}

test "a newborn doesn't get a name that another dog has in other capitals" {
  tab = open_tab("/")
  rename(tab, "Pip", "trestle")
  tab.click("Pairing")
  for step in ["Marigold", "Spindle"] {
    if tab.attribute(step, "aria-pressed") != "true" { tab.click(step) }
  }

  for step in ["Pair them", "Kennel"] { tab.click(step) }
  expect names_in_yard(tab)[4..] == ["trestle", "Button", "Mop", "Noodle"]
}

fn kennel_with_two_rexes() -> BrowserTab {
  tab = open_tab("/")
  save = json.encode(Kennel()).replace("Marigold", "Rex").replace("Spindle", "Rex")
  store_save(tab, save)
  tab.reload()
  tab
}

fn boarder(id: DogId) -> Text { css(":nth-child({id + 1} of .boarder)") }

test "a kennel that was saved with two dogs of one name plays on, and either can be renamed" {
  (tab, rex) = (kennel_with_two_rexes(), each(0, 3))
  var names: List<Text> = ["Rex", "Bolster", "Duchess", "Rex", "Pip", "Button", "Trestle", "Mop"]
  expect tab.count(css(".alert")) == 0 and names_in_yard(tab) == names[..6]
  tab.click("Pairing")
  expect tab.is_visible("Rex × Rex")
  for step in ["Pair them", "Kennel", "Next month", "Duchess"] { tab.click(step) }
  spell(tab, "Rex")
  expect objection(tab) == "There’s already a Rex in the family record."
  tab.click(boarder(rex))
  expect names_in_yard(tab) == names and objection(tab) == ""

  spell(tab, "Max")
  match each("leave", "enter", "reload") {
    "leave" => tab.click("Duchess")
    "enter" => tab.press("enter")
    else => tab.reload()
  }

  names[rex] = "Max"
  expect names_in_yard(tab) == names
  tab.click(boarder(rex))
  spell(tab, "Rex")
  expect names_in_yard(tab) == names and objection(tab) != ""
}

test "a dog that shares its name keeps it through an edit that comes to nothing" {
  tab = kennel_with_two_rexes()
  tab.click(boarder(3))
  tab.press_in("Name", "end")
  for _ in 0..3 { tab.press("backspace") }
  (typed, kept) = each((" ", "Rex"), ("pip", "Rex"), ("Rex", "Rex"), ("REX", "REX"))
  spell(tab, typed)
  if each(true, false) { tab.reload() } else { tab.click("Measure") }
  expect names_in_yard(tab)[..4] == ["Rex", "Bolster", "Duchess", kept]
}

test "a name is refused in a tab that hasn't yet heard that it's taken" {
  tab = open_tab("/")
  tab.click("Spindle")
  spell(tab, "Re")
  saved = stored_save(tab) else panic("each keystroke is saved")
  store_save(tab, saved.replace("Marigold", "REX"), is_heard: false)
  tab.press("x")
  expect objection(tab) == "There’s already a REX in the family record."
  expect names_in_yard(tab)[..4] == ["REX", "Bolster", "Duchess", "Spindle"]
}

test "a dog doesn't go back to a name that another tab has given away during the edit" {
  (tab, other) = (open_tab("/"), open_tab("/"))
  tab.click("Spindle")
  spell(tab, "Pi")
  rename(other, "Duchess", "Spindle")
  tab.press("p")
  expect tab.is_visible("Another dog has been given that name.")
  expect names_in_yard(other) == ["Marigold", "Bolster", "Spindle", "Pi", "Pip", "Button"]
}

test "the message moves no control, so the press that ends an edit lands where it was aimed" {
  set_time_limit(2m)
  tab = open_tab("/")
  tab.resize(each(320, 700, 1280), 1400)
  tab.type("Name", "Wilhelmina Mum")
  tab.click("Button")
  tab.type("Name", "wilhelmina mum")
  expect objection(tab) != "" and not tab.overflows_horizontally(css("html"))
  controls = tab.bounding_boxes(css(".dog-card button"))
  tab.click("Measure")
  expect objection(tab) == "" and tab.bounding_boxes(css(".dog-card button")) == controls
}
