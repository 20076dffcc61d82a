import json
import test_tabs { BrowserTab, css, open_tab }
import ../testing/browser_storage { store_save, stored_kennel }
import ../testing/families { random_family }
import ../testing/steps {
  give_bolster_away_unheard, give_bolster_to_the_captain, mean, pass_months_refitting,
}

with test_tabs

fn breed_for(tab: BrowserTab, resident: Str) {
  tab.click("Pairing")
  tab.type("Breed for", resident)
}

fn odds_shown(tab: BrowserTab) -> List<Text> { tab.texts(css(".odds li span:last-child")) }
fn suggested(tab: BrowserTab) -> List<Text> { tab.texts(css(".suggestions button")) }
fn choose(tab: BrowserTab, pair: Str) { tab.click(css(".suggestions b", text: pair)) }
fn meals(tab: BrowserTab) -> Text { tab.texts(css(".segmented [aria-pressed=true]"))[0] }

test "a resident's list shows the pair's chance at each item" {
  tab = open_tab("/")
  tab.click("Pairing")
  expect tab.value("Breed for") == "nobody" and tab.count(css(".wish-list")) == 0
  breed_for(tab, "Mr Longfellow")
  expect tab.texts(css(".wish-list b"))
    == ["Front door", "100%", "Stairs", "50%", "Walker’s hand", "0%"]
  expect odds_shown(tab)[1] == "0%" and tab.has_text(css(".wish-list"), "On regular meals")

  tab.click("Spindle")
  expect tab.texts(css(".wish-list b")) == ["Front door", "Stairs", "Walker’s hand"]
  tab.click("Duchess")
  expect tab.texts(css(".percent")) == ["100%", "50%", "25%"]
  expect tab.is_visible("On regular meals, each puppy’s chance of passing it all is 25%.")
  expect odds_shown(tab)[1] == "25% on regular meals"
}

test "a resident's card leads to Pairing, and takes the keyboard's focus there" {
  tab = open_tab("/")
  for step in ["Next month", "Town"] { tab.click(step) }
  expect tab.count(css(".household")) == 5 and tab.count(css(".household .link")) == 4
  tab.press_in("Breed for Benny Crumb", "enter")
  expect tab.value("Breed for") == "baker" and tab.is_focused("Breed for")
  expect tab.is_visible("Benny Crumb’s list")
}

test "twins that are bred for somebody are meant for them, and start on the odds' diet" {
  tab = open_tab("/")
  (resident, meant_for, diet) =
    each(("Miss Pym", "cat_owner", "Hearty"), ("Nobody", "nobody", "Regular"))
  breed_for(tab, "Miss Pym")
  choose(tab, "Marigold × Bolster")
  for pick in [
    "Legs start at 4, from Marigold",
    "Legs stop at 5, from Bolster",
    "Ears start at 0, from Bolster",
  ] {
    tab.click(pick)
  }

  expect odds_shown(tab)[2] == "100% on hearty meals"
  expect tab.texts(css(".percent")) == ["100%", "100%", "100%"]
  breed_for(tab, resident)
  tab.click("Pair them")
  tab.reload()
  for twin in ["Trestle", "Mop"] {
    tab.click(twin)
    expect tab.value("Meant for") == meant_for and meals(tab) == diet
  }

  tab.click("Town")
  expect tab.texts(css(".intended b")).join("")
    == if resident == "Nobody" { "" } else { "Trestle and Mop" }
  mean(tab, "Mop", "Nobody")
  expect meals(tab) == diet
}

test "Breed for returns to nobody in every tab when its resident gets a dog" {
  (tab, other, third) = (open_tab("/"), open_tab("/"), open_tab("/"))
  breed_for(tab, "Captain Okafor")
  breed_for(other, "Captain Okafor")
  breed_for(third, "Miss Pym")
  give_bolster_to_the_captain(other)
  other.click("Pairing")
  expect tab.value("Breed for") == "nobody" and other.value("Breed for") == "nobody"
  expect third.value("Breed for") == "cat_owner"
  tab.click("Pair them")
  expect stored_kennel(tab).dogs[6..].map(dog => dog.meant_for) == [none, none]
}

test "a pairing is refused if its resident has got a dog, though the tab hasn't heard" {
  tab = open_tab("/")
  breed_for(tab, "Captain Okafor")
  give_bolster_away_unheard(tab)
  tab.click("Pair them")
  expect tab.is_visible("That household isn’t looking for a dog any more.")
  expect stored_kennel(tab).dogs.size == 6 and tab.value("Breed for") == "nobody"
}

test "the pairs that have a chance are suggested, and choosing one selects both with no picks" {
  tab = open_tab("/")
  breed_for(tab, "Mr Longfellow")
  tab.click("Legs stop at 12, from Marigold")
  expect suggested(tab) == ["Marigold × Duchess up to 100%"]
  tab.press_in("Breed for", "tab")
  tab.press("enter")
  expect tab.texts(css(".match h2, .picks-left")) == ["Marigold × Duchess", "3 picks left"]
  expect odds_shown(tab)[1] == "25% on regular meals"

  breed_for(tab, "Captain Okafor")
  expect suggested(tab) == [
    "Marigold × Bolster up to 100%",
    "Bolster × Duchess up to 100%",
    "Bolster × Spindle up to 100%",
  ]
}

fn spoil_bed(tab: BrowserTab, dog: Str) {
  for step in ["Kennel", dog] { tab.click(step) }
  tab.type("Bed", "20")
}

test "if no pair has a chance, the nearest are suggested" {
  tab = open_tab("/")
  spoil_bed(tab, "Duchess")
  breed_for(tab, "Mr Longfellow")
  expect tab.is_visible("No pair has a chance. These come nearest:")
  expect suggested(tab) == [
    "Marigold × Bolster misses by 1 cm",
    "Marigold × Spindle misses by 1 cm",
    "Bolster × Spindle misses by 49 cm",
  ]

  before = stored_kennel(tab).dogs
  for step in ["Kennel", "Measure and refit everyone", "Pairing"] { tab.click(step) }
  expect suggested(tab) == ["Marigold × Duchess up to 100%"]
  expect stored_kennel(tab).dogs.filter(dog => not before.has(dog)).map(dog => dog.name)
    == ["Duchess"]
}

test "if no dogs can be paired, it says so" {
  tab = open_tab("/")
  for dog in ["Marigold", "Bolster", "Duchess"] { spoil_bed(tab, dog) }
  breed_for(tab, "Miss Pym")
  expect tab.is_visible("No dogs can be paired just now.") and suggested(tab) == []
}

test "pairs are still suggested when the beds are full" {
  tab = open_tab("/")
  breed_for(tab, "Miss Pym")
  choose(tab, "Marigold × Bolster")
  for step in ["Pair them", "Pairing"] { tab.click(step) }
  pairs = tab.texts(css(".suggestions b"))
  expect pairs == ["Marigold × Bolster", "Marigold × Duchess"]
  for pair in pairs {
    choose(tab, pair)
    expect tab.is_disabled("Pair them")
  }
}

test "a grown puppy is suggested, but never with a parent or its twin" {
  tab = open_tab("/")
  pass_months_refitting(tab, 12)
  breed_for(tab, "Mr Longfellow")
  expect suggested(tab)
    == ["Marigold × Duchess up to 100%", "Bolster × Pip up to 100%", "Spindle × Pip up to 100%"]
}

test "an earlier save with 50 dogs loads with no dog meant for anybody, and all this fits 320 px" {
  set_time_limit(2m)
  var kennel = random_family(50, 1)
  for i, id in kennel.boarders() {
    kennel.tend(id, :rename("M".repeat(i).pad_end(14, fill: 'W')))
  }

  save = json.encode(kennel)
  expect kennel.dogs.size == 50 and not save.contains("meant_for")

  tab = open_tab("/")
  tab.resize(320, 568)
  store_save(tab, save)
  tab.reload()
  expect tab.count(css(".alert")) == 0 and tab.count(css(".bones dd")) == 4
  resident = tab.texts(css("option"))[1]
  tab.click("Town")
  expect tab.count(css(".intended")) == 0
  tab.click("Breed for {resident}")
  expect suggested(tab).size == 3
  tab.click("Kennel")
  tab.type("Meant for", resident)
  tab.type("Bed", "180")
  for screen in ["Kennel", "Pairing", "Town"] {
    tab.click(screen)
    expect not tab.overflows_horizontally(css("html"))
  }
}

test "the keyboard can choose a resident, and suggestions with the widest names fit 320 px" {
  set_time_limit(2m)
  tab = open_tab("/")
  tab.resize(320, 568)
  for (dog, letter) in [("Marigold", "W"), ("Bolster", "M")] {
    tab.click(dog)
    tab.type("Name", letter.repeat(14))
  }

  tab.press_in("Meant for", "down")
  expect stored_kennel(tab).dogs[1].meant_for == :bargee and tab.is_focused("Meant for")
  tab.click("Pairing")
  tab.press_in("Breed for", "down")
  expect suggested(tab).size == 3 and tab.is_focused("Breed for")
  expect not tab.overflows_horizontally(css("html"))
    and not tab.overflows_horizontally(css(".breed-for"))
}
