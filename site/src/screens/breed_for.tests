import test_tabs { BrowserTab, css, open_tab }
import ./resident_choice { give_bolster_away_unheard, give_bolster_to_the_captain, mean, saved_in }

with test_tabs

fn breed_for(tab: BrowserTab, resident: Str) {
  tab.click("Pairing")
  tab.type("Breed for", resident)
}

fn odds_shown(tab: BrowserTab) -> List<Text> { tab.texts(css(".odds li span:last-child")) }
fn meals(tab: BrowserTab) -> Text { tab.texts(css(".segmented [aria-pressed=true]"))[0] }

test "a resident's list shows the pair's chance at each item" {
  tab = open_tab("/")
  tab.click("Pairing")
  expect tab.value("Breed for") == "nobody" and tab.count(css(".wish-list")) == 0
  breed_for(tab, "Mr Longfellow")
  expect tab.texts(css(".wish-list b"))
    == ["Front door", "100%", "Stairs", "50%", "Walker’s hand", "0%"]
  expect odds_shown(tab)[1] == "0%" and tab.has_text(css(".wish-list"), "on regular meals")

  tab.click("Spindle")
  expect tab.texts(css(".wish-list b")) == ["Front door", "Stairs", "Walker’s hand"]
  tab.click("Duchess")
  expect tab.texts(css(".percent")) == ["100%", "50%", "25%"]
  expect odds_shown(tab)[1] == "25% on regular meals"
}

test "a resident's card leads to Pairing, and takes the keyboard's focus there" {
  tab = open_tab("/")
  for step in ["Next month", "Town"] { tab.click(step) }
  expect tab.count(css(".household")) == 5 and tab.count(css(".household .link")) == 4
  tab.press_in("Breed for Benny Crumb", "enter")
  expect tab.value("Breed for") == "baker" and tab.is_focused("Breed for")
  expect tab.is_visible("Benny Crumb’s list")
}

test "twins that are bred for somebody are meant for them, and start on the odds' diet" {
  tab = open_tab("/")
  (resident, meant_for, diet) =
    each(("Miss Pym", "cat_owner", "Hearty"), ("Nobody", "nobody", "Regular"))
  breed_for(tab, "Miss Pym")
  for step in ["Spindle", "Bolster"] { tab.click(step) }
  for pick in [
    "Legs start at 4, from Marigold",
    "Legs stop at 5, from Bolster",
    "Ears start at 0, from Bolster",
  ] {
    tab.click(pick)
  }

  expect odds_shown(tab)[2] == "100% on hearty meals"
  expect tab.texts(css(".percent")) == ["100%", "100%", "100%"]
  breed_for(tab, resident)
  tab.click("Pair them")
  tab.reload()
  for twin in ["Trestle", "Mop"] {
    tab.click(twin)
    expect tab.value("Meant for") == meant_for and meals(tab) == diet
  }

  tab.click("Town")
  expect tab.texts(css(".intended b")).join("")
    == if resident == "Nobody" { "" } else { "Trestle and Mop" }
  mean(tab, "Mop", "Nobody")
  expect meals(tab) == diet
}

test "Breed for returns to nobody in every tab when its resident gets a dog" {
  (tab, other, third) = (open_tab("/"), open_tab("/"), open_tab("/"))
  breed_for(tab, "Captain Okafor")
  breed_for(other, "Captain Okafor")
  breed_for(third, "Miss Pym")
  give_bolster_to_the_captain(other)
  other.click("Pairing")
  expect tab.value("Breed for") == "nobody" and other.value("Breed for") == "nobody"
  expect third.value("Breed for") == "cat_owner"
  tab.click("Pair them")
  expect saved_in(tab).dogs[6..].map(dog => dog.meant_for) == [none, none]
}

test "a pairing is refused if its resident has got a dog, though the tab hasn't heard" {
  tab = open_tab("/")
  breed_for(tab, "Captain Okafor")
  give_bolster_away_unheard(tab)
  tab.click("Pair them")
  expect tab.is_visible("That household isn’t looking for a dog any more.")
  expect saved_in(tab).dogs.size == 6 and tab.value("Breed for") == "nobody"
}
