import json
import random
import test_tabs { BrowserTab, css, open_tab }
import ../rules/households { home_of }
import ../rules/kennel { Kennel, longest_name }
import ../testing/breeder { finished_game }
import ../testing/browser_storage { store_kennel, store_save }
import ../testing/edited_saves { changed }
import ../testing/kennels { grown_kennel }
import ../testing/steps { give_bolster_to_the_captain, place }

with test_tabs

test "a home lights up when it has its dog, who can be called on but not placed again" {
  tab = open_tab("/")
  tab.click("Town")
  expect tab.count(css(".lit")) == 0 and tab.count(css(".unmet")) == 9
  give_bolster_to_the_captain(tab)
  expect tab.texts(css(".lit")) == ["Bolster"] and tab.texts(css(".score")) == ["1 of 12 homes"]
  tab.click("Call on Bolster and Captain Okafor")
  tab.click("Skip")
  expect tab.is_visible("Bolster, at home with Captain Okafor")
  expect not tab.is_visible("Let Bolster stay")
}

test "a newcomer takes a dog, but isn't one of the twelve" {
  tab = open_tab("/")
  tab.click("Next month")
  place(tab, "Marigold", "Mrs Tibbs")
  expect tab.count(css(".tile")) == 5 and tab.texts(css(".score")) == ["0 of 12 homes"]
}

test "the town celebrates when all twelve have their dogs" {
  (tab, kennel) = (open_tab("/"), finished_game())
  store_kennel(tab, kennel)
  expect tab.has_text(css(".bulletin"), "All twelve homes have their dogs")
  tab.click("Town")
  expect tab.count(css(".lit")) == 12 and tab.count(css(".finale .figure")) == 12
  expect tab.has_text(css(".finale"), "a family of {kennel.dogs.size} dogs")
}

// Each label is whole, right under its own house, inside the street and clear of the next.
fn expect_labels_to_be_clear(tab: BrowserTab) {
  (houses, labels) =
    (tab.bounding_boxes(css(".lot > svg")), tab.bounding_boxes(css(".lot > svg + *")))
  frame = tab.bounding_box(css(".street-frame"))
  expect labels.size == 12 and not tab.overflows_horizontally(css("html, .lot > svg + *"))
  for i, label in labels {
    house = houses[i]
    expect (label.x + label.width / 2.0 - house.x - house.width / 2.0).abs() < 1.0
    expect (label.y - house.y - house.height).abs() < 1.0
    expect label.y + label.height < frame.y + frame.height
    expect (house.y - houses[0].y).abs() < 0.5 and (house.height - houses[0].height).abs() < 0.5
    expect i == 0 or labels[i - 1].x + labels[i - 1].width + 4.0 <= label.x
  }
}

test "long names in the first three homes can each be read" {
  set_time_limit(2m)
  (first, second) = each(("Sir Waggington", "Lady Marmalade"), ("WWWWWWWWWWWWWW", "MMMMMMMMMMMMMM"))
  var kennel = grown_kennel()
  for (id, name, resident) in [
    (1, first, Resident.bargee),
    (4, second, Resident.walker),
    (5, "Captain Wobble", :cat_owner),
  ] {
    kennel.edit_name(id, name, kennel.dogs[id].name)
    kennel.place(id, :resident(resident))
  }

  kennel.pass_month(0)
  tab = open_tab("/")
  store_kennel(tab, kennel)
  tab.click("Town")
  expect tab.texts(css(".lot"))[..4] == [first, second, "Captain Wobble", "Benny Crumb"]
  for width in [320, 390, 1280, 1920] {
    tab.resize(width, 800)
    expect_labels_to_be_clear(tab)
  }
}

// A name is drawn from one of these. They have the widest signs there are, and nowhere to break.
const alphabets: List<Text> = [
  "W",
  "MW ",
  "il",
  "Marmalade-",
  "‱Ǆ⸻",
  "﷽",
  "犬の名前",
  "m\u{a0}",
  "كلب",
]

test "any twelve names can each be read, on the street and under their photographs" {
  set_time_limit(3m)
  kennel = finished_game()
  var save = json.encode(kennel), rng = random.new(each(1, 2))
  for at, resident in Resident.all {
    id = kennel.dog_living_with(:resident(resident)) else panic("the game is finished")
    letters = alphabets[at % alphabets.size].chars.list()
    name = List.filled_by(longest_name, _ => "{letters[rng.below(letters.size)]}").join("")
    save = changed(save, "dogs.{id}.name", json.encode(name))
  }

  tab = open_tab("/")
  store_save(tab, save)
  tab.click("Town")
  expect tab.count(css(".lit")) == 12 and tab.count(css(".finale figcaption")) == 12
  for width in [320, 700, 1280, 1920] {
    tab.resize(width, 800)
    expect_labels_to_be_clear(tab)
    expect not tab.overflows_horizontally(css(".finale figcaption"))
  }
}

test "the residents' own names are clear of each other while they wait" {
  set_time_limit(2m)
  (tab, everyone) = (open_tab("/"), Resident.all.map(resident => home_of(resident, 0)))
  store_save(tab, changed(json.encode(Kennel()), "waiting", json.encode(everyone)))
  tab.resize(320, 800)
  tab.click("Town")
  expect tab.count(css(".unmet")) == 0
  expect_labels_to_be_clear(tab)
}
