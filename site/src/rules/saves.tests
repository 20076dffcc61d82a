// Which saves are read, and which are set aside. Each damaged one is a real save with one change.
import json
import random
import ../testing/edited_saves { changed, real_save, save_with }
import ../testing/random_play { play_at_random }
import ./dog { Home }
import ./households { home_of, newcomer_for }
import ./kennel { Kennel }

fn is_read(path: Str, value: Str) -> Bool {
  json.try_decode<Kennel>(save_with(path, value)) is not none
}

test "a save from the first version is read whole" {
  expect json.encode(json.decode<Kennel>(real_save)) == json.parse(real_save).tree().json()
}

test "a save in which a bone has shrunk is set aside" {
  expect is_read("dogs.2.history.12.legs", "34")
  expect not is_read("dogs.2.history.12.legs", "33")
}

test "a save in which a dog doesn't fit its home is set aside" {
  expect is_read("dogs.0.home.household.hurdles.0.cm", "78")
  expect not is_read("dogs.0.home.household.hurdles.0.cm", "77")
}

test "a save with no dogs, or with a bred dog that has no parents, is set aside" {
  expect not is_read("dogs", "[]")
  expect not is_read("dogs.4.parents", "null")
}

test "a save in which a resident's list isn't their own is set aside" {
  list = each("dogs.1.home.household.hurdles", "waiting.0.hurdles")
  expect not is_read(list, "[]")
  expect not is_read("{list}.1.cm", "47")
}

test "a save in which a newcomer lacks a doorway, a step or a reach is set aside" {
  expect not is_read("dogs.0.home.household.hurdles", "[]")
  expect is_read("waiting.4.hurdles.0.fixture", `"cat_flap"`)
  expect not is_read("waiting.4.hurdles.0.fixture", `"stairs"`)
}

test "a save in which a household waits twice, or waits with a dog at home, is set aside" {
  expect is_read("waiting.0", json.encode(home_of(:mayor, 0)))
  expect not is_read("waiting.0", json.encode(home_of(:baker, 0)))
  expect not is_read("waiting.0", json.encode(home_of(:bargee, 0)))
  expect not is_read("waiting.4.who.newcomer", "0")
}

test "a save is set aside if a dog is meant for somebody, but is placed or they aren't waiting" {
  expect is_read("dogs.6.meant_for", `"walker"`)
  expect not is_read("dogs.0.meant_for", `"walker"`)
  expect not is_read("dogs.6.meant_for", each(`"bargee"`, `"mayor"`))
}

// A newcomer's home that Duchess (2) fits.
fn home_for_duchess(number: Size) -> Text {
  var rng = random.new(0)
  body = Kennel().dogs[2].body()
  json.encode(Home { household: newcomer_for(body, number, 1, edit rng), since: 1 })
}

test "a save in which a household has two dogs is set aside" {
  number = each(0, 1)
  save = changed(save_with("waiting", "[]"), "dogs.2.home", home_for_duchess(number))
  expect (json.try_decode<Kennel>(save) is none) == (number == 0)
}

test "a save that would give two newcomers one number is set aside" {
  expect not is_read("newcomers_so_far", "2")
  expect not is_read("dogs.0.home.household.who.newcomer", "3")
}

test "a save with a body that its genes and meals couldn't give is set aside" {
  expect is_read("dogs.6.history.4", `{"legs":11,"back":52,"ears":5,"muzzle":3}`)
  expect not is_read("dogs.6.history.4", `{"legs":11,"back":48,"ears":5,"muzzle":3}`)
  expect not is_read("dogs.6.history.4.ears", "8")

  // Next month would panic on this one.
  expect not is_read("dogs.6.history.4.back", "1000")
}

test "a save in which a puppy's growth doesn't match its age is set aside" {
  expect not is_read("dogs.6.born", each("8", "10"))
  expect not is_read("dogs.2.born", "14")
}

test "a save with a ninth dog in the kennel is set aside" {
  var save = json.parse(real_save).tree()
  mop = save.at("dogs").item(7).tree()
  for boarders in 7..=9 {
    expect save.push_at(["dogs"], mop)
    expect (json.try_decode<Kennel>(save.json()) is none) == (boarders == 9)
  }
}

test "a save with an odd number in it is either set aside, or can be played on" {
  path = each(
    "month",
    "newcomers_so_far",
    "dogs.2.born",
    "dogs.2.measured_at",
    "dogs.2.care.bed",
    "dogs.6.care.ramp",
    "dogs.6.parents.first",
    "dogs.6.genes.legs.stop",
    "dogs.2.history.12.back",
    "dogs.0.home.since",
    "waiting.4.arrived",
    "waiting.4.hurdles.0.cm",
    "waiting.4.who.newcomer",
  )
  number = each(Int.min_value(), -1, 0, 1, 13, 1000, 1 << 56, Int.max_value())
  var kennel = json.try_decode<Kennel>(save_with(path, "{number}")) else return
  play_at_random(edit kennel, 200, 1)
  expect json.try_decode<Kennel>(json.encode(kennel)) == kennel
}

test "a save with a count or a date that the calendar rules out is set aside" {
  // Each of these would have led to a panic.
  expect not is_read("newcomers_so_far", "{1 << 56}")
  expect not is_read("dogs.2.born", "{Int.min_value()}")
  expect not is_read("dogs.0.home.since", "{Int.max_value()}")
}
