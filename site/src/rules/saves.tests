// Which saves are read, and which are set aside. Each damaged one is a real save with one change.
import json
import ./kennel { Kennel }

// The game's first version wrote this, in its fourteenth month. Marigold (0) lives with a newcomer
// and Bolster (1) with Captain Okafor. Trestle (6) and Mop (7) are four months old.
const real_save: [u8] = embed "first_version_save.json"

// A path such as "dogs.1.name" says where the JSON value goes.
pub fn save_with(path: Str, value: Str) -> Text {
  var save = json.parse(real_save).tree()
  if not save.put_at(path.split('.').list(), json.parse(value).tree()) { panic("no such path") }
  save.json()
}

fn is_read(path: Str, value: Str) -> Bool {
  json.try_decode<Kennel>(save_with(path, value)) is not none
}

test "a save from the first version is read whole" {
  expect json.encode(json.decode<Kennel>(real_save)) == json.parse(real_save).tree().json()
}

test "a save in which a bone has shrunk is set aside" {
  expect is_read("dogs.2.history.12.legs", "34")
  expect not is_read("dogs.2.history.12.legs", "33")
}

test "a save in which a dog doesn't fit its home is set aside" {
  expect is_read("dogs.0.home.household.hurdles.0.cm", "78")
  expect not is_read("dogs.0.home.household.hurdles.0.cm", "77")
}

test "a save with no dogs, or with a bred dog that has no parents, is set aside" {
  expect not is_read("dogs", "[]")
  expect not is_read("dogs.4.parents", "null")
}

test "a save in which a resident's list isn't their own is set aside" {
  list = each("dogs.1.home.household.hurdles", "waiting.0.hurdles")
  expect not is_read(list, "[]")
  expect not is_read("{list}.1.cm", "47")
}

test "a save in which a newcomer lacks a doorway, a step or a reach is set aside" {
  expect not is_read("dogs.0.home.household.hurdles", "[]")
  expect is_read("waiting.4.hurdles.0.fixture", `"cat_flap"`)
  expect not is_read("waiting.4.hurdles.0.fixture", `"stairs"`)
}
