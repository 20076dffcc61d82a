// A dog's coat and name, which have no bearing on how it grows.
import json { Json }
import random { Rng }
import unicode { name_key }

pub type Coat = ginger | chocolate | cream | slate | honey | russet | snow | lilac
pub type Marking = plain | spots | saddle | socks
pub data Looks { coat: Coat, marking: Marking }

pub Coat is Json
pub Marking is Json
pub Looks is Json

// Puppies mostly take after a parent, but now and then one is a surprise.
pub fn looks_from(first: Looks, second: Looks, edit rng: Rng) -> Looks {
  coats = [first.coat, second.coat, Coat.all[rng.below(Coat.all.size)]]
  markings = [first.marking, second.marking, Marking.all[rng.below(Marking.all.size)]]
  Looks { coat: coats[rng.below(coats.size)], marking: markings[rng.below(markings.size)] }
}

pub const longest_name = 14

const names: List<Text> = """
  Trestle Mop Noodle Thimble Gantry Crumpet Ladder Doily Trombone Pickle Easel Waffle
  Furlong Tassel Bobbin Parsnip Viaduct Nutmeg Hassock Quince Derrick Pudding Ribbon Toggle
  Oboe Teasel Cubit Muffin Heron Dumpling Bunting Radish Pylon Truffle Sprocket Clover
  """.words()
  .list()
  .map(word => Text(word))

// The first name in the list that's free. Once they've all been used, they come round with a
// number.
pub fn fresh_name(taken: [Text]) -> Text {
  claim every other in taken { name_key(other) != name_key(result) }

  keys = taken.map(name => name_key(name))
  var turn = 0
  loop {
    (name, round) = (names[turn % names.size], turn / names.size + 1)
    candidate = if round == 1 { name } else { "{name} {round}" }
    if not keys.has(name_key(candidate)) { return candidate }
    turn += 1
  }
}

expect fresh_name(["Trestle", "Noodle"]) == "Mop"
expect fresh_name(["trestle", " MOP "]) == "Noodle"
expect fresh_name(names) == "Trestle 2"
