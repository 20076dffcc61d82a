// What dogs are called. Two names are the same if they differ only in capitals, or in spaces at the
// ends. The claim that no move gives a dog another's name is on Kennel.
part of kennel

pub const longest_name = 14

const puppy_names: List<Text> = """
  Trestle Mop Noodle Thimble Gantry Crumpet Ladder Doily Trombone Pickle Easel Waffle
  Furlong Tassel Bobbin Parsnip Viaduct Nutmeg Hassock Quince Derrick Pudding Ribbon Toggle
  Oboe Teasel Cubit Muffin Heron Dumpling Bunting Radish Pylon Truffle Sprocket Clover
  """.words()
  .list()
  .map(word => Text(word))

// The first name in the list that's free. Once they've all been used, they come round with a
// number.
fn fresh_name(taken: [Text]) -> Text {
  claim every other in taken { name_key(other) != name_key(result) }

  keys = taken.map(name => name_key(name))
  var turn = 0
  loop {
    (name, round) = (puppy_names[turn % puppy_names.size], turn / puppy_names.size + 1)
    candidate = if round == 1 { name } else { "{name} {round}" }
    if not keys.has(name_key(candidate)) { return candidate }
    turn += 1
  }
}

expect fresh_name(["Trestle", "Noodle"]) == "Mop"
expect fresh_name(["trestle", " MOP "]) == "Noodle"
expect fresh_name(puppy_names) == "Trestle 2"

// The dog is in the kennel, and the name is its own or nobody's.
spec fn Kennel.may_be_called(self, id: DogId, name: Str) -> Bool {
  id < @dogs.size
    and not @dogs[id].is_placed()
    and (name_key(name) == name_key(@dogs[id].name)
      or every dog in @dogs { name_key(dog.name) != name_key(name) })
}

// Another dog that has this name, whatever its capitals and the spaces at its ends.
fn Kennel.namesake(self, id: DogId, name: Str) -> DogId? {
  claim match result {
    some(other) =>
      other < @dogs.size and other != id and name_key(@dogs[other].name) == name_key(name)
    none => every other, dog in @dogs { other == id or name_key(dog.name) != name_key(name) }
  }

  wanted = name_key(name)
  for other, dog in @dogs {
    if other != id and name_key(dog.name) == wanted { return other }
  }

  none
}

// The dog on whose account this name is refused. A dog's own never is, even if it shares it.
pub fn Kennel.rival_for(self, id: DogId, name: Str) -> DogId? {
  claim @dogs[id].is_placed() or (result is none) == @may_be_called(id, name)

  if name_key(name) == name_key(@dogs[id].name) { none } else { @namesake(id, name) }
}

// A name that's being typed. `old_name` is the dog's from before the edit.
pub data Draft { typed: Text, old_name: Text, is_held: Bool }

// A dog from an older save may share its name, and couldn't go back to that once it had another. So
// its draft is held until the edit ends, where any other dog's is saved at each key.
pub fn Kennel.draft_name(self, id: DogId, typed: Str, earlier: Draft?) -> Draft {
  name = @dogs[id].name
  Draft { typed, old_name: earlier?.old_name else name, is_held: @namesake(id, name) is not none }
}

// If what's typed is blank or taken, the dog goes back to the name that it had before the edit.
pub fn Kennel.edit_name(edit self, id: DogId, typed: Str, old_name: Str) {
  spec wanted = unicode.trim(typed)
  spec is_granted = not wanted.is_empty() and old @may_be_called(id, wanted)
  claim if is_granted { succeeds and @dogs[id].name == wanted }
  claim if fails { identical(self, old self) } else { is_granted or @dogs[id].name == old_name }

  if id >= @dogs.size { fail Refusal.not_here }
  name = unicode.trim(typed)
  is_usable = not name.is_empty() and @rival_for(id, name) is none
  @tend(id, :rename(if is_usable { name } else { old_name }))
}
