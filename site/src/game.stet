// The kennel that's being played, which is saved in the browser. Every change goes through here.
import storage
import widgets/toasts
import ./art/pose { Shape, eased, shape_of }
import ./frames
import ./rules/dog { Chore, DogId }
import ./rules/households { Who }
import ./rules/kennel { Kennel, Move }
import ./rules/pairing { Picks, litter_size }
import ./rules/residents { Resident }

const stretch_time = 0.6

// The :unsent area is the one that outlasts a crash. Earlier versions saved in :local, and that
// kennel stands in while there's none here that can be read.
live earlier_store = storage.slot("kennel", Kennel())
live store = storage.slot("kennel", @earlier_store.value, area: :unsent)

pub live kennel = @store.value
pub live dogs = @kennel.dogs
pub live boarders = @kennel.boarders()

pub live is_save_unreadable =
  @store.is_unreadable or (@store.found is none and @earlier_store.is_unreadable)

// A tab that was already open keeps the last kennel that it could read.
pub live has_earlier_save = @store.found is not none or @earlier_store.found is not none

// Whatever remembers a dog by its id has to forget it when this changes.
pub live stamp = @kennel.stamp

// When a month passes, the dogs are drawn stretching from these shapes to their new ones.
var earlier_shapes: List<Shape> = []
var stretch = 1.0

pub fn drawn_shape(id: DogId) -> Shape {
  now = shape_of(@dogs[id].body())
  if @stretch == 1.0 { return now }
  earlier = @earlier_shapes.get(id) else now
  earlier + (now - earlier) * @stretch
}

fn new_seed() -> Int { Random.below(1 << 48) }

// Returns false if the move is refused. The screens offer only what's allowed, so that happens when
// another tab has got there first.
fn play(move: Move) -> Bool {
  seen = @stamp
  @store.change(it => it.play(move, seen)) catch refusal {
    toasts.show(refusal.text, kind: :warning)
    return false
  }

  true
}

pub action pass_month() {
  restart if running

  @earlier_shapes = List.filled_by(@dogs.size, id => drawn_shape(id))
  _ = play(:pass_month(new_seed()))
  await frames.play(stretch_time, stretch_time, seconds => @stretch = eased(seconds / stretch_time))
}

pub fn tend(id: DogId, chore: Chore) { _ = play(:tend(id, chore)) }

pub fn measure_and_refit() { _ = play(:measure_and_refit) }

pub fn edit_name(id: DogId, typed: Str, old_name: Str) { _ = play(:edit_name(id, typed, old_name)) }

// Returns the elder twin.
pub fn pair(first: DogId, second: DogId, picks: Picks, meant_for: Resident?) -> DogId? {
  if play(:pair(first, second, picks, new_seed(), meant_for)) {
    @dogs.size - litter_size
  } else {
    none
  }
}

// Returns whether the dog has moved in.
pub fn place(id: DogId, who: Who) -> Bool { play(:place(id, who)) }

pub fn start_again() {
  @store.set(Kennel(stamp: new_seed()))
  _ = Storage.set(:local, "kennel", none)
}
