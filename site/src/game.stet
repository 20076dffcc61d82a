// The kennel that's being played, which is saved in the browser. Every change goes through here.
import storage
import widgets/toasts
import ./art/pose { Shape, eased, shape_of }
import ./frames
import ./rules/dog { Chore, DogId }
import ./rules/households { Who }
import ./rules/kennel { Kennel, Refusal }
import ./rules/pairing { Picks, litter_size }

const stretch_time = 0.6

live store = storage.slot("kennel", Kennel())

pub live kennel = @store.value
pub live dogs = @kennel.dogs
pub live is_save_unreadable = @store.is_unreadable
pub live boarders = @kennel.boarders()

// When a month passes, the dogs are drawn stretching from these shapes to their new ones.
var earlier_shapes: List<Shape> = []
var stretch = 1.0

pub fn drawn_shape(id: DogId) -> Shape {
  now = shape_of(@dogs[id].body())
  if @stretch == 1.0 { return now }
  earlier = @earlier_shapes.get(id) else now
  earlier + (now - earlier) * @stretch
}

fn new_seed() -> Int { Random.below(1 << 48) }

pub action pass_month() {
  restart if running

  @earlier_shapes = List.filled_by(@dogs.size, id => drawn_shape(id))
  seed = new_seed()
  @store.change(it => it.pass_month(seed))
  await frames.play(stretch_time, stretch_time, seconds => @stretch = eased(seconds / stretch_time))
}

pub fn tend(id: DogId, chore: Chore) {
  @store.change(it => it.tend(id, chore)) catch refusal { explain(refusal) }
}

// Returns the elder twin.
pub fn pair(first: DogId, second: DogId, picks: Picks) -> DogId? {
  seed = new_seed()
  @store.change(it => it.pair(first, second, picks, seed)) catch refusal {
    explain(refusal)
    return none
  }

  @dogs.size - litter_size
}

// Returns whether the dog has moved in.
pub fn place(id: DogId, who: Who) -> Bool {
  @store.change(it => it.place(id, who)) catch refusal {
    explain(refusal)
    return false
  }

  true
}

pub fn start_again() { @store.set(Kennel()) }

// The screens offer only what's allowed, so this is seen when another tab has got there first.
fn explain(refusal: Refusal) { toasts.show(refusal.text, kind: :warning) }
