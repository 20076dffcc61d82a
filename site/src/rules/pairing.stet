// Which dogs may be paired, and how much of the result the breeder gets to choose.
import random { Rng }
import ./dog { Dog, DogId }
import ./genes { Gene, all_genes }

pub const most_picks = 3
pub const litter_size = 2

pub type Side = first | second

// The parent that each picked gene is to come from. The other genes are left to chance.
pub type Picks = Map<Gene, Side>

// Tosses a coin for each gene that isn't picked, and returns those that the second parent gives.
pub fn toss(picks: Picks, edit rng: Rng) -> List<Gene> {
  claim every gene, side in picks { result.has(gene) == (side is :second) }

  var from_second = List<Gene>()
  for gene in all_genes {
    side = picks.get(gene) else Side.all[rng.below(2)]
    if side is :second { from_second.push(gene) }
  }

  from_second
}

pub table Unready | text: Str {
  growing         | "still growing"
  unmeasured      | "needs measuring"
  uncomfortable   | "bed or ramp is wrong"
}

pub spec fn is_ready_to_pair(dog: Dog) -> Bool {
  dog.is_grown() and (dog.is_placed() or (dog.is_measured() and dog.is_comfortable()))
}

// A dog that has a home can still come back for the afternoon, so no gene is ever lost to the town.
pub fn why_not_a_parent(dog: Dog) -> Unready? {
  claim (result is none) == is_ready_to_pair(dog)

  if not dog.is_grown() { return :growing }
  if dog.is_placed() { return none }
  if not dog.is_measured() { return :unmeasured }
  if not dog.is_comfortable() { return :uncomfortable }
  none
}

pub spec fn is_puppy_of(dog: Dog, parent: DogId) -> Bool {
  dog.parents is some(parents) and (parents.first == parent or parents.second == parent)
}

// They're the same dog, or a parent and its puppy, or they share even one parent.
pub spec fn are_too_close(dogs: [Dog], a: DogId, b: DogId) -> Bool {
  require a < dogs.size and b < dogs.size

  a == b
    or is_puppy_of(dogs[a], b)
    or is_puppy_of(dogs[b], a)
    or (dogs[a].parents is some(parents)
      and (is_puppy_of(dogs[b], parents.first) or is_puppy_of(dogs[b], parents.second)))
}

pub fn are_close_kin(dogs: [Dog], a: DogId, b: DogId) -> Bool {
  claim result == are_too_close(dogs, a, b)

  theirs = with_parents(dogs, b)
  with_parents(dogs, a).any(id => theirs.has(id))
}

fn with_parents(dogs: [Dog], id: DogId) -> List<DogId> {
  if dogs[id].parents is some(parents) { [id, parents.first, parents.second] } else { [id] }
}
