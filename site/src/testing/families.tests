// Large families, bred by the rules, for tests that need a long record.
import random
import ../rules/dog { DogId }
import ../rules/kennel { Kennel }
import ../rules/pairing { Picks }
import ./kennels { raise_and_place_everyone }

// Each line is a generation's parents, from the second's to the seventh's. The founders (0 to 3)
// are paired with dogs of the third (12 to 19), the fourth (20 to 27) and the sixth.
const matches: List<List<(DogId, DogId)>> = [
  [(1, 3), (0, 1), (2, 3)],
  [(4, 6), (5, 3), (8, 10), (7, 0)],
  [(12, 0), (14, 16), (1, 15), (18, 11)],
  [(20, 3), (2, 22), (24, 26), (21, 10)],
  [(28, 30), (32, 13), (34, 25), (28, 30)],
  [(36, 1), (38, 40)],
]

pub fn family_of_48() -> Kennel {
  var kennel = Kennel()
  for generation in matches {
    raise_and_place_everyone(edit kennel, :regular)
    for (first, second) in generation { kennel.pair(first, second, Picks(), kennel.dogs.size) }
  }

  kennel
}

// Any two dogs may be paired, so some lines reach across many generations.
pub fn random_family(size: Int, seed: Int) -> Kennel {
  var kennel = Kennel(), rng = random.new(seed)
  while kennel.dogs.size < size {
    if not kennel.has_room_for_litter() { raise_and_place_everyone(edit kennel, :regular) }
    (first, second) = (rng.below(kennel.dogs.size), rng.below(kennel.dogs.size))
    if kennel.why_not_pair(first, second) is none {
      kennel.pair(first, second, Picks(), rng.below(1 << 48))
    }
  }

  kennel
}
