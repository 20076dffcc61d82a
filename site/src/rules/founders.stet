// The dogs that a new kennel starts with.
import ./dog { Dog, Parents }
import ./genes { Gene, Genes, inherit, last_stop }
import ./looks { Looks }

pub const founder_count = 4
pub const founders_born = -24

// For each part, one founder starts it at birth and another keeps it growing for the whole year.
// None does both, so the oddest dogs all have to be bred.
const marigold = Genes((4, 12), (2, 5), (3, 5), (0, 5))
const bolster = Genes((3, 5), (4, 12), (0, 5), (3, 6))
const duchess = Genes((0, 5), (3, 7), (4, 12), (4, 5))
const spindle = Genes((3, 7), (0, 5), (4, 7), (4, 12))

// Marigold and Duchess have just had twins, whose legs show what two genes can do.
pub fn first_dogs() -> List<Dog> {
  twins = Parents { first: 0, second: 2, chosen: [] }
  pip = inherit(marigold, duchess, [Gene { part: :legs, edge: :start }])
  button = inherit(duchess, marigold, [
    Gene { part: :legs, edge: :start },
    Gene { part: :back, edge: :stop },
  ])
  [
    founder("Marigold", marigold, Looks { coat: :honey, marking: :socks }),
    founder("Bolster", bolster, Looks { coat: :russet, marking: :saddle }),
    founder("Duchess", duchess, Looks { coat: :snow, marking: :spots }),
    founder("Spindle", spindle, Looks { coat: :slate, marking: :plain }),
    Dog("Pip", twins, pip, Looks { coat: :ginger, marking: :spots }, 0),
    Dog("Button", twins, button, Looks { coat: :cream, marking: :saddle }, 0),
  ]
}

fn founder(name: Str, genes: Genes, looks: Looks) -> Dog {
  claim result.parents is none and result.genes == genes and not result.is_placed()
  claim result.is_grown() and result.born == founders_born and result.meant_for is none

  var dog = Dog(name, none, genes, looks, founders_born)
  for age in 0..last_stop {
    invariant dog.is_grown() or dog.months_grown() == age

    dog.grow()
    dog.tend(:measure)
    dog.tend(:refit)
  }

  dog
}
