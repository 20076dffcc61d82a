// A dog's coat and markings, which have no bearing on how it grows.
import json { Json }
import random { Rng }

pub type Coat = ginger | chocolate | cream | slate | honey | russet | snow | lilac
pub type Marking = plain | spots | saddle | socks
pub data Looks { coat: Coat, marking: Marking }

pub Coat is Json
pub Marking is Json
pub Looks is Json

// Puppies mostly take after a parent, but now and then one is a surprise.
pub fn looks_from(first: Looks, second: Looks, edit rng: Rng) -> Looks {
  coats = [first.coat, second.coat, Coat.all[rng.below(Coat.all.size)]]
  markings = [first.marking, second.marking, Marking.all[rng.below(Marking.all.size)]]
  Looks { coat: coats[rng.below(coats.size)], marking: markings[rng.below(markings.size)] }
}
