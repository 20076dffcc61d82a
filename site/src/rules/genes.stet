// A dog has eight growth genes: the ages at which each of four parts starts and stops growing.
import json { Json }

pub table Part | label: Str {
  legs         | "Legs"
  back         | "Back"
  ears         | "Ears"
  muzzle       | "Muzzle"
}

pub type Edge = start | stop
pub data Gene { part: Part, edge: Edge }

pub const all_genes: List<Gene> =
  Part.all.flat_map(part => Edge.all.map(edge => Gene { part, edge }))

// Ages are in months. Every start is before every stop, so any mix of two parents makes a dog.
pub const last_stop = 12
pub type Start = Int where 0 <= it <= 4
pub type Stop = Int where 5 <= it <= last_stop

pub data Schedule { start: Start, stop: Stop }
pub data Genes { legs: Schedule, back: Schedule, ears: Schedule, muzzle: Schedule }

pub Part is Json
pub Edge is Json
pub Gene is Json
pub Schedule is Json
pub Genes is Json

// Whether the part grows in the month that begins at this age.
pub fn Schedule.grows_at(self, age: Int) -> Bool { @start <= age < @stop }

pub fn Genes.schedule(self, part: Part) -> Schedule {
  match part {
    :legs => @legs
    :back => @back
    :ears => @ears
    :muzzle => @muzzle
  }
}

pub fn Genes.age(self, gene: Gene) -> Int {
  match gene.edge {
    :start => @schedule(gene.part).start
    :stop => @schedule(gene.part).stop
  }
}

// A dog is grown once its last part has stopped.
pub fn Genes.grown_at(self) -> Int {
  max(max(@legs.stop, @back.stop), max(@ears.stop, @muzzle.stop))
}

pub fn Genes.come_from(self, first: Genes, second: Genes) -> Bool {
  claim result == every gene in all_genes {
    @age(gene) == first.age(gene) or @age(gene) == second.age(gene)
  }

  Part.all.all(part => {
    (own, a, b) = (@schedule(part), first.schedule(part), second.schedule(part))
    (own.start == a.start or own.start == b.start) and (own.stop == a.stop or own.stop == b.stop)
  })
}

// The puppy has the second parent's copy of the genes that are listed, and the first's of the rest.
pub fn inherit(first: Genes, second: Genes, from_second: [Gene]) -> Genes {
  claim result.come_from(first, second)
  claim every gene: Gene {
    result.age(gene) == if from_second.has(gene) { second.age(gene) } else { first.age(gene) }
  }

  Genes {
    legs: inherit_part(:legs, first, second, from_second),
    back: inherit_part(:back, first, second, from_second),
    ears: inherit_part(:ears, first, second, from_second),
    muzzle: inherit_part(:muzzle, first, second, from_second),
  }
}

fn inherit_part(part: Part, first: Genes, second: Genes, from_second: [Gene]) -> Schedule {
  starter = if from_second.has(Gene { part, edge: :start }) { second } else { first }
  stopper = if from_second.has(Gene { part, edge: :stop }) { second } else { first }
  Schedule { start: starter.schedule(part).start, stop: stopper.schedule(part).stop }
}

// Each pair is a start and a stop.
pub fn Genes.new(
  legs: (Start, Stop),
  back: (Start, Stop),
  ears: (Start, Stop),
  muzzle: (Start, Stop),
) -> Genes {
  Genes {
    legs: Schedule { start: legs.0, stop: legs.1 },
    back: Schedule { start: back.0, stop: back.1 },
    ears: Schedule { start: ears.0, stop: ears.1 },
    muzzle: Schedule { start: muzzle.0, stop: muzzle.1 },
  }
}
