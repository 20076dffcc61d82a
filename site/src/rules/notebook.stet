// What the breeder knows of a dog's genes. One that was left to chance could be either parent's,
// until the dog is measured at an age that tells the two apart.
import ./body { Body }
import ./dog { Dog, DogId }
import ./genes { Edge, Gene, Genes, Part, Schedule }

// The two ages that a gene could be, which are the same once it's known.
pub data Guess { early: Int, late: Int }

// When a part grows, as its bar on the growth chart shows.
pub data Timing { start: Guess, stop: Guess }
pub type Outlook = growing | maybe | resting

pub fn either(a: Int, b: Int) -> Guess { Guess { early: min(a, b), late: max(a, b) } }

fn guess(dogs: [Dog], id: DogId, gene: Gene) -> Guess {
  dog = dogs[id]
  known = either(dog.genes.age(gene), dog.genes.age(gene))
  parents = dog.parents else return known
  open = either(dogs[parents.first].genes.age(gene), dogs[parents.second].genes.age(gene))
  if parents.chosen.has(gene) or dog.measured_at >= open.early { known } else { open }
}

pub fn timing(dogs: [Dog], id: DogId, part: Part) -> Timing {
  Timing {
    start: guess(dogs, id, Gene { part, edge: :start }),
    stop: guess(dogs, id, Gene { part, edge: :stop }),
  }
}

// Whether the part grows in the month that begins at this age.
pub fn Timing.outlook(self, age: Int) -> Outlook {
  if @start.late <= age < @stop.early { return :growing }
  if @start.early <= age < @stop.late { :maybe } else { :resting }
}

fn Guess.words(self) -> Text {
  if @early == @late { "{@early}" } else { "{@early} or {@late}" }
}

pub fn Timing.words(self) -> Text { "from {@start.words()} until {@stop.words()} months" }

// All that the tape and the growth chart tell of a puppy. A forecast is given this and not the dog,
// so it can't give anything else away.
pub data Notes {
  age: Size,
  taped: Body,
  taped_at: Size,
  // Its genes if every open one falls for less growth, and if every one falls for more.
  shortest: Genes,
  longest: Genes,
}

pub fn notes_on(dogs: [Dog], id: DogId) -> Notes {
  dog = dogs[id]
  Notes {
    age: dog.months_grown(),
    taped: dog.taped(),
    taped_at: dog.measured_at,
    shortest: charted(dogs, id, bar => Schedule { start: bar.start.late, stop: bar.stop.early }),
    longest: charted(dogs, id, bar => Schedule { start: bar.start.early, stop: bar.stop.late }),
  }
}

fn charted(dogs: [Dog], id: DogId, schedule: fn(Timing) -> Schedule) -> Genes {
  Genes {
    legs: schedule(timing(dogs, id, :legs)),
    back: schedule(timing(dogs, id, :back)),
    ears: schedule(timing(dogs, id, :ears)),
    muzzle: schedule(timing(dogs, id, :muzzle)),
  }
}

pub proof fn notes_hold_only_the_tape_and_chart(
  dogs: [Dog],
  id: DogId,
  others: [Dog],
  other: DogId,
) {
  require id < dogs.size and other < others.size
  require dogs[id].months_grown() == others[other].months_grown()
  require dogs[id].measured_at == others[other].measured_at
    and dogs[id].taped() == others[other].taped()
  require every part: Part { timing(dogs, id, part) == timing(others, other, part) }
  claim if notes_on(dogs, id) returns these and notes_on(others, other) returns those {
    these == those
  }
}

// Which parent gave each of a part's two genes. A founder has no parents on record.
pub fn provenance(dogs: [Dog], id: DogId, part: Part) -> Text? {
  parents = try dogs[id].parents
  givers = Edge.all.map(edge => {
    gene = Gene { part, edge }
    giver(guess(dogs, id, gene), gene, dogs[parents.first], dogs[parents.second])
  })

  "{part.label}: start {givers[0]}, stop {givers[1]}"
}

fn giver(age: Guess, gene: Gene, first: Dog, second: Dog) -> Text {
  if age.early != age.late { return "not known yet" }
  if first.genes.age(gene) == second.genes.age(gene) { return "as in both parents" }
  "from {if age.early == first.genes.age(gene) { first.name } else { second.name }}"
}
