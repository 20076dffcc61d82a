// A patient breeder, who plays by the rules until every resident has a dog.
import ../rules/body { Diet, grown_on }
import ../rules/dog { DogId }
import ../rules/genes { Genes, Part, Schedule, all_genes }
import ../rules/households { Household }
import ../rules/kennel { Kennel }
import ../rules/pairing { Picks, most_picks }
import ./kennels { raise_and_place_everyone }

// Genes that the founders have between them, and a diet, that would suit the household.
fn plan_for(household: Household, kennel: Kennel) -> (Genes, Diet) {
  founders = kennel.dogs.filter(dog => dog.parents is none).map(dog => dog.genes)
  options = Part.all.map(part => schedules(part, founders))
  for legs in options[0] {
    for back in options[1] {
      for ears in options[2] {
        for muzzle in options[3] {
          genes = Genes { legs, back, ears, muzzle }
          diet =
            Diet.all.first_where(diet => household.accepts(grown_on(diet, genes))) else continue
          return (genes, diet)
        }
      }
    }
  }

  panic("no dog could suit this household")
}

// One schedule for each length of time that the part could grow for.
fn schedules(part: Part, founders: [Genes]) -> List<Schedule> {
  all = founders.flat_map(a => founders.map(b => Schedule {
    start: a.schedule(part).start,
    stop: b.schedule(part).stop,
  }))

  Map.of(all, schedule => (schedule.stop - schedule.start, schedule)).values()
}

// The pair that has most of the wanted genes between them, and then most of them in common.
fn best_pair(kennel: Kennel, wanted: Genes) -> (DogId, DogId) {
  has = kennel.dogs.map(dog => all_genes.map(gene => dog.genes.age(gene) == wanted.age(gene)))
  var best = (0, 0, 0)
  for a in 0..kennel.dogs.size {
    for b in 0..a {
      var score = 0
      for at in 0..all_genes.size {
        if has[a][at] or has[b][at] {
          score += if has[a][at] == has[b][at] { 11 } else { 10 }
        }
      }

      if score >= best.0 and kennel.why_not_pair(a, b) is none { best = (score, a, b) }
    }
  }

  (best.1, best.2)
}

fn breed_toward(edit kennel: Kennel, wanted: Genes) {
  (first, second) = best_pair(kennel, wanted)
  var picks = Picks()
  for gene in all_genes {
    (a, b) = (kennel.dogs[first].genes.age(gene), kennel.dogs[second].genes.age(gene))
    if a == b or picks.size == most_picks { continue }
    if a == wanted.age(gene) { picks[gene] = :first }
    if b == wanted.age(gene) { picks[gene] = :second }
  }

  kennel.pair(first, second, picks, kennel.month)
}

pub fn finished_game() -> Kennel {
  var kennel = Kennel()
  raise_and_place_everyone(edit kennel, :regular)
  loop {
    household =
      kennel.waiting.first_where(household => household.who is :resident(_)) else return kennel
    (wanted, diet) = plan_for(household, kennel)
    while kennel.dog_living_with(household.who) is none {
      if kennel.dogs.size > 150 { panic("the breeder is getting nowhere") }
      breed_toward(edit kennel, wanted)
      raise_and_place_everyone(edit kennel, diet)
    }
  }
}
