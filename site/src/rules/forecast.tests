// Forecasts, against a slow model that grows every puppy there could be, and against real puppies.
import random
import ./care { Care }
import ./dog { DogId }
import ./genes { Genes, all_genes, inherit }
import ./households { home_of, newcomer_for }
import ./hurdles { Fixture }
import ./kennel { Kennel }
import ./notebook { notes_on, timing }
import ./pairing { Picks, Side }
import ./residents { Resident }

const trestle: DogId = 6

// Trestle has random parents and picks, and has been fed, measured and refitted at random.
fn with_a_puppy(seed: Int) -> Kennel {
  var kennel = Kennel(), picks = Picks(), rng = random.new(seed)
  for gene in rng.sample(all_genes, rng.below(4)) { picks[gene] = Side.all[rng.below(2)] }
  first = rng.below(4)
  kennel.pair(first, (first + rng.between(1, 3)) % 4, picks, seed)
  for _ in 0..rng.below(kennel.dogs[trestle].genes.grown_at()) {
    kennel.pass_month(0)
    if rng.below(4) == 0 { kennel.measure_and_refit() }
    kennel.tend(trestle, :set_care(Care {
      ..kennel.dogs[trestle].care,
      diet: Diet.all[rng.below(3)],
    }))
  }

  kennel
}

// Of the 256 ways that the coins could fall, these are the ones that the growth chart allows.
fn possible_genes(kennel: Kennel) -> List<Genes> {
  parents = kennel.dogs[trestle].parents else panic("Trestle was bred")
  tosses = List.filled_by(256, coins => {
    from_second =
      all_genes.filter(gene => (coins >> (2 * Int(gene.part) + Int(gene.edge))) % 2 == 1)
    inherit(kennel.dogs[parents.first].genes, kennel.dogs[parents.second].genes, from_second)
  })

  tosses.filter(genes => Part.all.all(part => {
    (bar, real) = (timing(kennel.dogs, trestle, part), genes.schedule(part))
    [bar.start.early, bar.start.late].has(real.start)
      and [bar.stop.early, bar.stop.late].has(real.stop)
  }))
}

fn possible_ends(kennel: Kennel, genes: Genes, diet: Diet) -> List<Body> {
  dog = kennel.dogs[trestle]
  var bodies: List<Body> = [dog.taped()]
  for age in dog.measured_at..12 {
    meals = Diet.all.filter(meal => meal == diet or age < kennel.month - dog.born)
    bodies =
      Set.of(bodies.flat_map(body => meals.map(meal => body.a_month_on(genes, age, meal)))).keys()
  }

  bodies
}

fn Span.just_holds(self, sizes: [Int]) -> Bool { sizes.min() == @least and sizes.max() == @most }

test "a forecast is exactly as wide as the tape and the chart leave it" (seed: Int, diet: Diet) {
  kennel = with_a_puppy(seed)
  notes = notes_on(kennel.dogs, trestle)
  ends = Set.of(possible_genes(kennel)).keys().flat_map(genes => possible_ends(kennel, genes, diet))
  for part in Part.all {
    expect bone_forecast(notes, part, diet).just_holds(ends.map(body => body.bone(part)))
  }

  for fixture in Fixture.all {
    span = measure_forecast(notes, fixture.measure, diet)
    expect span.just_holds(ends.map(body => body.measure(fixture.measure)))
    for cm in [
      max(0, span.least - 1),
      span.least,
      max(0, span.most - 1),
      span.most,
      span.most + 1,
    ] {
      hurdle = Hurdle { fixture, cm }
      passing = ends.count(body => hurdle.passes(body))
      expect (verdict(notes, hurdle, diet) is :will_pass) == (passing == ends.size)
      expect (verdict(notes, hurdle, diet) is :will_fail) == (passing == 0)
    }
  }
}

test "a real puppy that's kept comfortable ends inside its forecast" (seed: Int) {
  var kennel = with_a_puppy(seed)
  (notes, diet) = (notes_on(kennel.dogs, trestle), kennel.dogs[trestle].care.diet)
  while not kennel.dogs[trestle].is_grown() {
    kennel.measure_and_refit()
    kennel.pass_month(0)
  }

  for part in Part.all {
    span = bone_forecast(notes, part, diet)
    expect span.least <= kennel.dogs[trestle].body().bone(part) <= span.most
  }
}

test "a puppy's chance is the share of the possible tosses that would suit" (
  seed: Int,
  diet: Diet,
) {
  var kennel = with_a_puppy(seed), rng = random.new(seed)
  kennel.tend(trestle, :measure)
  ends = possible_genes(kennel).flat_map(genes => possible_ends(kennel, genes, diet))
  close_fit = newcomer_for(ends[0], 0, 0, edit rng)
  for home in Resident.all.map(resident => home_of(resident, 0)) + [close_fit] {
    suited = ends.count(body => home.accepts(body))
    percent = if suited == 0 { 0 } else { max(1, 100 * suited / ends.size) }
    expect chance_of_suiting(notes_on(kennel.dogs, trestle), home, diet) == percent
  }
}

test "a wait is exactly as wide as the chart leaves it, for a puppy that's still growing" (
  seed: Int,
) {
  var kennel = with_a_puppy(seed)
  while not kennel.dogs[trestle].is_grown() {
    age = kennel.month - kennel.dogs[trestle].born
    waits = possible_genes(kennel).map(genes => genes.grown_at() - age)
    wait = months_to_go(notes_on(kennel.dogs, trestle))
    expect wait.just_holds(waits.filter(months => months > 0))
    kennel.pass_month(0)
  }
}

test "an unmeasured puppy's wait narrows as it outlasts each month at which it could have stopped" {
  var kennel = Kennel(), waits = List<Text>()
  for _ in 0..12 {
    waits.push(months_to_go(notes_on(kennel.dogs, 4)).in_months())
    kennel.pass_month(0)
  }

  expect waits[..7]
    == ["5–12", "4–11", "3–10", "2–9", "1–8", "2–7", "1–6"].map(range => "{range} months")
  expect waits[7..] == ["5 months", "4 months", "3 months", "2 months", "1 month"]
}
