// When a growing puppy will be grown, and how it could end up if it's kept comfortable on one diet.
import ./body { Body, Diet, Measure, is_one_month, monthly_gain }
import ./dog { Dog, DogId }
import ./formula { Formula, Sign, bone_formula, measure_formula }
import ./genes { Genes, Part, last_stop }
import ./households { Household }
import ./hurdles { Hurdle }
import ./kennel { Kennel }
import ./notebook { Notes, notes_on }
import ./odds { Plan, percent_of }
import ./pairing { Picks }
import ./span { Span }

fn part_change(notes: Notes, part: Part, sign: Sign, age: Size, meal: Diet) -> Span {
  change = sign * monthly_gain(part, meal)
  a = if notes.shortest.schedule(part).grows_at(age) { change } else { 0 }
  b = if notes.longest.schedule(part).grows_at(age) { change } else { 0 }
  Span { least: min(a, b), most: max(a, b) }
}

fn meal_change(notes: Notes, formula: Formula, age: Size, meal: Diet) -> Span {
  claim every dog: Dog {
    if dog.genes.come_from(notes.shortest, notes.longest) and grew_on(dog, meal, age) {
      result.has(formula.of(body_at(dog, age + 1)) - formula.of(body_at(dog, age)))
    }
  }

  part_change(notes, :legs, formula.legs, age, meal)
    .plus(part_change(notes, :back, formula.back, age, meal))
    .plus(part_change(notes, :ears, formula.ears, age, meal))
    .plus(part_change(notes, :muzzle, formula.muzzle, age, meal))
}

// A month that has gone by since the last measurement may have been any meal.
fn month_change(notes: Notes, formula: Formula, age: Size, diet: Diet) -> Span {
  claim every dog: Dog {
    if could_become(notes, dog, diet) {
      result.has(formula.of(body_at(dog, age + 1)) - formula.of(body_at(dog, age)))
    }
  }

  if age >= notes.age { return meal_change(notes, formula, age, diet) }
  meal_change(notes, formula, age, :light)
    .or_else(meal_change(notes, formula, age, :regular))
    .or_else(meal_change(notes, formula, age, :hearty))
}

// A figure is forecast whole, and not from its bones' own spans, since parts that grow in the same
// month share a meal.
fn forecast(notes: Notes, formula: Formula, diet: Diet) -> Span {
  claim every dog: Dog {
    if could_become(notes, dog, diet) { result.has(formula.of(dog.body())) }
  }

  taped = formula.of(notes.taped)
  var span = Span { least: taped, most: taped }
  for age in notes.taped_at..last_stop {
    invariant every dog: Dog {
      if could_become(notes, dog, diet) { span.has(formula.of(body_at(dog, age))) }
    }

    span = span.plus(month_change(notes, formula, age, diet))
  }

  span
}

pub fn bone_forecast(notes: Notes, part: Part, diet: Diet) -> Span {
  forecast(notes, bone_formula(part), diet)
}

pub fn measure_forecast(notes: Notes, measure: Measure, diet: Diet) -> Span {
  span = forecast(notes, measure_formula(measure), diet)

  // Ears and noses stop at the floor.
  Span { least: max(0, span.least), most: max(0, span.most) }
}

pub table Verdict | label: Str {
  will_pass       | "will pass"
  might_pass      | "might pass"
  will_fail       | "will fail"
}

pub fn verdict(notes: Notes, hurdle: Hurdle, diet: Diet) -> Verdict {
  span = measure_forecast(notes, hurdle.fixture.measure, diet)
  match hurdle.fixture.bound {
    :at_most if span.most <= hurdle.cm => :will_pass
    :at_most if span.least > hurdle.cm => :will_fail
    :at_least if span.least >= hurdle.cm => :will_pass
    :at_least if span.most < hurdle.cm => :will_fail
    else => :might_pass
  }
}

// Each open gene is a fair toss. Past meals have no odds, so this needs this month's measurement.
pub fn chance_of_suiting(notes: Notes, household: Household, diet: Diet) -> Int? {
  if notes.taped_at != notes.age { return none }
  outcomes = genes_allowed_by(notes)
  percent_of(
    outcomes.count(genes => household.accepts(grown_from(notes, genes, diet))),
    outcomes.size,
  )
}

// These are all equally likely. A known gene is the same in `shortest` and `longest`, and an open
// one has one of its two ages in each. So the genes that the puppy could have are just those that
// two imaginary parents with those schedules could pass on, with nothing picked.
fn genes_allowed_by(notes: Notes) -> List<Genes> {
  Plan { first: notes.shortest, second: notes.longest, picks: Picks() }.outcomes()
}

fn grown_from(notes: Notes, genes: Genes, diet: Diet) -> Body {
  var body = notes.taped
  for age in notes.taped_at..last_stop { body = body.a_month_on(genes, age, diet) }

  body
}

// How long a puppy that's still growing has to go. It's a range while an open gene could change the
// answer, since the real month would give that gene away.
pub fn months_to_go(notes: Notes) -> Span {
  most = notes.longest.grown_at() - notes.age
  if notes.shortest.grown_at() > notes.age {
    return Span { least: notes.shortest.grown_at() - notes.age, most }
  }

  // It has outlasted all the early stops, so some part is going on until its late one.
  var least = most
  for part in Part.all {
    wait = notes.longest.schedule(part).stop - notes.age
    if wait > 0 { least = min(least, wait) }
  }

  Span { least, most }
}

spec fn body_at(dog: Dog, age: Int) -> Body {
  require age >= 0

  dog.history[min(age, dog.months_grown())]
}

spec fn grew_on(dog: Dog, meal: Diet, age: Size) -> Bool {
  is_one_month(body_at(dog, age), body_at(dog, age + 1), dog.genes, age, meal)
}

// The dog is grown, and ate this diet in every month from that age on.
spec fn was_raised_on(dog: Dog, diet: Diet, since: Size) -> Bool {
  dog.is_grown() and every age in since..dog.months_grown() { grew_on(dog, diet, age) }
}

spec fn could_become(notes: Notes, dog: Dog, diet: Diet) -> Bool {
  was_raised_on(dog, diet, notes.age)
    and dog.history.get(notes.taped_at) == notes.taped
    and dog.genes.come_from(notes.shortest, notes.longest)
}

// `grown` is the puppy once it has been kept comfortable to the end, and so has eaten what's
// served.
pub proof fn a_forecast_is_never_wrong(
  kennel: Kennel,
  id: DogId,
  grown: Dog,
  diet: Diet,
  part: Part,
  hurdle: Hurdle,
) {
  require id < kennel.dogs.size and grown.genes == kennel.dogs[id].genes
  require every age, body in kennel.dogs[id].history { grown.history.get(age) == body }
  require was_raised_on(grown, diet, kennel.dogs[id].months_grown())

  spec notes = notes_on(kennel.dogs, id)
  spec measure = hurdle.fixture.measure
  claim bone_forecast(notes, part, diet).has(grown.body().bone(part))
  claim measure_forecast(notes, measure, diet).has(grown.body().measure(measure))
  claim if verdict(notes, hurdle, diet) is :will_pass { hurdle.passes(grown.body()) }
  claim if verdict(notes, hurdle, diet) is :will_fail { not hurdle.passes(grown.body()) }
}

// `later` is the same kennel in this month or any after it, however the puppy has been kept.
pub proof fn a_wait_always_comes_true(kennel: Kennel, id: DogId, later: Kennel) {
  require id < kennel.dogs.size and not kennel.dogs[id].is_grown()
  require id < later.dogs.size and later.month >= kennel.month
  require later.dogs[id].genes == kennel.dogs[id].genes
    and later.dogs[id].born == kennel.dogs[id].born

  spec notes = notes_on(kennel.dogs, id)
  spec wait = months_to_go(notes)
  claim 1 <= wait.least <= wait.most <= 12
  claim if later.month < kennel.month + wait.least { not later.dogs[id].is_grown() }
  claim if later.month >= kennel.month + wait.most { later.dogs[id].is_grown() }

  // It's a single month whenever the open genes can't change which month that is.
  claim if notes.shortest.grown_at() == notes.longest.grown_at() { wait.least == wait.most }
}
