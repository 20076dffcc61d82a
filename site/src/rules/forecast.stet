// How a growing puppy could end up, if it's kept comfortable on one diet from now on.
import ./body { Body, Diet, Measure, monthly_gain }
import ./genes { Genes, Part, last_stop }
import ./households { Household }
import ./hurdles { Hurdle }
import ./notebook { Notes }
import ./odds { Plan, percent_of }
import ./pairing { Picks }

// Both ends are in centimetres, and both could really happen.
pub data Span { least: Int, most: Int }

pub fn Span.words(self) -> Text {
  if @least == @most { "{@least}" } else { "{@least}–{@most}" }
}

fn Span.plus(self, other: Span) -> Span {
  Span { least: @least + other.least, most: @most + other.most }
}

fn Span.or_else(self, other: Span) -> Span {
  Span { least: min(@least, other.least), most: max(@most, other.most) }
}

// Every figure adds some bones and takes away others. It's forecast whole, and not from the bones'
// own spans, since parts that grow in the same month share a meal.
type Sign = Int where -1 <= it <= 1
data Formula { legs: Sign = 0, back: Sign = 0, ears: Sign = 0, muzzle: Sign = 0, extra: Int = 0 }

table bone_formula(part: Part) -> Formula {
  :legs   => Formula { legs: 1 }
  :back   => Formula { back: 1 }
  :ears   => Formula { ears: 1 }
  :muzzle => Formula { muzzle: 1 }
}

table measure_formula(measure: Measure) -> Formula {
  :height    => Formula { legs: 1, extra: 26 }
  :length    => Formula { back: 1, muzzle: 1, extra: 10 }
  :legs      => Formula { legs: 1 }
  :back      => Formula { back: 1 }
  :muzzle    => Formula { muzzle: 1 }
  :ear_tips  => Formula { legs: 1, ears: -1, extra: 22 }
  :nose_up   => Formula { legs: 1, muzzle: 1, extra: 26 }
  :nose_down => Formula { legs: 1, muzzle: -1, extra: -12 }
}

fn Formula.of(self, body: Body) -> Int {
  @legs * body.legs + @back * body.back + @ears * body.ears + @muzzle * body.muzzle + @extra
}

fn part_change(notes: Notes, part: Part, sign: Sign, age: Int, meal: Diet) -> Span {
  change = sign * monthly_gain(part, meal)
  a = if notes.shortest.schedule(part).grows_at(age) { change } else { 0 }
  b = if notes.longest.schedule(part).grows_at(age) { change } else { 0 }
  Span { least: min(a, b), most: max(a, b) }
}

fn meal_change(notes: Notes, formula: Formula, age: Int, meal: Diet) -> Span {
  part_change(notes, :legs, formula.legs, age, meal)
    .plus(part_change(notes, :back, formula.back, age, meal))
    .plus(part_change(notes, :ears, formula.ears, age, meal))
    .plus(part_change(notes, :muzzle, formula.muzzle, age, meal))
}

// A month that has gone by since the last measurement may have been any meal.
fn month_change(notes: Notes, formula: Formula, age: Int, diet: Diet) -> Span {
  if age >= notes.age { return meal_change(notes, formula, age, diet) }
  meal_change(notes, formula, age, :light)
    .or_else(meal_change(notes, formula, age, :regular))
    .or_else(meal_change(notes, formula, age, :hearty))
}

fn forecast(notes: Notes, formula: Formula, diet: Diet) -> Span {
  taped = formula.of(notes.taped)
  var span = Span { least: taped, most: taped }
  for age in notes.taped_at..last_stop { span = span.plus(month_change(notes, formula, age, diet)) }

  span
}

pub fn bone_forecast(notes: Notes, part: Part, diet: Diet) -> Span {
  forecast(notes, bone_formula(part), diet)
}

pub fn measure_forecast(notes: Notes, measure: Measure, diet: Diet) -> Span {
  span = forecast(notes, measure_formula(measure), diet)

  // Ears and noses stop at the floor.
  Span { least: max(0, span.least), most: max(0, span.most) }
}

pub table Verdict | label: Str {
  will_pass       | "will pass"
  might_pass      | "might pass"
  will_fail       | "will fail"
}

pub fn verdict(notes: Notes, hurdle: Hurdle, diet: Diet) -> Verdict {
  span = measure_forecast(notes, hurdle.fixture.measure, diet)
  match hurdle.fixture.bound {
    :at_most if span.most <= hurdle.cm => :will_pass
    :at_most if span.least > hurdle.cm => :will_fail
    :at_least if span.least >= hurdle.cm => :will_pass
    :at_least if span.most < hurdle.cm => :will_fail
    else => :might_pass
  }
}

// Each open gene is a fair toss. Past meals have no odds, so this needs this month's measurement.
pub fn chance_of_suiting(notes: Notes, household: Household, diet: Diet) -> Int? {
  if notes.taped_at != notes.age { return none }
  outcomes = Plan { first: notes.shortest, second: notes.longest, picks: Picks() }.outcomes()
  percent_of(
    outcomes.count(genes => household.accepts(grown_from(notes, genes, diet))),
    outcomes.size,
  )
}

fn grown_from(notes: Notes, genes: Genes, diet: Diet) -> Body {
  var body = notes.taped
  for age in notes.taped_at..last_stop { body = body.a_month_on(genes, age, diet) }

  body
}
