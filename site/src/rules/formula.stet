// A bone or a measurement as a formula, for the forecasts and How to play. It adds some bones,
// takes away others and allows something for the head.
import ./body { Body, Measure }
import ./genes { Part }

pub type Sign = Int where -1 <= it <= 1

pub data Formula {
  legs: Sign = 0,
  back: Sign = 0,
  ears: Sign = 0,
  muzzle: Sign = 0,
  extra: Int = 0,
}

pub fn Formula.of(self, body: Body) -> Int {
  @legs * body.legs + @back * body.back + @ears * body.ears + @muzzle * body.muzzle + @extra
}

pub table bone_formula(part: Part) -> Formula {
  :legs   => Formula { legs: 1 }
  :back   => Formula { back: 1 }
  :ears   => Formula { ears: 1 }
  :muzzle => Formula { muzzle: 1 }
}

pub fn measure_formula(measure: Measure) -> Formula {
  claim every body: Body { max(0, result.of(body)) == body.measure(measure) }

  measure_formulas[Int(measure)]
}

const measure_formulas: List<Formula> = Measure.all.map(read_formula)

// `Body.measure` is the one place that says what a measurement is, so this reads the formula off
// it, by seeing what one more centimetre of each bone does. Measuring by formula instead would make
// suggesting pairs take nearly twice as long.
fn read_formula(measure: Measure) -> Formula {
  // This dog's ears and nose are well clear of the floor, where they would stop.
  tall = Body { legs: 100, back: 0, ears: 0, muzzle: 0 }
  size = tall.measure(measure)
  bones = Formula {
    legs: Body { ..tall, legs: tall.legs + 1 }.measure(measure) - size,
    back: Body { ..tall, back: 1 }.measure(measure) - size,
    ears: Body { ..tall, ears: 1 }.measure(measure) - size,
    muzzle: Body { ..tall, muzzle: 1 }.measure(measure) - size,
  }

  Formula { ..bones, extra: size - bones.of(tall) }
}

// This gives words such as "legs − ears + 22".
pub fn Formula.words(self) -> Text {
  terms = [
    term(@legs, "legs"),
    term(@back, "back"),
    term(@ears, "ears"),
    term(@muzzle, "muzzle"),
    term(@extra, "{@extra.abs()}"),
  ].join("")
  terms.strip_prefix(" + ") else terms.trim()
}

fn term(amount: Int, words: Str) -> Text {
  if amount == 0 { "" } else { " {if amount > 0 { "+" } else { "−" }} {words}" }
}

expect measure_formula(:nose_down) == Formula { legs: 1, muzzle: -1, extra: -12 }
expect measure_formula(:back).words() == "back"
