// The doorways, steps and reaches that a household can list, and whether a body passes them.
import json { Json }
import ./body { Body, Cm, Measure }

pub table Kind | label: Str {
  doorway      | "Doorway"
  step         | "Step"
  reach        | "Reach"
}

pub table Bound | label: Str {
  at_most       | "at most"
  at_least      | "at least"
}

pub table Fixture | label: Str       | kind: Kind | measure: Measure | bound: Bound {
  cat_flap        | "Cat flap"       | :doorway   | :height          | :at_most
  low_door        | "Front door"     | :doorway   | :height          | :at_most
  lift            | "Lift gates"     | :doorway   | :length          | :at_most
  stairs          | "Stairs"         | :step      | :legs            | :at_least
  gap             | "Water to cross" | :step      | :back            | :at_least
  nettles         | "Nettle patch"   | :step      | :ear_tips        | :at_least
  hand            | "Walker’s hand"  | :reach     | :height          | :at_least
  bell            | "Bell rope"      | :reach     | :nose_up         | :at_least
  jar             | "Biscuit jar"    | :reach     | :muzzle          | :at_least
  bowl            | "Dinner bowl"    | :reach     | :nose_down       | :at_most
  dust            | "Dusty floor"    | :reach     | :ear_tips        | :at_most
}

pub data Hurdle { fixture: Fixture, cm: Cm }

pub Fixture is Json
pub Hurdle is Json

// How many centimetres the body has to spare, which is negative if it doesn't pass.
pub fn Hurdle.spare(self, body: Body) -> Int {
  size = body.measure(@fixture.measure)
  match @fixture.bound {
    :at_most => @cm - size
    :at_least => size - @cm
  }
}

pub fn Hurdle.passes(self, body: Body) -> Bool {
  // This says again what each fixture asks of the bones, so that a slip in the table is caught.
  claim result == match @fixture {
    :cat_flap | :low_door => body.legs + 26 <= @cm
    :lift => body.back + body.muzzle + 10 <= @cm
    :stairs => body.legs >= @cm
    :gap => body.back >= @cm
    :nettles => @cm <= 0 or body.legs + 22 - body.ears >= @cm
    :hand => body.legs + 26 >= @cm
    :bell => body.legs + 26 + body.muzzle >= @cm
    :jar => body.muzzle >= @cm
    :bowl => @cm >= 0 and body.legs - 12 - body.muzzle <= @cm
    :dust => @cm >= 0 and body.legs + 22 - body.ears <= @cm
  }

  @spare(body) >= 0
}

pub fn Hurdle.demand(self) -> Text { "{@fixture.measure.label} {@fixture.bound.label} {@cm} cm" }

// The hurdle that this body passes with just `spare` centimetres in hand.
pub fn made_to_fit(fixture: Fixture, body: Body, spare: Size) -> Hurdle {
  claim result.passes(body)

  size = body.measure(fixture.measure)
  Hurdle {
    fixture,
    cm: if fixture.bound is :at_most { size + spare } else { max(0, size - spare) },
  }
}
