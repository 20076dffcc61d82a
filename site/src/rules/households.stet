// A household is one of the town's residents, or a newcomer whose home suits some odd dog.
import json { Json }
import random { Rng }
import ./body { Body }
import ./hurdles { Fixture, Hurdle, Kind, made_to_fit }
import ./residents { Resident, hurdles_of, request_of }

// Newcomers are numbered as they arrive.
pub type Who = resident(Resident) | newcomer(Size)

pub type Household {
  pub readonly who: Who,
  pub readonly hurdles: List<Hurdle>,
  pub readonly arrived: Int,
}
  // A resident lists just what their row of the table does.
  claim if @who is :resident(resident) { @hurdles == hurdles_of(resident) }
  // A newcomer lists a doorway, a step and a reach.
  claim if @who is :newcomer(_) {
    @hurdles is [doorway, step, reach]
      and doorway.fixture.kind is :doorway
      and step.fixture.kind is :step
      and reach.fixture.kind is :reach
  }

pub Who is Json
pub Household is Json

pub fn Household.accepts(self, body: Body) -> Bool {
  claim result == every hurdle in @hurdles { hurdle.passes(body) }

  @hurdles.all(hurdle => hurdle.passes(body))
}

pub fn home_of(resident: Resident, arrived: Int) -> Household {
  Household { who: :resident(resident), hurdles: hurdles_of(resident), arrived }
}

// A home with a doorway, a step and a reach, which are all a close fit for this body.
pub fn newcomer_for(body: Body, number: Size, arrived: Int, edit rng: Rng) -> Household {
  claim result.who == :newcomer(number) and result.accepts(body)

  var hurdles = List<Hurdle>()
  for kind in Kind.all {
    fixtures =
      Fixture.all.filter(fixture => fixture.kind == kind and is_worth_listing(fixture, body))
    fixture = rng.choice(fixtures) else panic("a doorway, the gap and the bowl suit any dog")
    hurdles.push(made_to_fit(fixture, body, rng.between(2, 4)))
  }

  Household { who: :newcomer(number), hurdles, arrived }
}

// Nobody would mention a jar or a nettle that's only a few centimetres deep, or knee-deep dust.
fn is_worth_listing(fixture: Fixture, body: Body) -> Bool {
  size = body.measure(fixture.measure)
  if fixture is :dust { size <= 8 } else { fixture.bound is :at_most or size >= 15 }
}

// These two sizes have no common factor, so every pairing is used before a name comes round again.
const titles: List<Text> = ["Mrs", "Mr", "Professor", "Auntie", "Colonel", "Nurse", "Judge"]

const surnames: List<Text> = [
  "Tibbs", "Adeyemi", "Quill", "Novak", "Fairweather", "Chen", "Pocket", "Haddad", "Thistle",
  "Moreno", "Gudgeon", "Kaur", "Winkle",
]

const streets: List<Text> = ["Crooked Lane", "Odd Row", "Lopside Walk", "Afterthought Mews"]

const requests: List<Text> = [
  "We’ve just moved in. The builder had his own ideas about rulers.",
  "I inherited the house from an aunt, and no ordinary dog will go in it.",
  "Three kennels have told me that there is no such dog.",
  "It used to be a clock shop. Nothing is where you would expect.",
  "I’m not fussy, but the house is.",
]

pub fn Who.title(self) -> Text {
  match self {
    :resident(resident) => resident.title
    :newcomer(number) => "{titles[number % titles.size]} {surnames[number % surnames.size]}"
  }
}

pub fn Who.place(self) -> Text {
  match self {
    :resident(resident) => resident.place
    :newcomer(number) => "{number + 1} {streets[number % streets.size]}"
  }
}

pub fn Who.request(self) -> Text {
  match self {
    :resident(resident) => request_of(resident)
    :newcomer(number) => requests[number % requests.size]
  }
}
