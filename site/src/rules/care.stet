// What a dog is fed, the bed that it sleeps in, and the ramp that leads up to its bowl.
import json { Json }
import ./body { Body, Diet }

// The bed and the ramp are lengths in centimetres.
pub data Care { diet: Diet, bed: Int, ramp: Int }
pub Care is Json

pub type Fit = too_short | just_right | too_long

const bed_slack = 40
const ramp_slack = 30

// A long back on short legs needs a gentle slope, and so a long ramp.
fn shortest_ramp(body: Body) -> Int { 30 + max(0, body.back - body.legs) / 2 }

fn fit(length: Int, shortest: Int, slack: Int) -> Fit {
  if length < shortest {
    :too_short
  } else if length > shortest + slack {
    :too_long
  } else {
    :just_right
  }
}

pub fn Care.bed_fit(self, body: Body) -> Fit { fit(@bed, body.back, bed_slack) }
pub fn Care.ramp_fit(self, body: Body) -> Fit { fit(@ramp, shortest_ramp(body), ramp_slack) }

pub fn Care.suits(self, body: Body) -> Bool {
  // This says again what comfort takes, since the claims about meals, pairing and placing rest on
  // it.
  spec slope = max(0, body.back - body.legs) / 2
  claim result == (body.back <= @bed <= body.back + 40 and slope + 30 <= @ramp <= slope + 60)

  @bed_fit(body) is :just_right and @ramp_fit(body) is :just_right
}

// A dog that isn't comfortable only picks at its food.
pub fn Care.eaten_by(self, body: Body) -> Diet {
  if @suits(body) { @diet } else { :light }
}

// A bed and a ramp that suit this body, and leave it some room to change.
pub fn care_for(body: Body, diet: Diet) -> Care {
  claim result.suits(body) and result.diet == diet

  Care {
    diet,
    bed: body.back + min(body.back * 3 / 4, 30),
    ramp: shortest_ramp(body) + ramp_slack / 2,
  }
}
