// What's said under each scene of a visit.
import ../art/acts { Serving, serving }
import ../art/pose { shape_of }
import ../rules/body { Body }
import ../rules/dog { Dog }
import ../rules/hurdles { Hurdle }

fn deed(hurdle: Hurdle, body: Body) -> Str {
  match (hurdle.fixture, hurdle.passes(body)) {
    (:cat_flap, true) => "slips through, to the cat’s disgust"
    (:cat_flap, false) => "meets the door. The cat is delighted"
    (:low_door, true) => "walks in without ducking"
    (:low_door, false) => "finds the lintel the hard way"
    (:lift, true) => "is all in at once. Going up"
    (:lift, false) => "would have to go up in instalments"
    (:stairs, true) => "takes the stairs one at a time"
    (:stairs, false) => "can’t get a paw on the first step"
    (:gap, true) => "is briefly a bridge"
    (:gap, false) => "runs out of dog"
    (:nettles, true) => "wades through, and both ears are spared"
    (:nettles, false) => "is stung on both ears"
    (:hand, true) => "is just the height for a pat"
    (:hand, false) => "waits for a pat that never arrives"
    (:bell, true) => "rings the bell"
    (:bell, false) => "points at the bell, silently"
    (:jar, true) => "gets the very last biscuit"
    (:jar, false) => "can only smell the biscuit"
    (:bowl, true) => way_to_dinner(serving(shape_of(body), F64(hurdle.cm)))
    (:bowl, false) => "can see dinner, a long way below"
    (:dust, true) => "leaves the floor spotless"
    (:dust, false) => "passes over the dust without troubling it"
  }
}

table way_to_dinner(food: Serving) -> Str {
  :below_chin  => "gets all the way down to dinner"
  :level       => "finds dinner right under its nose"
  :overhead(_) => "climbs up to dinner"
}

pub fn caption(dog: Dog, hurdle: Hurdle) -> Text {
  spare = hurdle.spare(dog.body())
  margin = if spare > 0 {
    "{spare} cm to spare"
  } else if spare == 0 {
    "An exact fit"
  } else {
    "Out by {-spare} cm"
  }

  "{dog.name} {deed(hurdle, dog.body())}. {margin}."
}

pub fn verdict(dog: Dog, is_accepted: Bool) -> Text {
  if is_accepted {
    "{dog.name} might have been made for the place."
  } else {
    "{dog.name} is a very good dog, for some other house."
  }
}
