// A dog's bones, how they grow, and the measurements that follow from them. All are in centimetres.
import json { Json }
import ./genes { Genes, Part, Schedule }

pub table Diet | label: Str {
  light        | "Light"
  regular      | "Regular"
  hearty       | "Hearty"
}

// No bone can pass 140 cm, so the limit only turns away a damaged save.
pub type Cm = Int where 0 <= it <= 1000

pub data Body { legs: Cm, back: Cm, ears: Cm, muzzle: Cm }

pub Diet is Json
pub Body is Json

pub const newborn = Body { legs: 4, back: 20, ears: 5, muzzle: 3 }

// What a part gains in each month that it's growing.
pub table monthly_gain(part: Part, diet: Diet) -> Int {
  :legs   | :light   => 5
  :legs   | :regular => 6
  :legs   | :hearty  => 7
  :back   | :light   => 6
  :back   | :regular => 8
  :back   | :hearty  => 10
  :ears   | :light   => 3
  :ears   | :regular => 4
  :ears   | :hearty  => 5
  :muzzle | :light   => 2
  :muzzle | :regular => 3
  :muzzle | :hearty  => 4
}

pub fn Body.bone(self, part: Part) -> Int {
  match part {
    :legs => @legs
    :back => @back
    :ears => @ears
    :muzzle => @muzzle
  }
}

fn body_of(bone: fn(Part) -> Int) -> Body {
  Body { legs: bone(:legs), back: bone(:back), ears: bone(:ears), muzzle: bone(:muzzle) }
}

pub fn Body.is_no_smaller_than(self, earlier: Body) -> Bool {
  @legs >= earlier.legs
    and @back >= earlier.back
    and @ears >= earlier.ears
    and @muzzle >= earlier.muzzle
}

// Each part that's due to grow at this age gains what the meal gives it, and the rest gain nothing.
pub spec fn is_one_month(from: Body, to: Body, genes: Genes, age: Int, meal: Diet) -> Bool {
  every part in Part.all {
    to.bone(part) - from.bone(part)
      == if genes.schedule(part).grows_at(age) { monthly_gain(part, meal) } else { 0 }
  }
}

// The body after the month that begins at this age.
pub fn Body.a_month_on(self, genes: Genes, age: Int, diet: Diet) -> Body {
  claim result.is_no_smaller_than(self)
  claim every part: Part {
    (result.bone(part) > @bone(part))
      == (genes.schedule(part).start <= age < genes.schedule(part).stop)
  }

  claim is_one_month(self, result, genes, age, diet)

  body_of(part => {
    gain = if genes.schedule(part).grows_at(age) { monthly_gain(part, diet) } else { 0 }
    @bone(part) + gain
  })
}

// The body that these genes lead to if the diet never changes.
pub fn grown_on(diet: Diet, genes: Genes) -> Body {
  body_of(part => grown_length(part, genes.schedule(part), diet))
}

pub fn grown_length(part: Part, schedule: Schedule, diet: Diet) -> Int {
  newborn.bone(part) + (schedule.stop - schedule.start) * monthly_gain(part, diet)
}

// Every dog has the same head. These place its middle, from the top of the legs and the front of
// the chest. The drawings use them too, so what looks as if it fits does fit.
pub const head_radius = 8
pub const head_rise = 18
pub const head_lead = 2
pub const head_stoop = 22
pub const ear_rise = 22

pub table Measure | label: Str {
  height          | "Height"
  length          | "Length"
  legs            | "Legs"
  back            | "Back"
  muzzle          | "Muzzle"
  ear_tips        | "Ear-tip height"
  nose_up         | "Nose raised"
  nose_down       | "Nose lowered"
}

pub fn Body.measure(self, measure: Measure) -> Int {
  head = @legs + head_rise
  nose = head_radius + @muzzle
  match measure {
    :height => head + head_radius
    :length => @back + head_lead + nose
    :legs => @legs
    :back => @back
    :muzzle => @muzzle
    :ear_tips => max(0, @legs + ear_rise - @ears)
    :nose_up => head + nose
    :nose_down => max(0, head - head_stoop - nose)
  }
}
