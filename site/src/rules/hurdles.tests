const dog = Body { legs: 20, back: 60, ears: 30, muzzle: 12 }

test "an exact fit passes, and a centimetre out doesn't" {
  expect Hurdle { fixture: :cat_flap, cm: 46 }.passes(dog)
  expect not Hurdle { fixture: :cat_flap, cm: 45 }.passes(dog)
  expect Hurdle { fixture: :stairs, cm: 20 }.passes(dog)
  expect not Hurdle { fixture: :stairs, cm: 21 }.passes(dog)
}

expect Hurdle { fixture: :lift, cm: 75 }.spare(dog) == -7
expect Hurdle { fixture: :bell, cm: 50 }.spare(dog) == 8
expect Hurdle { fixture: :jar, cm: 30 }.demand() == "Muzzle at least 30 cm"
