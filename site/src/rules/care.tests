const long = Body { legs: 16, back: 84, ears: 25, muzzle: 12 }
const tall = Body { legs: 76, back: 44, ears: 13, muzzle: 18 }

test "a bed is from the length of the back to 40 cm more" {
  fits = [83, 84, 124, 125].map(bed => Care { diet: :regular, bed, ramp: 0 }.bed_fit(long))
  expect fits == [:too_short, :just_right, :just_right, :too_long]
}

test "a long, low dog needs a longer ramp than a tall one" {
  cares = [29, 30, 60, 63, 64, 95].map(ramp => Care { diet: :regular, bed: 0, ramp })
  expect cares.map(care => care.ramp_fit(long))
    == [:too_short, :too_short, :too_short, :too_short, :just_right, :too_long]
  expect cares.map(care => care.ramp_fit(tall))
    == [:too_short, :just_right, :just_right, :too_long, :too_long, :too_long]
}

test "a dog eats lightly if either its bed or its ramp is wrong" {
  care = care_for(long, :hearty)
  expect care.eaten_by(long) == :hearty
  expect Care { ..care, bed: 50 }.eaten_by(long) == :light
  expect Care { ..care, ramp: 50 }.eaten_by(long) == :light
}
