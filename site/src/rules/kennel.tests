import ../testing/kennels { after_months, bolster, button, grown_kennel, pip, spindle }
import ./body { Body }
import ./news { advice }

test "the first twins are born alike and end up nothing alike" {
  expect Kennel().dogs[pip].body() == Kennel().dogs[button].body()
  dogs = grown_kennel().dogs
  expect dogs[pip].body() == Body { legs: 76, back: 44, ears: 13, muzzle: 18 }
  expect dogs[button].body() == Body { legs: 10, back: 36, ears: 37, muzzle: 6 }
}

test "of two households that suit a dog, the advice names the earlier arrival" {
  var kennel = after_months(2), rng = random.new(0)
  kennel.place(bolster, :resident(:bargee))
  kennel.waiting =
    [0, 1].map(number => newcomer_for(kennel.dogs[spindle].body(), number, number + 1, edit rng))
  expect advice(kennel) == "Spindle would suit Mrs Tibbs."
}
