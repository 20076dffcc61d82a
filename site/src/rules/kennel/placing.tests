import ../../testing/kennels { bolster, marigold, spindle }

test "a placed dog frees its bed, stays in the record and can still be a parent" {
  var kennel = Kennel()
  expect kennel.place(marigold, :resident(:bargee)) fails Refusal.turned_down
  kennel.place(bolster, :resident(:bargee))
  expect kennel.boarders() == [0, 2, 3, 4, 5]
    and kennel.dog_living_with(:resident(:bargee)) == bolster
  expect kennel.place(bolster, :resident(:walker)) fails Refusal.not_here
  expect kennel.place(spindle, :resident(:bargee)) fails Refusal.not_waiting
  expect kennel.tend(bolster, :rename("Rex")) fails Refusal.not_here
  kennel.pair(bolster, spindle, Picks(), 0)
}
