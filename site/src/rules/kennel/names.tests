import ../../testing/kennels { marigold, spindle }

test "a name is taken whatever its capitals or the spaces at its ends, in any alphabet" {
  (given, typed) =
    each(("Rex", " rEX\t"), ("Rex", "Rex\u{a0}"), ("Éclair", "e\u{301}CLAIR"), ("Шарик", "шарик"))
  var kennel = Kennel()
  kennel.tend(marigold, :rename(given))
  expect kennel.tend(spindle, :rename(typed)) fails Refusal.name_taken
  expect kennel.tend(marigold, :rename(typed)) succeeds
}
