import ../../testing/kennels { after_months, bolster, marigold, spindle }

test "residents arrive one at a time, and no more than four wait" {
  residents =
    after_months(3).waiting.map(household => household.who).filter(who => who is :resident(_))
  expect residents
    == [:resident(:bargee), :resident(:walker), :resident(:cat_owner), :resident(:baker)]
}

test "somebody turns up for every odd dog" (seed: i32) {
  var kennel = Kennel()
  kennel.pair(marigold, spindle, Picks(), seed)
  for month in 0..12 + bed_count { kennel.pass_month(month + seed) }
  expect kennel.dogs.all(dog => kennel.waiting.any(household => household.accepts(dog.body())))
}

test "a newcomer leaves when the only dog that suits them has gone elsewhere" {
  var kennel = after_months(101), rng = random.new(0)
  kennel.newcomers_so_far = 100
  kennel.waiting.push(newcomer_for(kennel.dogs[bolster].body(), 99, 0, edit rng))
  kennel.welcome_newcomer(edit rng)
  expect kennel.has_met(:newcomer(99))
  kennel.place(bolster, :resident(:bargee))
  kennel.pass_month(0)
  expect not kennel.has_met(:newcomer(99))
}
