// The pairing screen's forecast, against litters that are really bred and raised.
import random
import ./care { Care }
import ./dog { Dog }
import ./households { home_of }
import ./kennel { Kennel }
import ./pairing { Side }
import ./residents { Resident }

fn raised_on(diet: Diet, take dog: Dog) -> Body {
  dog.tend(:set_care(Care { ..dog.care, diet }))
  while not dog.is_grown() {
    dog.grow()
    dog.tend(:measure)
    dog.tend(:refit)
  }

  dog.body()
}

test "real puppies stay in the forecast's range, and suit each resident as often as it says" {
  (first, second) = each((0, 3), (1, 2), (2, 0), (3, 1))
  var rng = random.new(first), picks = Picks(), puppies = List<Dog>()
  for gene in rng.sample(all_genes, first) { picks[gene] = Side.all[rng.below(2)] }
  opening = Kennel()
  for _ in 0..400 {
    var kennel = copy opening
    kennel.pair(first, second, picks, rng.below(1 << 48))
    puppies.extend(kennel.dogs[6..])
  }

  plan = Plan { first: opening.dogs[first].genes, second: opening.dogs[second].genes, picks }
  bodies = Diet.all.map(diet => puppies.map(puppy => raised_on(diet, puppy)))
  (least, most) = extremes(plan.outcomes())
  for part in Part.all {
    bones = bodies[Int(Diet.regular)].map(body => body.bone(part))
    expect bones.min() == least.bone(part) and bones.max() == most.bone(part)
  }

  // Over 800 puppies, chance alone moves a share by about two points.
  for resident in Resident.all {
    home = home_of(resident, 0)
    chance = odds(home, plan.outcomes())
    shares = bodies.map(raised => raised.count(body => home.accepts(body)) * 100 / raised.size)
    expect (shares[Int(chance.diet)] - chance.percent).abs() <= 6
    expect shares.all(share => share <= chance.percent + 6)
  }

  // Each twin has its own tosses.
  expect puppies.chunks(2).list().count(twins => twins[0].genes == twins[1].genes) < 100
}
