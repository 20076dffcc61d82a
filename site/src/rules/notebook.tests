import ./genes { last_stop }
import ./kennel { Kennel }
import ./pairing { Picks }

test "a picked gene is known from birth, and one that has yet to show is not" {
  var kennel = Kennel(), picks = Picks()
  picks[Gene { part: :muzzle, edge: :stop }] = :second
  kennel.pair(1, 3, picks, 0)
  expect timing(kennel.dogs, 6, :muzzle).words() == "from 3 or 4 until 12 months"
}

test "the notebook is never wrong, and is sure of the month after a measuring" (seed: Int) {
  var kennel = Kennel()
  kennel.pair(each(0..3), 3, Picks(), seed)
  for month in 0..last_stop {
    kennel.tend(6, :measure)
    for part in Part.all {
      for age in 0..last_stop {
        match timing(kennel.dogs, 6, part).outlook(age) {
          :maybe => expect age > month
          :growing => expect kennel.dogs[6].genes.schedule(part).grows_at(age)
          :resting => expect not kennel.dogs[6].genes.schedule(part).grows_at(age)
        }
      }
    }

    kennel.pass_month(0)
  }
}
