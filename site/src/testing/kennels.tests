// The dogs of a new kennel, and ways to bring them up.
import ../rules/body { Diet }
import ../rules/care { Care }
import ../rules/kennel { Kennel }

// These are their ids.
pub const marigold = 0
pub const bolster = 1
pub const duchess = 2
pub const spindle = 3
pub const pip = 4
pub const button = 5

// Every dog is measured each month, and kept comfortable.
pub fn raise(edit kennel: Kennel, months: Int) {
  for _ in 0..months {
    kennel.pass_month(0)
    kennel.measure_and_refit()
  }
}

// A new kennel, raised on regular meals.
pub fn after_months(count: Int) -> Kennel {
  var kennel = Kennel()
  raise(edit kennel, count)
  kennel
}

// Pip and Button have just finished growing.
pub fn grown_kennel() -> Kennel { after_months(12) }

pub fn raise_and_place_everyone(edit kennel: Kennel, diet: Diet) {
  while not kennel.boarders().is_empty() {
    for id in kennel.boarders() {
      kennel.tend(id, :set_care(Care { ..kennel.dogs[id].care, diet }))
      kennel.tend(id, :measure)
      kennel.tend(id, :refit)
      if not kennel.dogs[id].is_grown() { continue }
      body = kennel.dogs[id].body()
      offers =
        kennel.waiting.filter(household => household.accepts(body)).map(household => household.who)
      who = offers.max_by(who => who is :resident(_)) else continue
      kennel.place(id, who)
    }

    kennel.pass_month(kennel.month)
  }
}
