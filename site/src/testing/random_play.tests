// A player who makes random moves, wise or not.
import random { Rng }
import ../rules/body { Diet }
import ../rules/care { Care }
import ../rules/genes { all_genes }
import ../rules/kennel { Kennel }
import ../rules/news { advice, news }
import ../rules/pairing { Picks, Side }
import ../rules/residents { Resident }

// This is nobody half the time, and otherwise a resident who has come to town or is the next to.
fn anybody(kennel: Kennel, edit rng: Rng) -> Resident? {
  met = Resident.all.count(resident => kennel.has_met(:resident(resident)))
  if rng.below(2) == 0 { none } else { Resident.all.get(rng.between(0, met)) }
}

// The dog may be one past the end of the record, there may be one pick too many, and the resident
// may not be waiting.
fn try_a_move(edit kennel: Kennel, edit rng: Rng) {
  id = rng.between(0, kennel.dogs.size)
  match rng.below(6) {
    0 => kennel.pass_month(rng.below(1 << 48))
    1 => {
      (bed, ramp) = (rng.between(20, 180), rng.between(20, 130))
      kennel.tend(id, :set_care(Care { diet: Diet.all[rng.below(3)], bed, ramp }))
    }
    2 => for boarder in kennel.boarders() {
      kennel.tend(boarder, :measure)
      kennel.tend(boarder, :refit)
    }
    3 => {
      var picks = Picks()
      for gene in rng.sample(all_genes, rng.below(5)) { picks[gene] = Side.all[rng.below(2)] }
      kennel.pair(
        id,
        rng.below(kennel.dogs.size),
        picks,
        rng.below(1 << 48),
        anybody(kennel, edit rng),
      )
    }
    4 => kennel.tend(id, :mean_for(anybody(kennel, edit rng)))
    else => for household in copy kennel.waiting {
      kennel.place(id, household.who) catch _ { continue }
    }
  }
}

pub fn play_at_random(edit kennel: Kennel, moves: Int, seed: Int) {
  var rng = random.new(seed)
  for _ in 0..moves {
    try_a_move(edit kennel, edit rng) catch _ { continue }
    _ = (news(kennel), advice(kennel))
  }
}
