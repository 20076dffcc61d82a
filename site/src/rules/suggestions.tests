// The suggestions, against a slow model that tries every set of picks on the pairing screen's odds.
import ../testing/random_play { play_at_random }
import ./body { grown_on }
import ./genes { all_genes }
import ./households { home_of }
import ./kennel { Kennel }
import ./odds { Plan, odds }
import ./pairing { Picks, Side }
import ./residents { Resident }

fn all_picks() -> List<Picks> {
  var sets: List<Picks> = [Picks()]
  for gene in all_genes {
    for fewer in sets.filter(picks => picks.size < 3) {
      for side in Side.all {
        var picks = copy fewer
        picks[gene] = side
        sets.push(picks)
      }
    }
  }

  sets
}

expect all_picks().size == 1 + 8 * 2 + 28 * 4 + 56 * 8

fn slow_promise(home: Household, first: Genes, second: Genes) -> Promise {
  percents = all_picks().map(picks => odds(home, Plan { first, second, picks }.outcomes()).percent)
  if percents.max() is some(best) and best > 0 { return :up_to(best) }

  puppies = Plan { first, second, picks: Picks() }.outcomes()
  bodies = Diet.all.flat_map(diet => puppies.map(genes => grown_on(diet, genes)))
  misses = bodies.map(body => {
    failed = home.hurdles.filter(hurdle => not hurdle.passes(body))
    failed.sum(hurdle => (body.measure(hurdle.fixture.measure) - hurdle.cm).abs())
  })

  :misses_by(misses.min() else panic("there's always a puppy"))
}

test "any pair's figure is the best that any picks give" (
  first: Genes,
  second: Genes,
  resident: Resident,
) {
  home = home_of(resident, 0)
  expect promise(home, first, second) == slow_promise(home, first, second)
}

test "if the parents differ in all eight genes, three picks may not be enough to make sure" {
  (first, second) =
    (Genes((0, 5), (0, 5), (0, 5), (0, 5)), Genes((4, 12), (4, 12), (4, 12), (4, 12)))
  home = home_of(Resident.all[each(0..12)], 0)
  expect promise(home, first, second) == slow_promise(home, first, second)
  expect promise(home_of(:mayor, 0), first, second) is :up_to(1..=99)
}

test "the best three are chosen from all that could be paired if beds were free" (
  seed: Int,
  moves: u8,
  resident: Resident,
) {
  var kennel = Kennel()
  play_at_random(edit kennel, 2 * Int(moves), seed)
  home = home_of(resident, 0)
  var hopeful = List<(Int, DogId, DogId)>(), hopeless = List<(Int, DogId, DogId)>()
  for first, a in kennel.dogs {
    for second, b in kennel.dogs {
      if first > second { continue }
      if kennel.why_not_pair(first, second) is some(refusal) and refusal != :no_room { continue }
      match promise(home, a.genes, b.genes) {
        :up_to(percent) => hopeful.push((100 - percent, first, second))
        :misses_by(cm) => hopeless.push((cm, first, second))
      }
    }
  }

  ranked = if hopeful.is_empty() {
    hopeless.sorted()
      .map(((cm, first, second)) => Suggestion { first, second, promise: :misses_by(cm) })
  } else {
    hopeful.sorted()
      .map(((risk, first, second)) => Suggestion { first, second, promise: :up_to(100 - risk) })
  }

  expect suggestions(kennel.dogs, home) == ranked[..min(3, ranked.size)]
}
