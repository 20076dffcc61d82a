// Which pairs are worth trying for a household. This looks at every puppy of every pair, so it
// works with bare lengths, where odds.stet builds each puppy's genes.
import ./body { Body, Diet, grown_length }
import ./dog { Dog, DogId }
import ./genes { Genes, Part, Schedule }
import ./households { Household }
import ./odds { percent_of }
import ./pairing { are_close_kin, are_too_close, is_ready_to_pair, most_picks, why_not_a_parent }

const most_suggestions = 3

// A pair's best odds with any picks. If it has no chance, this is how near its best puppy comes.
pub type Promise = up_to(percent: Int) | misses_by(cm: Int)

pub data Suggestion { first: DogId, second: DogId, promise: Promise }

// The best few pairs that have a chance, or the nearest few if none has.
pub fn suggestions(dogs: [Dog], household: Household) -> List<Suggestion> {
  // No pair is suggested that couldn't be paired if beds were free.
  claim result.size <= 3
  claim every pair in result { is_couple(dogs, pair.first, pair.second) }

  var pairs = couples(dogs).map(((first, second)) => {
    Suggestion { first, second, promise: promise(household, dogs[first].genes, dogs[second].genes) }
  })

  if pairs.any(pair => pair.promise is :up_to(_)) {
    pairs.retain(pair => pair.promise is :up_to(_))
  }

  pairs.sort_by(pair => (pair.promise.rank(), pair.first, pair.second))
  pairs.truncate(most_suggestions)
  pairs
}

fn Promise.rank(self) -> Int {
  match self {
    :up_to(percent) => -percent
    :misses_by(cm) => cm
  }
}

spec fn is_couple(dogs: [Dog], first: DogId, second: DogId) -> Bool {
  first < second < dogs.size
    and is_ready_to_pair(dogs[first])
    and is_ready_to_pair(dogs[second])
    and not are_too_close(dogs, first, second)
}

fn couples(dogs: [Dog]) -> List<(DogId, DogId)> {
  claim every couple in result { is_couple(dogs, couple.0, couple.1) }

  is_ready = dogs.map(dog => why_not_a_parent(dog) is none)
  var found = List<(DogId, DogId)>()
  for second in 0..dogs.size {
    for first in 0..second {
      if is_ready[first] and is_ready[second] and not are_close_kin(dogs, first, second) {
        found.push((first, second))
      }
    }
  }

  found
}

fn promise(household: Household, first: Genes, second: Genes) -> Promise {
  var best = 0, nearest = Int.max_value()
  for diet in Diet.all {
    misses = misses_on(diet, household, first, second)
    for cm in misses { nearest = min(nearest, cm) }
    suited = misses.map(cm => if cm == 0 { 1 } else { 0 })
    best = max(best, percent_of(most_suited(suited, most_picks), suited.size))
  }

  if best > 0 { :up_to(best) } else { :misses_by(nearest) }
}

// How far each equally likely puppy would be from passing the whole list. Each gene that the
// parents differ in is one bit of a puppy's place in the result.
fn misses_on(diet: Diet, household: Household, first: Genes, second: Genes) -> List<Int> {
  choices = Part.all.map(part => lengths(part, first.schedule(part), second.schedule(part), diet))
  var misses = List<Int>()
  for legs in choices[Int(Part.legs)] {
    for back in choices[Int(Part.back)] {
      for ears in choices[Int(Part.ears)] {
        for muzzle in choices[Int(Part.muzzle)] {
          body = Body { legs, back, ears, muzzle }
          misses.push(household.hurdles.sum(hurdle => max(0, -hurdle.spare(body))))
        }
      }
    }
  }

  misses
}

fn lengths(part: Part, a: Schedule, b: Schedule, diet: Diet) -> List<Int> {
  var found = List<Int>()
  for start in distinct(a.start, b.start) {
    for stop in distinct(a.stop, b.stop) {
      found.push(grown_length(part, Schedule { start, stop }, diet))
    }
  }

  found
}

fn distinct(a: Int, b: Int) -> List<Int> {
  if a == b { [a] } else { [a, b] }
}

// The most puppies that can be suited with this many picks. The list's two halves differ in one
// gene. Picking it makes every puppy like those of one half, and leaving it to chance pools the
// halves.
fn most_suited(suited: [Int], picks: Int) -> Int {
  total = suited.sum()
  if picks == 0 or total == 0 or suited.size == 1 { return total }
  half = suited.size / 2
  picked = max(most_suited(suited[..half], picks - 1), most_suited(suited[half..], picks - 1))
  pooled = List.filled_by(half, at => suited[at] + suited[half + at])
  max(2 * picked, most_suited(pooled, picks))
}
