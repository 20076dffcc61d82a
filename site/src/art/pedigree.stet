// Where each dog and each line goes in the family tree, which has a column for each generation.
import ../rules/dog { Dog, DogId }
import ../rules/pairing { litter_size }

// A dog's card reaches this far from its middle.
pub const half_width = 62
pub const half_height = 38

const row_height = 84
const litter_gap = 20
const line_gap = 14

// A line passes no nearer than this to a dog's middle. A long name can be wider than its card.
pub const column_margin = 98
pub const row_margin = half_height + line_gap

pub data Spot { x: Int, y: Int }

// A line goes right from its parent until x is `turn`, then up or down, and then right to its
// puppy.
pub data Line { parent: DogId, puppy: DogId, turn: Int }

// `spots` has the middle of each dog's card, by its id.
pub data Pedigree { spots: List<Spot>, lines: List<Line> }

// A dog's column, which of that column's litters it's in, and the last column that it has a puppy
// in.
data Rank { column: Size, litter: Size, reach: Size }

pub fn pedigree(dogs: [Dog]) -> Pedigree {
  ranks = ranks_of(dogs)
  (across, down) = (column_middles(ranks), heights(dogs, ranks))
  spots = List.filled_by(dogs.size, id => Spot { x: across[ranks[id].column], y: down[id] })

  var lines = List<Line>()
  for puppy, dog in dogs {
    parents = dog.parents else continue
    turn = spots[puppy].x - column_margin - ranks[puppy].litter * line_gap
    lines.push(Line { parent: parents.first, puppy, turn })
    lines.push(Line { parent: parents.second, puppy, turn })
  }

  Pedigree { spots, lines }
}

fn is_younger_twin(dogs: [Dog], id: DogId) -> Bool {
  id % litter_size == 1
    and dogs[id].parents is not none
    and dogs[id].parents == dogs[id - 1].parents
}

// A founder is in column 0, and any other dog is one on from its later parent.
fn ranks_of(dogs: [Dog]) -> List<Rank> {
  var ranks = List<Rank>()
  for id, dog in dogs {
    var column = 0, litter = 0
    if dog.parents is some(parents) {
      column = max(ranks[parents.first].column, ranks[parents.second].column) + 1
      if ranks.last_where(other => other.column == column) is some(latest) {
        litter = if is_younger_twin(dogs, id) { latest.litter } else { latest.litter + 1 }
      }

      ranks[parents.first].reach = max(ranks[parents.first].reach, column)
      ranks[parents.second].reach = max(ranks[parents.second].reach, column)
    }

    ranks.push(Rank { column, litter, reach: column })
  }

  ranks
}

// Before each column, there's room for each of its litters to have a turn of its own.
fn column_middles(ranks: [Rank]) -> List<Int> {
  var middles: List<Int> = [0]
  for column in 1..=(ranks.map(rank => rank.column).max() else 0) {
    last_litter = ranks.filter(rank => rank.column == column).map(rank => rank.litter).max() else 0
    middles.push(middles[column - 1] + 2 * column_margin + last_litter * line_gap)
  }

  middles
}

// How far one dog has to be above or below another. A dog's lines stay level with it until they
// turn.
fn clearance(a: Rank, b: Rank) -> Int {
  if a.column == b.column {
    return row_height + if a.litter == b.litter { 0 } else { litter_gap }
  }

  (left, right) = if a.column < b.column { (a, b) } else { (b, a) }
  if left.reach > right.column { return row_margin }
  if left.reach == right.column { line_gap } else { 0 }
}

// Each litter goes as near as it can to halfway between its parents.
fn heights(dogs: [Dog], ranks: [Rank]) -> List<Int> {
  var found = List<Int>()
  for id, dog in dogs {
    has_twin_below = id + 1 < dogs.size and is_younger_twin(dogs, id + 1)
    wanted = match dog.parents {
      none => id * row_height
      some(_) if is_younger_twin(dogs, id) => found[id - 1] + row_height
      some(parents) => (found[parents.first] + found[parents.second] - row_height) / 2
    }

    var y = wanted
    while not is_free(y, id, found, ranks)
        or (has_twin_below and not is_free(y + row_height, id + 1, found, ranks)) {
      y = 2 * wanted - y + if y <= wanted { line_gap / 2 } else { 0 }
    }

    found.push(y)
  }

  found
}

fn is_free(y: Int, id: DogId, taken: [Int], ranks: [Rank]) -> Bool {
  every other in 0..taken.size {
    (taken[other] - y).abs() >= clearance(ranks[other], ranks[id])
  }
}

pub data Bounds { left: Int, top: Int, width: Int, height: Int }

pub fn Pedigree.bounds(self) -> Bounds {
  (xs, ys) = (@spots.map(spot => spot.x), @spots.map(spot => spot.y))
  top = (ys.min() else 0) - row_margin
  bottom = (ys.max() else 0) + row_margin
  Bounds {
    left: -column_margin,
    top,
    width: (xs.max() else 0) + 2 * column_margin,
    height: bottom - top,
  }
}
