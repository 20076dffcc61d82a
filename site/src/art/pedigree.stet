// Where each dog and each line goes in the family tree, which has a column for each generation.
import ../rules/dog { Dog, DogId }
import ../rules/pairing { is_puppy_of, litter_size }
import ./pedigree_terms {
  are_apart, are_one_litter, card_at, course_of, has_parents_first, misses, only_cross,
}

// A dog's card reaches this far from its middle.
pub const half_width = 62
pub const half_height = 38

const row_height = 84
const litter_gap = 20
const line_gap = 14

// A line passes no nearer than this to a dog's middle. A long name can be wider than its card.
pub const column_margin = 98
pub const row_margin = half_height + line_gap

pub data Spot { x: Int, y: Int }

// A line goes right from its parent until x is `turn`, then up or down, and then right to its
// puppy.
pub data Line { parent: DogId, puppy: DogId, turn: Int }

// `spots` has the middle of each dog's card, by its id.
pub data Pedigree { spots: List<Spot>, lines: List<Line> }

// A dog's column, which of that column's litters it's in, and the last column that it has a puppy
// in.
data Rank { column: Size, litter: Size, reach: Size }

pub fn pedigree(dogs: [Dog]) -> Pedigree {
  proved require has_parents_first(dogs)

  // Every dog has a card, and no two overlap.
  claim result.spots.size == dogs.size
  claim every later in 0..dogs.size {
    every earlier in 0..later {
      are_apart(card_at(result.spots[earlier]), card_at(result.spots[later]))
    }
  }

  // Each dog is joined to both of its parents, and to no others.
  claim every line in result.lines {
    line.parent < line.puppy < dogs.size and is_puppy_of(dogs[line.puppy], line.parent)
  }

  claim every id, dog in dogs {
    if dog.parents is some(parents) {
      (any line in result.lines { line.puppy == id and line.parent == parents.first })
        and any line in result.lines { line.puppy == id and line.parent == parents.second }
    }
  }

  // No line passes behind or over another dog.
  claim every line in result.lines {
    every id, spot in result.spots {
      id == line.parent or id == line.puppy or misses(course_of(line, result.spots), card_at(spot))
    }
  }

  // Two lines run together only from one parent, or to one litter.
  claim every a in result.lines {
    every b in result.lines {
      a.parent == b.parent
        or are_one_litter(dogs, a.puppy, b.puppy)
        or only_cross(course_of(a, result.spots), course_of(b, result.spots))
    }
  }

  ranks = ranks_of(dogs)
  (across, down) = (column_middles(ranks), heights(dogs, ranks))
  spots = List.filled_by(dogs.size, id => Spot { x: across[ranks[id].column], y: down[id] })

  var lines = List<Line>()
  for puppy, dog in dogs {
    invariant every line in lines {
      line.parent < line.puppy < puppy
        and is_puppy_of(dogs[line.puppy], line.parent)
        and line.turn == spots[line.puppy].x - column_margin - ranks[line.puppy].litter * line_gap
    }

    parents = dog.parents else continue
    turn = spots[puppy].x - column_margin - ranks[puppy].litter * line_gap
    lines.push(Line { parent: parents.first, puppy, turn })
    lines.push(Line { parent: parents.second, puppy, turn })
  }

  prove every a in lines {
    every b in lines {
      are_one_litter(dogs, a.puppy, b.puppy)
        or are_apart(course_of(a, spots).across, course_of(b, spots).across)
    }
  }

  Pedigree { spots, lines }
}

fn is_younger_twin(dogs: [Dog], id: DogId) -> Bool {
  id % litter_size == 1
    and dogs[id].parents is not none
    and dogs[id].parents == dogs[id - 1].parents
}

// A founder is in column 0, and any other dog is one on from its later parent.
fn ranks_of(dogs: [Dog]) -> List<Rank> {
  proved require has_parents_first(dogs)
  claim result.size == dogs.size
  claim every puppy in 0..result.size {
    every parent in 0..puppy {
      if is_puppy_of(dogs[puppy], parent) {
        result[parent].column < result[puppy].column <= result[parent].reach
      }
    }
  }

  claim every later in 0..result.size {
    every earlier in 0..later {
      (a, b) = (result[earlier], result[later])
      a.column == 0
        or a.column != b.column
        or a.litter != b.litter
        or are_one_litter(dogs, earlier, later)
    }
  }

  var ranks = List<Rank>()
  for id, dog in dogs {
    var column = 0, litter = 0
    if is_younger_twin(dogs, id) {
      (column, litter) = (ranks[id - 1].column, ranks[id - 1].litter)
    } else if dog.parents is some(parents) {
      column = max(ranks[parents.first].column, ranks[parents.second].column) + 1
      litter = litter_count(ranks, column)
      ranks[parents.first].reach = max(ranks[parents.first].reach, column)
      ranks[parents.second].reach = max(ranks[parents.second].reach, column)
    }

    ranks.push(Rank { column, litter, reach: column })
  }

  ranks
}

fn litter_count(ranks: [Rank], column: Int) -> Int {
  claim result >= 0 and every rank in ranks { rank.column != column or rank.litter < result }

  ranks.map(rank => if rank.column == column { rank.litter + 1 } else { 0 }).max() else 0
}

// Before each column, there's room for each of its litters to have a turn of its own.
fn column_middles(ranks: [Rank]) -> List<Int> {
  claim every rank in ranks {
    rank.column < result.size and every earlier in 0..rank.column {
      result[earlier] + 2 * column_margin + rank.litter * line_gap <= result[rank.column]
    }
  }

  var middles: List<Int> = [0]
  for column in 1..=(ranks.map(rank => rank.column).max() else 0) {
    invariant every earlier in 0..column { middles[earlier] <= middles[column - 1] }
    invariant every rank in ranks {
      rank.column >= column or every earlier in 0..rank.column {
        middles[earlier] + 2 * column_margin + rank.litter * line_gap <= middles[rank.column]
      }
    }

    last_litter = max(litter_count(ranks, column) - 1, 0)
    middles.push(middles[column - 1] + 2 * column_margin + last_litter * line_gap)
  }

  middles
}

// How far one dog has to be above or below another. A dog's lines stay level with it until they
// turn.
fn clearance(a: Rank, b: Rank) -> Int {
  if a.column == b.column {
    return row_height + if a.litter == b.litter { 0 } else { litter_gap }
  }

  (left, right) = if a.column < b.column { (a, b) } else { (b, a) }
  if left.reach > right.column { return row_margin }
  if left.reach == right.column { line_gap } else { 0 }
}

// Each litter goes as near as it can to halfway between its parents.
fn heights(dogs: [Dog], ranks: [Rank]) -> List<Int> {
  proved require ranks.size == dogs.size
  claim result.size == dogs.size
  claim every later in 0..result.size {
    every earlier in 0..later {
      (result[earlier] - result[later]).abs() >= clearance(ranks[earlier], ranks[later])
    }
  }

  var found = List<Int>()
  for id, dog in dogs {
    has_twin_below = id + 1 < dogs.size and is_younger_twin(dogs, id + 1)
    wanted = match dog.parents {
      none => id * row_height
      some(_) if is_younger_twin(dogs, id) => found[id - 1] + row_height
      some(parents) => (found[parents.first] + found[parents.second] - row_height) / 2
    }

    // This looks below and above by turns, a little further each time.
    var y = wanted
    while not is_free(y, id, found, ranks)
        or (has_twin_below and not is_free(y + row_height, id + 1, found, ranks)) {
      y = 2 * wanted - y + if y <= wanted { line_gap / 2 } else { 0 }
    }

    found.push(y)
  }

  found
}

fn is_free(y: Int, id: DogId, taken: [Int], ranks: [Rank]) -> Bool {
  every other in 0..taken.size {
    (taken[other] - y).abs() >= clearance(ranks[other], ranks[id])
  }
}

pub data Bounds { left: Int, top: Int, width: Int, height: Int }

pub fn Pedigree.bounds(self) -> Bounds {
  (xs, ys) = (@spots.map(spot => spot.x), @spots.map(spot => spot.y))
  top = (ys.min() else 0) - row_margin
  bottom = (ys.max() else 0) + row_margin
  Bounds {
    left: -column_margin,
    top,
    width: (xs.max() else 0) + 2 * column_margin,
    height: bottom - top,
  }
}
