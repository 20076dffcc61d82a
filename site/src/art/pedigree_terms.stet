// The terms that the claims about the family tree are written in.
import ../rules/dog { Dog, DogId }
import ./pedigree { Line, Spot, half_height, half_width }

pub spec fn has_parents_first(dogs: [Dog]) -> Bool {
  every id, dog in dogs {
    if dog.parents is some(parents) { parents.first < id and parents.second < id }
  }
}

// Twins are next to each other in the record, and the elder's id is even.
pub spec fn are_one_litter(dogs: [Dog], a: DogId, b: DogId) -> Bool {
  require a < dogs.size and b < dogs.size

  a / 2 == b / 2 and dogs[a].parents == dogs[b].parents
}

pub spec data Area { left: Int, right: Int, top: Int, bottom: Int }

spec fn area_between(x1: Int, y1: Int, x2: Int, y2: Int) -> Area {
  Area { left: min(x1, x2), right: max(x1, x2), top: min(y1, y2), bottom: max(y1, y2) }
}

// There's a gap between them that can be seen.
pub spec fn are_apart(a: Area, b: Area) -> Bool {
  a.right + 8 <= b.left or b.right + 8 <= a.left or a.bottom + 8 <= b.top or b.bottom + 8 <= a.top
}

pub spec fn card_at(spot: Spot) -> Area {
  area_between(spot.x - half_width, spot.y - half_height, spot.x + half_width, spot.y + half_height)
}

// A line's three stretches, from the edge of one card to the edge of the other.
pub spec data Course { out: Area, across: Area, onward: Area }

pub spec fn course_of(line: Line, spots: [Spot]) -> Course {
  require line.parent < spots.size and line.puppy < spots.size

  (from, to) = (spots[line.parent], spots[line.puppy])
  Course {
    out: area_between(from.x + half_width, from.y, line.turn, from.y),
    across: area_between(line.turn, from.y, line.turn, to.y),
    onward: area_between(line.turn, to.y, to.x - half_width, to.y),
  }
}

pub spec fn misses(course: Course, card: Area) -> Bool {
  are_apart(course.out, card) and are_apart(course.across, card) and are_apart(course.onward, card)
}

// No stretch of one lies along a stretch of the other.
pub spec fn only_cross(a: Course, b: Course) -> Bool {
  are_apart(a.across, b.across)
    and are_apart(a.out, b.out)
    and are_apart(a.out, b.onward)
    and are_apart(a.onward, b.out)
    and are_apart(a.onward, b.onward)
}
