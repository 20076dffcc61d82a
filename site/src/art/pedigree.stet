// Where each dog goes in the family tree, which has a column for each generation.
import ../rules/dog { Dog }

pub const column_width = 164.0
pub const row_height = 84.0
const aspect = 1.9

// `spots` has the middle of each dog's place, by its id.
pub data Pedigree { spots: List<(F64, F64)>, width: F64, height: F64 }

// A founder is of generation 0, and any other dog is one on from its later parent.
fn generations(dogs: [Dog]) -> List<Int> {
  var found = List<Int>()
  for dog in dogs {
    found.push(
      dog.parents.map(parents => max(found[parents.first], found[parents.second]) + 1) else 0
    )
  }

  found
}

pub fn pedigree(dogs: [Dog]) -> Pedigree {
  columns = generations(dogs)
  sizes =
    List.filled_by((columns.max() else 0) + 1, column => columns.count(other => other == column))
  width = max(F64(sizes.size) * column_width, F64(sizes.max() else 1) * row_height * aspect)
  height = width / aspect
  spots = List.filled_by(dogs.size, id => {
    column = columns[id]
    row = columns[..id].count(other => other == column)
    (width * (F64(column) + 0.5) / F64(sizes.size), height * (F64(row) + 0.5) / F64(sizes[column]))
  })

  Pedigree { spots, width, height }
}
