import ../rules/breeder { finished_game }

test "in a large family, every dog is to the right of its parents, with a place to itself" {
  dogs = finished_game().dogs
  spots = pedigree(dogs).spots
  for id, (x, y) in spots {
    expect spots[..id].all(
      other => (other.0 - x).abs() > column_width - 1.0 or (other.1 - y).abs() > row_height - 1.0
    )
    parents = dogs[id].parents else continue
    expect spots[parents.first].0 < x and spots[parents.second].0 < x
  }
}
