import ../testing/breeder { finished_game }

test "in a large family, every dog is to the right of its parents, with a place to itself" {
  dogs = finished_game().dogs
  spots = pedigree(dogs).spots
  for id, spot in spots {
    expect spots[..id].all(
      other => (other.x - spot.x).abs() >= 2 * column_margin
        or (other.y - spot.y).abs() >= row_height
    )
    parents = dogs[id].parents else continue
    expect spots[parents.first].x < spot.x and spots[parents.second].x < spot.x
  }
}
