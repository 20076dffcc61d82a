// Whole games. The proofs leave out panics and JSON, so the random ones look for both.
import json
import ../testing/breeder { finished_game }
import ../testing/random_play { play_at_random }
import ./kennel { Kennel }
import ./residents { Resident }

test "every resident can be suited, and every dog bred on the way finds a home" {
  kennel = finished_game()
  expect Resident.all.all(resident => kennel.dog_living_with(:resident(resident)) is not none)
  expect kennel.boarders().is_empty()
}

test "whatever is played, nothing panics, and the save reads back the same" (seed: Int) {
  var kennel = Kennel()
  for stretch in 0..4 {
    play_at_random(edit kennel, 200, seed +% stretch)
    expect json.try_decode<Kennel>(json.encode(kennel)) == kennel
  }
}

test "random play gets as far as grandpuppies with homes" {
  var kennel = Kennel()
  play_at_random(edit kennel, 800, 1)
  expect kennel.dogs.any(
    dog => dog.is_placed() and dog.parents is some(parents) and parents.first >= 6
  )
}
