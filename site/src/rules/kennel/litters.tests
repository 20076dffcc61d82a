import ../../testing/kennels {
  bolster, button, duchess, grown_kennel, marigold, pip, raise, spindle,
}
import ../genes { Gene, Schedule, all_genes }

test "both twins get the genes that were picked" (seed: Int) {
  var kennel = Kennel(), picks = Picks()
  picks[Gene { part: :back, edge: :start }] = :second
  picks[Gene { part: :back, edge: :stop }] = :first
  kennel.pair(bolster, spindle, picks, seed)
  expect kennel.dogs[6..].map(dog => dog.name) == ["Trestle", "Mop"]
  expect kennel.dogs[6..].all(dog => dog.genes.back == Schedule { start: 0, stop: 12 })
}

test "a gene that isn't picked comes from each parent about half the time" {
  var rng = random.new(1), count = 0
  gene = all_genes[each(0..8)]
  for _ in 0..400 {
    if toss(Picks(), edit rng).has(gene) { count += 1 }
  }

  expect 160 < count < 240
}

test "puppies, close kin and a full kennel can't have a litter" {
  var kennel = Kennel()
  expect kennel.pair(pip, bolster, Picks(), 0) fails Refusal.not_ready
  expect kennel.pair(bolster, 99, Picks(), 0) fails Refusal.not_here

  kennel = grown_kennel()
  expect kennel.pair(pip, pip, Picks(), 0) fails Refusal.close_kin
  expect kennel.pair(pip, button, Picks(), 0) fails Refusal.close_kin
  expect kennel.pair(duchess, pip, Picks(), 0) fails Refusal.close_kin
  greedy: Picks = Map.of(all_genes[..4], gene => (gene, :first))
  expect kennel.pair(pip, bolster, greedy, 0) fails Refusal.too_many_picks
  kennel.pair(pip, bolster, Picks(), 0)
  expect kennel.pair(pip, bolster, Picks(), 0) fails Refusal.no_room
}

test "half-siblings can't be paired, whichever parent they share and whichever is named first" {
  (shared, trestle) = (each(marigold, duchess), 6)
  (mother, father) = each((shared, spindle), (spindle, shared))
  (first, second) = each((pip, trestle), (trestle, pip))
  var kennel = Kennel()
  kennel.pair(mother, father, Picks(), 0)
  raise(edit kennel, 12)
  kennel.place(bolster, :resident(:bargee))
  kennel.place(pip, :resident(:walker))
  expect kennel.pair(first, second, Picks(), 0) fails Refusal.close_kin
  expect kennel.pair(pip, spindle, Picks(), 0) succeeds
}
