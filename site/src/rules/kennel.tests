import ../testing/kennels {
  after_months, bolster, button, duchess, grown_kennel, marigold, pip, raise, spindle,
}
import ./body { Body }
import ./genes { Gene, Schedule, all_genes }
import ./news { advice }

test "the first twins are born alike and end up nothing alike" {
  expect Kennel().dogs[pip].body() == Kennel().dogs[button].body()
  dogs = grown_kennel().dogs
  expect dogs[pip].body() == Body { legs: 76, back: 44, ears: 13, muzzle: 18 }
  expect dogs[button].body() == Body { legs: 10, back: 36, ears: 37, muzzle: 6 }
}

test "both twins get the genes that were picked" (seed: Int) {
  var kennel = Kennel(), picks = Picks()
  picks[Gene { part: :back, edge: :start }] = :second
  picks[Gene { part: :back, edge: :stop }] = :first
  kennel.pair(bolster, spindle, picks, seed)
  expect kennel.dogs[6..].map(dog => dog.name) == ["Trestle", "Mop"]
  expect kennel.dogs[6..].all(dog => dog.genes.back == Schedule { start: 0, stop: 12 })
}

test "a gene that isn't picked comes from each parent about half the time" {
  var rng = random.new(1), count = 0
  gene = all_genes[each(0..8)]
  for _ in 0..400 {
    if toss(Picks(), edit rng).has(gene) { count += 1 }
  }

  expect 160 < count < 240
}

test "puppies, close kin and a full kennel can't have a litter" {
  var kennel = Kennel()
  expect kennel.pair(pip, bolster, Picks(), 0) fails Refusal.not_ready
  expect kennel.pair(bolster, 99, Picks(), 0) fails Refusal.not_here

  kennel = grown_kennel()
  expect kennel.pair(pip, pip, Picks(), 0) fails Refusal.close_kin
  expect kennel.pair(pip, button, Picks(), 0) fails Refusal.close_kin
  expect kennel.pair(duchess, pip, Picks(), 0) fails Refusal.close_kin
  greedy: Picks = Map.of(all_genes[..4], gene => (gene, :first))
  expect kennel.pair(pip, bolster, greedy, 0) fails Refusal.too_many_picks
  kennel.pair(pip, bolster, Picks(), 0)
  expect kennel.pair(pip, bolster, Picks(), 0) fails Refusal.no_room
}

test "half-siblings can't be paired, whichever parent they share and whichever is named first" {
  (shared, trestle) = (each(marigold, duchess), 6)
  (mother, father) = each((shared, spindle), (spindle, shared))
  (first, second) = each((pip, trestle), (trestle, pip))
  var kennel = Kennel()
  kennel.pair(mother, father, Picks(), 0)
  raise(edit kennel, 12)
  kennel.place(bolster, :resident(:bargee))
  kennel.place(pip, :resident(:walker))
  expect kennel.pair(first, second, Picks(), 0) fails Refusal.close_kin
  expect kennel.pair(pip, spindle, Picks(), 0) succeeds
}

test "a placed dog frees its bed, stays in the record and can still be a parent" {
  var kennel = Kennel()
  expect kennel.place(marigold, :resident(:bargee)) fails Refusal.turned_down
  kennel.place(bolster, :resident(:bargee))
  expect kennel.boarders() == [0, 2, 3, 4, 5]
    and kennel.dog_living_with(:resident(:bargee)) == bolster
  expect kennel.place(bolster, :resident(:walker)) fails Refusal.not_here
  expect kennel.place(spindle, :resident(:bargee)) fails Refusal.not_waiting
  expect kennel.tend(bolster, :rename("Rex")) fails Refusal.not_here
  kennel.pair(bolster, spindle, Picks(), 0)
}

test "residents arrive one at a time, and no more than four wait" {
  residents =
    after_months(3).waiting.map(household => household.who).filter(who => who is :resident(_))
  expect residents
    == [:resident(:bargee), :resident(:walker), :resident(:cat_owner), :resident(:baker)]
}

test "somebody turns up for every odd dog" (seed: i32) {
  var kennel = Kennel()
  kennel.pair(marigold, spindle, Picks(), seed)
  for month in 0..12 + bed_count { kennel.pass_month(month + seed) }
  expect kennel.dogs.all(dog => kennel.waiting.any(household => household.accepts(dog.body())))
}

test "a newcomer leaves when the only dog that suits them has gone elsewhere" {
  var kennel = after_months(101), rng = random.new(0)
  kennel.newcomers_so_far = 100
  kennel.waiting.push(newcomer_for(kennel.dogs[bolster].body(), 99, 0, edit rng))
  kennel.welcome_newcomer(edit rng)
  expect kennel.has_met(:newcomer(99))
  kennel.place(bolster, :resident(:bargee))
  kennel.pass_month(0)
  expect not kennel.has_met(:newcomer(99))
}

test "of two households that suit a dog, the advice names the earlier arrival" {
  var kennel = after_months(2), rng = random.new(0)
  kennel.place(bolster, :resident(:bargee))
  kennel.waiting =
    [0, 1].map(number => newcomer_for(kennel.dogs[spindle].body(), number, number + 1, edit rng))
  expect advice(kennel) == "Spindle would suit Mrs Tibbs."
}
