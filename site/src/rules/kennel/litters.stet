// Pairing two dogs, and the twins that come of it. What makes a dog ready, or close kin, is in
// pairing.stet, which the suggestions use too.
part of kennel

pub const bed_count = 8

pub fn Kennel.has_room_for_litter(self) -> Bool { @boarders().size + litter_size <= bed_count }

pub fn Kennel.why_not_pair(self, first: DogId, second: DogId) -> Refusal? {
  if first >= @dogs.size or second >= @dogs.size { return :not_here }
  if [first, second].any(id => why_not_a_parent(@dogs[id]) is not none) { return :not_ready }
  if are_close_kin(@dogs, first, second) { return :close_kin }
  if not @has_room_for_litter() { return :no_room }
  none
}

// The puppies go at the end of the record.
pub fn Kennel.pair(
  edit self,
  first: DogId,
  second: DogId,
  picks: Picks,
  seed: Int,
  meant_for: Resident? = none,
) {
  // The limits are written out, so that a slip in a constant is caught.
  claim succeeds
    == (first < old @dogs.size
      and second < old @dogs.size
      and is_ready_to_pair(old @dogs[first])
      and is_ready_to_pair(old @dogs[second])
      and not are_too_close(old @dogs, first, second)
      and picks.size <= 3
      and (old @dogs).count(dog => dog.home is none) + 2 <= 8
      and if meant_for is some(resident) { old @is_waiting(resident) })
  claim if fails { identical(self, old self) } else { @dogs.size == old @dogs.size + 2 }
  claim every id in old @dogs.size..@dogs.size {
    @dogs[id].parents is some(parents) and parents.first == first and parents.second == second
  }

  // Both twins get each picked gene from the parent that it was picked from, and the record says
  // so.
  claim every id in old @dogs.size..@dogs.size {
    @dogs[id].parents?.chosen == picks.keys() and every gene, side in picks {
      @dogs[id].genes.age(gene)
        == @dogs[if side is :first { first } else { second }].genes.age(gene)
    }
  }

  // They're newborn, in the kennel and meant for whoever they were bred for.
  claim every id in old @dogs.size..@dogs.size {
    @dogs[id].born == @month and @dogs[id].home is none and @dogs[id].meant_for == meant_for
  }

  // They start on the diet that the odds name, or on regular meals if they're meant for nobody.
  claim every id in old @dogs.size..@dogs.size {
    plan = Plan { first: old @dogs[first].genes, second: old @dogs[second].genes, picks }
    if meant_for is some(resident) and old @waiting_home(resident) is some(household) {
      @dogs[id].care.diet == odds(household, plan.outcomes()).diet
    } else {
      @dogs[id].care.diet is :regular
    }
  }

  // Nothing else changes.
  claim every id in 0..old @dogs.size { @dogs[id] == old @dogs[id] }
  claim @waiting == old @waiting and @month == old @month

  if @why_not_pair(first, second) is some(refusal) { fail refusal }
  if picks.size > most_picks { fail Refusal.too_many_picks }

  var diet = Diet.regular
  if meant_for is some(resident) {
    household = @waiting_home(resident) else fail Refusal.not_waiting
    plan = Plan { first: @dogs[first].genes, second: @dogs[second].genes, picks }
    diet = odds(household, plan.outcomes()).diet
  }

  var rng = random.new(seed)
  for _ in 0..litter_size {
    genes = inherit(@dogs[first].genes, @dogs[second].genes, toss(picks, edit rng))
    looks = looks_from(@dogs[first].looks, @dogs[second].looks, edit rng)
    name = fresh_name(@dogs.map(dog => dog.name))
    parents = Parents { first, second, chosen: picks.keys() }
    @dogs.push(Dog(name, parents, genes, looks, @month, diet, meant_for))
  }
}
