// The moves that a player can make, and the everyday ones: passing a month and caring for the dogs.
part of kennel

// All that a player can do to a kennel.
pub type Move =
  | pass_month(seed: Int)
  | tend(id: DogId, chore: Chore)
  | measure_and_refit
  | edit_name(id: DogId, typed: Text, old_name: Text)
  | pair(first: DogId, second: DogId, picks: Picks, seed: Int, meant_for: Resident?)
  | place(id: DogId, who: Who)

pub table Refusal | text: Str {
  not_here        | "That dog isn’t in the kennel."
  name_taken      | "Another dog has been given that name."
  not_ready       | "Both parents have to be grown, measured and comfortable."
  close_kin       | "Those two are too closely related."
  too_many_picks  | "Only three genes can be picked."
  no_room         | "Twins need two free beds. Find someone a home first."
  not_waiting     | "That household isn’t looking for a dog any more."
  turned_down     | "That household can’t take this dog."
  replaced        | "A new kennel has been started in another tab."
}

// `stamp` is that of the kennel that the player was looking at.
pub fn Kennel.play(edit self, move: Move, stamp: Int?) {
  // A move that was meant for one kennel is never made in another.
  claim if succeeds { stamp == @stamp } else { identical(self, old self) }

  if stamp != @stamp { fail Refusal.replaced }
  match move {
    :pass_month(seed) => @pass_month(seed)
    :tend(id, chore) => @tend(id, chore)
    :measure_and_refit => @measure_and_refit()
    :edit_name(id, typed, old_name) => @edit_name(id, typed, old_name)
    :pair(first, second, picks, seed, meant_for) => @pair(first, second, picks, seed, meant_for)
    :place(id, who) => @place(id, who)
  }
}

pub fn Kennel.pass_month(edit self, seed: Int) {
  claim @month == old @month + 1 and @dogs.size == old @dogs.size
  claim every id in 0..@dogs.size { is_a_month_older(old @dogs[id], @dogs[id]) }
  claim @suits_each_newcomer() and @has_someone_to_breed_for()
  claim @still_has_the_suitors_in(old @waiting)

  // If a dog is left with nobody to suit it, that's because a newcomer came for another.
  claim @has_a_suitor_for_each_dog() or @has_met(:newcomer(old @newcomers_so_far))

  @month += 1
  for edit dog in @dogs { dog.grow() }

  var rng = random.new(seed)
  @welcome_resident()
  @welcome_newcomer(edit rng)
}

spec fn differ_only_at(id: DogId, was: [Dog], now: [Dog]) -> Bool {
  now.size == was.size and every other in 0..was.size { other == id or now[other] == was[other] }
}

pub fn Kennel.tend(edit self, id: DogId, chore: Chore) {
  claim succeeds
    == ((old @dogs).get(id) is some(dog)
      and not dog.is_placed()
      and (if chore is :rename(name) { old @may_be_called(id, name) })
      and if chore is :mean_for(some(resident)) { old @is_waiting(resident) })
  claim if fails { identical(self, old self) } else { is_tended(old @dogs[id], @dogs[id], chore) }

  // No other dog changes, and nor does the town or the date.
  claim differ_only_at(id, old @dogs, @dogs) and @waiting == old @waiting and @month == old @month

  if id >= @dogs.size or @dogs[id].is_placed() { fail Refusal.not_here }
  if chore is :rename(name) and @rival_for(id, name) is not none { fail Refusal.name_taken }
  if chore is :mean_for(some(resident)) and not @is_waiting(resident) { fail Refusal.not_waiting }
  @dogs[id].tend(chore)
}

pub fn Kennel.measure_and_refit(edit self) {
  claim @dogs.size == old @dogs.size and @waiting == old @waiting and @month == old @month
  claim every id in 0..@dogs.size {
    old @dogs[id].is_placed() or is_kept_up(old @dogs[id], @dogs[id])
  }

  for edit dog in @dogs {
    if dog.is_placed() { continue }
    dog.tend(:measure)
    if not dog.is_comfortable() { dog.tend(:refit) }
  }
}
