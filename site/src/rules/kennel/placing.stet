// Giving a dog a home, and counting the homes that have one.
part of kennel

pub fn Kennel.place(edit self, id: DogId, who: Who) {
  // A dog that's ready and passes everything is never turned down.
  claim succeeds
    == ((old @dogs).get(id) is some(dog)
      and not dog.is_placed()
      and dog.is_grown()
      and dog.is_comfortable()
      and (old @waiting).first_where(other => other.who == who) is some(household)
      and household.accepts(dog.body()))
  claim if fails {
    identical(self, old self)
  } else {
    @dogs[id].home is some(home)
      and home.household.who == who
      and (old @waiting).has(home.household)
  }

  // The dog goes as it is. No other dog changes, except that none is still meant for that home.
  claim if succeeds { is_moved_in(old @dogs[id], @dogs[id], @month) }
  claim @dogs.size == old @dogs.size and @month == old @month
  claim every other in 0..@dogs.size {
    other == id
      or if succeeds and old @dogs[other].is_meant_for(who) {
        is_tended(old @dogs[other], @dogs[other], :mean_for(none))
      } else {
        @dogs[other] == old @dogs[other]
      }
  }

  // That household stops waiting, and no other does.
  claim if succeeds {
    @waiting.size == old @waiting.size - 1
      and every household in old @waiting { @waiting.has(household) == (household.who != who) }
  }

  if id >= @dogs.size or @dogs[id].is_placed() { fail Refusal.not_here }
  at = @waiting.find_where(household => household.who == who) else fail Refusal.not_waiting
  if not @dogs[id].move_in(@waiting[at], @month) { fail Refusal.turned_down }
  for edit dog in @dogs {
    if dog.is_meant_for(who) { dog.tend(:mean_for(none)) }
  }

  _ = @waiting.remove(at)
}

pub fn Kennel.dog_living_with(self, who: Who) -> DogId? {
  claim match result {
    some(id) => @dogs[id].lives_with(who)
    none => every dog in @dogs { not dog.lives_with(who) }
  }

  @dogs.find_where(dog => dog.lives_with(who))
}

pub fn Kennel.residents_suited(self) -> Int {
  Resident.all.count(resident => @dog_living_with(:resident(resident)) is not none)
}

pub fn Kennel.is_complete(self) -> Bool { @residents_suited() == Resident.all.size }
