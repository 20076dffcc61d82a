// Who comes to town as the months pass, and who leaves.
part of kennel

const most_residents_waiting = 4

pub fn Kennel.has_met(self, who: Who) -> Bool {
  claim result
    == ((any household in @waiting { household.who == who })
      or any dog in @dogs { dog.lives_with(who) })

  @waiting.any(household => household.who == who) or @dog_living_with(who) is not none
}

// A resident is waiting, unless all twelve have their dogs.
spec fn Kennel.has_someone_to_breed_for(self) -> Bool {
  (any household in @waiting { household.who is :resident(_) })
    or every resident in Resident.all { @dog_living_with(:resident(resident)) is not none }
}

fn Kennel.welcome_resident(edit self) {
  claim @has_someone_to_breed_for()

  if @waiting.count(household => household.who is :resident(_)) >= most_residents_waiting { return }
  next = Resident.all.first_where(resident => not @has_met(:resident(resident))) else return
  @waiting.push(home_of(next, @month))
}

spec fn needs_a_home(dog: Dog) -> Bool { dog.is_grown() and dog.home is none }

spec fn Kennel.suits_each_newcomer(self) -> Bool {
  every household in @waiting {
    household.who is :resident(_)
      or any dog in @dogs { needs_a_home(dog) and household.accepts(dog.body()) }
  }
}

// Nobody has left town who would suit a dog that's still here.
spec fn Kennel.still_has_the_suitors_in(self, earlier: [Household]) -> Bool {
  every household in earlier {
    every dog in @dogs {
      if needs_a_home(dog) and household.accepts(dog.body()) { @waiting.has(household) }
    }
  }
}

spec fn Kennel.has_a_suitor_for_each_dog(self) -> Bool {
  every dog in @dogs {
    if needs_a_home(dog) {
      any household in @waiting { household.accepts(dog.body()) }
    }
  }
}

// Word gets round, so each month somebody moves to town who suits a dog that nobody else does. A
// newcomer leaves again once no dog here would suit them.
fn Kennel.welcome_newcomer(edit self, edit rng: Rng) {
  proved require @newcomers_so_far < @month
  claim @suits_each_newcomer()
  claim @still_has_the_suitors_in(old @waiting)
  claim @has_a_suitor_for_each_dog() or @has_met(:newcomer(old @newcomers_so_far))
  claim every household in old @waiting { household.who is :newcomer(_) or @waiting.has(household) }

  bodies = @dogs.filter(dog => dog.is_grown() and not dog.is_placed()).map(dog => dog.body())
  @waiting.retain(
    household => household.who is :resident(_) or bodies.any(body => household.accepts(body))
  )

  unsuited =
    bodies.first_where(body => not @waiting.any(household => household.accepts(body))) else return
  @waiting.push(newcomer_for(unsuited, @newcomers_so_far, @month, edit rng))
  @newcomers_so_far += 1
}
