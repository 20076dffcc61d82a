// The whole game: every dog there has been, the households that are waiting, and the date. This
// file has what's always true of a kennel. The ways to change one are in kennel/, as parts of this
// module, so each claim on `every method` covers them all.
import json { Json }
import random { Rng }
import unicode { name_key }
import ./body { Diet }
import ./dog {
  Chore, Dog, DogId, Parents, carries_on, is_a_month_older, is_kept_up, is_moved_in, is_tended,
}
import ./founders { first_dogs, founder_count, founders_born }
import ./genes { inherit }
import ./households { Household, Who, home_of, newcomer_for }
import ./looks { looks_from }
import ./odds { Plan, odds }
import ./pairing {
  Picks, are_close_kin, are_too_close, is_ready_to_pair, litter_size, most_picks, toss,
  why_not_a_parent,
}
import ./residents { Resident }

part kennel/arrivals, kennel/litters, kennel/moves, kennel/names, kennel/placing

pub type Kennel {
  // Months since the March when the kennel opened.
  pub readonly month: Size,
  // The family record, in order of birth.
  pub readonly dogs: List<Dog>,
  pub readonly waiting: List<Household>,
  newcomers_so_far: Size,
  // Each fresh start has a new stamp, since ids from the old kennel would mean other dogs in it.
  pub readonly stamp: Int? = none,
}
  // The record begins with the four founders, and every dog after them has parents.
  claim @dogs.size >= founder_count
  claim every id in 0..@dogs.size { (@dogs[id].parents is none) == (id < founder_count) }
  // Each growth gene comes from one of the two parents.
  claim every id in 0..@dogs.size {
    if @dogs[id].parents is some(parents) {
      parents.first < id
        and parents.second < id
        and @dogs[id].genes.come_from(@dogs[parents.first].genes, @dogs[parents.second].genes)
    }
  }
  // No dog was bred from close kin, or with more than three genes picked.
  claim every dog in @dogs {
    if dog.parents is some(parents) {
      not are_too_close(@dogs, parents.first, parents.second) and parents.chosen.size <= 3
    }
  }
  // No dog is ever without one of the eight beds.
  claim @dogs.count(dog => dog.home is none) <= 8
  // No dog is older than the founders, and none moved in before the kennel opened or in the future.
  claim every dog in @dogs {
    dog.born >= founders_born and if dog.home is some(home) { 0 <= home.since <= @month }
  }
  // Every dog has grown for each month since it was born, until its last part stopped.
  claim every dog in @dogs {
    dog.months_grown() == min(@month - dog.born, dog.genes.grown_at())
  }
  // No household has two dogs.
  // allow(slow-guard): A game has some 40 dogs, and a save with 500 opens no slower for this.
  claim every later in 0..@dogs.size {
    if @dogs[later].home is some(home) {
      every earlier in 0..later { not @dogs[earlier].lives_with(home.household.who) }
    }
  }
  // A household that has its dog isn't waiting.
  // allow(slow-guard): Only a dozen or so households wait at once.
  claim every household in @waiting {
    every dog in @dogs { not dog.lives_with(household.who) }
  }
  // Nobody waits twice over.
  // allow(slow-guard): Only a dozen or so households wait at once.
  claim every later in 0..@waiting.size {
    every earlier in 0..later { @waiting[earlier].who != @waiting[later].who }
  }
  // At most one newcomer has come each month, and the next one's number is free.
  claim @newcomers_so_far <= @month
  claim every household in @waiting { is_counted(household.who, @newcomers_so_far) }
  claim every dog in @dogs {
    if dog.home is some(home) { is_counted(home.household.who, @newcomers_so_far) }
  }
  // Only a dog in the kennel is ever meant for anybody, and only for a waiting resident.
  // allow(slow-guard): Only a dozen or so households wait at once.
  claim every dog in @dogs {
    if dog.meant_for is some(resident) {
      dog.home is none and any household in @waiting { household.who == :resident(resident) }
    }
  }
  claim every method { @stamp == old @stamp }
  // A resident goes on waiting until they have a dog.
  claim every method {
    every household in old @waiting {
      if household.who is :resident(_) { @has_met(household.who) }
    }
  }
  // No dog is given a name that another has. This is a rule about changes, since an older save may
  // have two dogs of one name, and still has to be read.
  claim every method {
    every id in 0..@dogs.size {
      (id < old @dogs.size and name_key(@dogs[id].name) == name_key(old @dogs[id].name))
        or every other in 0..@dogs.size {
          other == id or name_key(@dogs[other].name) != name_key(@dogs[id].name)
        }
    }
  }
  // Whatever is done, no dog leaves the record or has its past rewritten, no bone shrinks, and a
  // placed dog stays as it is.
  claim every method {
    @dogs.size >= old @dogs.size
      and every id in 0..old @dogs.size { carries_on(old @dogs[id], @dogs[id]) }
  }

pub Kennel is Json

spec fn is_counted(who: Who, newcomers: Size) -> Bool {
  if who is :newcomer(number) { number < newcomers } else { true }
}

pub fn Kennel.new(stamp: Int? = none) -> Kennel {
  waiting = Resident.all[..3].map(resident => home_of(resident, 0))
  Kennel { month: 0, dogs: first_dogs(), waiting, newcomers_so_far: 0, stamp }
}

// The dogs that have no home yet.
pub fn Kennel.boarders(self) -> List<DogId> {
  claim result.size == @dogs.count(dog => dog.home is none)
  claim every id in 0..@dogs.size { result.has(id) == (@dogs[id].home is none) }

  var ids = List<DogId>()
  for id, dog in @dogs {
    if not dog.is_placed() { ids.push(id) }
  }

  ids
}

pub fn Kennel.is_waiting(self, resident: Resident) -> Bool {
  claim result == any household in @waiting { household.who == :resident(resident) }

  @waiting_home(resident) is not none
}

pub fn Kennel.waiting_home(self, resident: Resident) -> Household? {
  @waiting.first_where(household => household.who == :resident(resident))
}
