// The whole game: every dog there has been, the households that are waiting, and the date.
import json { Json }
import random { Rng }
import unicode { name_key }
import ./body { Diet }
import ./dog { Chore, Dog, DogId, Parents, is_a_month_older, is_kept_up, is_moved_in, is_tended }
import ./founders { first_dogs, founder_count, founders_born }
import ./genes { inherit }
import ./households { Household, Who, home_of, newcomer_for }
import ./looks { looks_from }
import ./odds { Plan, odds }
import ./pairing {
  Picks, are_close_kin, are_too_close, is_ready_to_pair, litter_size, most_picks, toss,
  why_not_a_parent,
}
import ./residents { Resident }

part kennel/names

pub const bed_count = 8
const most_residents_waiting = 4

pub type Kennel {
  // Months since the March when the kennel opened.
  pub readonly month: Size,
  // The family record, in order of birth.
  pub readonly dogs: List<Dog>,
  pub readonly waiting: List<Household>,
  newcomers_so_far: Size,
  // Each fresh start has a new stamp, since ids from the old kennel would mean other dogs in it.
  pub readonly stamp: Int? = none,
}
  // The record begins with the four founders, and every dog after them has parents.
  claim @dogs.size >= founder_count
  claim every id in 0..@dogs.size { (@dogs[id].parents is none) == (id < founder_count) }
  // Each growth gene comes from one of the two parents.
  claim every id in 0..@dogs.size {
    if @dogs[id].parents is some(parents) {
      parents.first < id
        and parents.second < id
        and @dogs[id].genes.come_from(@dogs[parents.first].genes, @dogs[parents.second].genes)
    }
  }
  // No dog was bred from close kin, or with more than three genes picked.
  claim every dog in @dogs {
    if dog.parents is some(parents) {
      not are_too_close(@dogs, parents.first, parents.second) and parents.chosen.size <= 3
    }
  }
  // No dog is ever without one of the eight beds.
  claim @dogs.count(dog => dog.home is none) <= 8
  // No dog is older than the founders, and none moved in before the kennel opened or in the future.
  claim every dog in @dogs {
    dog.born >= founders_born and if dog.home is some(home) { 0 <= home.since <= @month }
  }
  // Every dog has grown for each month since it was born, until its last part stopped.
  claim every dog in @dogs {
    dog.months_grown() == min(@month - dog.born, dog.genes.grown_at())
  }
  // No household has two dogs.
  // allow(slow-guard): A game has some 40 dogs, and a save with 500 opens no slower for this.
  claim every later in 0..@dogs.size {
    if @dogs[later].home is some(home) {
      every earlier in 0..later { not @dogs[earlier].lives_with(home.household.who) }
    }
  }
  // A household that has its dog isn't waiting.
  // allow(slow-guard): Only a dozen or so households wait at once.
  claim every household in @waiting {
    every dog in @dogs { not dog.lives_with(household.who) }
  }
  // Nobody waits twice over.
  // allow(slow-guard): Only a dozen or so households wait at once.
  claim every later in 0..@waiting.size {
    every earlier in 0..later { @waiting[earlier].who != @waiting[later].who }
  }
  // At most one newcomer has come each month, and the next one's number is free.
  claim @newcomers_so_far <= @month
  claim every household in @waiting { is_counted(household.who, @newcomers_so_far) }
  claim every dog in @dogs {
    if dog.home is some(home) { is_counted(home.household.who, @newcomers_so_far) }
  }
  // Only a dog in the kennel is ever meant for anybody, and only for a waiting resident.
  // allow(slow-guard): Only a dozen or so households wait at once.
  claim every dog in @dogs {
    if dog.meant_for is some(resident) {
      dog.home is none and any household in @waiting { household.who == :resident(resident) }
    }
  }
  claim every method { @stamp == old @stamp }
  // A resident goes on waiting until they have a dog.
  claim every method {
    every household in old @waiting {
      if household.who is :resident(_) { @has_met(household.who) }
    }
  }
  // No dog is given a name that another has. This is a rule about changes, since an older save may
  // have two dogs of one name, and still has to be read.
  claim every method {
    every id in 0..@dogs.size {
      (id < old @dogs.size and name_key(@dogs[id].name) == name_key(old @dogs[id].name))
        or every other in 0..@dogs.size {
          other == id or name_key(@dogs[other].name) != name_key(@dogs[id].name)
        }
    }
  }
  // Whatever is done, no dog leaves the record or has its past rewritten, no bone shrinks, and a
  // placed dog stays as it is.
  claim every method {
    @dogs.size >= old @dogs.size
      and every id in 0..old @dogs.size { carries_on(old @dogs[id], @dogs[id]) }
  }

pub Kennel is Json

spec fn is_counted(who: Who, newcomers: Size) -> Bool {
  if who is :newcomer(number) { number < newcomers } else { true }
}

spec fn carries_on(was: Dog, now: Dog) -> Bool {
  now.genes == was.genes
    and now.parents == was.parents
    and now.looks == was.looks
    and now.born == was.born
    and now.history.size >= was.history.size
    and (every age in 0..was.history.size { now.history[age] == was.history[age] })
    and now.body().is_no_smaller_than(was.body())
    and (was.home is none or now == was)
}

spec fn differ_only_at(id: DogId, was: [Dog], now: [Dog]) -> Bool {
  now.size == was.size and every other in 0..was.size { other == id or now[other] == was[other] }
}

// All that a player can do to a kennel.
pub type Move =
  | pass_month(seed: Int)
  | tend(id: DogId, chore: Chore)
  | measure_and_refit
  | edit_name(id: DogId, typed: Text, old_name: Text)
  | pair(first: DogId, second: DogId, picks: Picks, seed: Int, meant_for: Resident?)
  | place(id: DogId, who: Who)

pub table Refusal | text: Str {
  not_here        | "That dog isn’t in the kennel."
  name_taken      | "Another dog has been given that name."
  not_ready       | "Both parents have to be grown, measured and comfortable."
  close_kin       | "Those two are too closely related."
  too_many_picks  | "Only three genes can be picked."
  no_room         | "Twins need two free beds. Find someone a home first."
  not_waiting     | "That household isn’t looking for a dog any more."
  turned_down     | "That household can’t take this dog."
  replaced        | "A new kennel has been started in another tab."
}

pub fn Kennel.new(stamp: Int? = none) -> Kennel {
  waiting = Resident.all[..3].map(resident => home_of(resident, 0))
  Kennel { month: 0, dogs: first_dogs(), waiting, newcomers_so_far: 0, stamp }
}

// The dogs that have no home yet.
pub fn Kennel.boarders(self) -> List<DogId> {
  claim result.size == @dogs.count(dog => dog.home is none)
  claim every id in 0..@dogs.size { result.has(id) == (@dogs[id].home is none) }

  var ids = List<DogId>()
  for id, dog in @dogs {
    if not dog.is_placed() { ids.push(id) }
  }

  ids
}

pub fn Kennel.has_room_for_litter(self) -> Bool { @boarders().size + litter_size <= bed_count }

pub fn Kennel.dog_living_with(self, who: Who) -> DogId? {
  claim match result {
    some(id) => @dogs[id].lives_with(who)
    none => every dog in @dogs { not dog.lives_with(who) }
  }

  @dogs.find_where(dog => dog.lives_with(who))
}

pub fn Kennel.is_waiting(self, resident: Resident) -> Bool {
  claim result == any household in @waiting { household.who == :resident(resident) }

  @waiting_home(resident) is not none
}

pub fn Kennel.waiting_home(self, resident: Resident) -> Household? {
  @waiting.first_where(household => household.who == :resident(resident))
}

pub fn Kennel.residents_suited(self) -> Int {
  Resident.all.count(resident => @dog_living_with(:resident(resident)) is not none)
}

pub fn Kennel.is_complete(self) -> Bool { @residents_suited() == Resident.all.size }

pub fn Kennel.descent(self, id: DogId) -> Text {
  parents = @dogs[id].parents else return "Founder"
  "{@dogs[parents.first].name} × {@dogs[parents.second].name}"
}

// `stamp` is that of the kennel that the player was looking at.
pub fn Kennel.play(edit self, move: Move, stamp: Int?) {
  // A move that was meant for one kennel is never made in another.
  claim if succeeds { stamp == @stamp } else { identical(self, old self) }

  if stamp != @stamp { fail Refusal.replaced }
  match move {
    :pass_month(seed) => @pass_month(seed)
    :tend(id, chore) => @tend(id, chore)
    :measure_and_refit => @measure_and_refit()
    :edit_name(id, typed, old_name) => @edit_name(id, typed, old_name)
    :pair(first, second, picks, seed, meant_for) => @pair(first, second, picks, seed, meant_for)
    :place(id, who) => @place(id, who)
  }
}

pub fn Kennel.tend(edit self, id: DogId, chore: Chore) {
  claim succeeds
    == ((old @dogs).get(id) is some(dog)
      and not dog.is_placed()
      and (if chore is :rename(name) { old @may_be_called(id, name) })
      and if chore is :mean_for(some(resident)) { old @is_waiting(resident) })
  claim if fails { identical(self, old self) } else { is_tended(old @dogs[id], @dogs[id], chore) }

  // No other dog changes, and nor does the town or the date.
  claim differ_only_at(id, old @dogs, @dogs) and @waiting == old @waiting and @month == old @month

  if id >= @dogs.size or @dogs[id].is_placed() { fail Refusal.not_here }
  if chore is :rename(name) and @rival_for(id, name) is not none { fail Refusal.name_taken }
  if chore is :mean_for(some(resident)) and not @is_waiting(resident) { fail Refusal.not_waiting }
  @dogs[id].tend(chore)
}

pub fn Kennel.measure_and_refit(edit self) {
  claim @dogs.size == old @dogs.size and @waiting == old @waiting and @month == old @month
  claim every id in 0..@dogs.size {
    old @dogs[id].is_placed() or is_kept_up(old @dogs[id], @dogs[id])
  }

  for edit dog in @dogs {
    if dog.is_placed() { continue }
    dog.tend(:measure)
    if not dog.is_comfortable() { dog.tend(:refit) }
  }
}

spec fn needs_a_home(dog: Dog) -> Bool { dog.is_grown() and dog.home is none }

spec fn Kennel.suits_each_newcomer(self) -> Bool {
  every household in @waiting {
    household.who is :resident(_)
      or any dog in @dogs { needs_a_home(dog) and household.accepts(dog.body()) }
  }
}

// Nobody has left town who would suit a dog that's still here.
spec fn Kennel.still_has_the_suitors_in(self, earlier: [Household]) -> Bool {
  every household in earlier {
    every dog in @dogs {
      if needs_a_home(dog) and household.accepts(dog.body()) { @waiting.has(household) }
    }
  }
}

spec fn Kennel.has_a_suitor_for_each_dog(self) -> Bool {
  every dog in @dogs {
    if needs_a_home(dog) {
      any household in @waiting { household.accepts(dog.body()) }
    }
  }
}

// A resident is waiting, unless all twelve have their dogs.
spec fn Kennel.has_someone_to_breed_for(self) -> Bool {
  (any household in @waiting { household.who is :resident(_) })
    or every resident in Resident.all { @dog_living_with(:resident(resident)) is not none }
}

pub fn Kennel.pass_month(edit self, seed: Int) {
  claim @month == old @month + 1 and @dogs.size == old @dogs.size
  claim every id in 0..@dogs.size { is_a_month_older(old @dogs[id], @dogs[id]) }
  claim @suits_each_newcomer() and @has_someone_to_breed_for()
  claim @still_has_the_suitors_in(old @waiting)

  // If a dog is left with nobody to suit it, that's because a newcomer came for another.
  claim @has_a_suitor_for_each_dog() or @has_met(:newcomer(old @newcomers_so_far))

  @month += 1
  for edit dog in @dogs { dog.grow() }

  var rng = random.new(seed)
  @welcome_resident()
  @welcome_newcomer(edit rng)
}

fn Kennel.welcome_resident(edit self) {
  claim @has_someone_to_breed_for()

  if @waiting.count(household => household.who is :resident(_)) >= most_residents_waiting { return }
  next = Resident.all.first_where(resident => not @has_met(:resident(resident))) else return
  @waiting.push(home_of(next, @month))
}

pub fn Kennel.has_met(self, who: Who) -> Bool {
  claim result
    == ((any household in @waiting { household.who == who })
      or any dog in @dogs { dog.lives_with(who) })

  @waiting.any(household => household.who == who) or @dog_living_with(who) is not none
}

// Word gets round, so each month somebody moves to town who suits a dog that nobody else does. A
// newcomer leaves again once no dog here would suit them.
fn Kennel.welcome_newcomer(edit self, edit rng: Rng) {
  proved require @newcomers_so_far < @month
  claim @suits_each_newcomer()
  claim @still_has_the_suitors_in(old @waiting)
  claim @has_a_suitor_for_each_dog() or @has_met(:newcomer(old @newcomers_so_far))
  claim every household in old @waiting { household.who is :newcomer(_) or @waiting.has(household) }

  bodies = @dogs.filter(dog => dog.is_grown() and not dog.is_placed()).map(dog => dog.body())
  @waiting.retain(
    household => household.who is :resident(_) or bodies.any(body => household.accepts(body))
  )

  unsuited =
    bodies.first_where(body => not @waiting.any(household => household.accepts(body))) else return
  @waiting.push(newcomer_for(unsuited, @newcomers_so_far, @month, edit rng))
  @newcomers_so_far += 1
}

pub fn Kennel.why_not_pair(self, first: DogId, second: DogId) -> Refusal? {
  if first >= @dogs.size or second >= @dogs.size { return :not_here }
  if [first, second].any(id => why_not_a_parent(@dogs[id]) is not none) { return :not_ready }
  if are_close_kin(@dogs, first, second) { return :close_kin }
  if not @has_room_for_litter() { return :no_room }
  none
}

// The puppies go at the end of the record.
pub fn Kennel.pair(
  edit self,
  first: DogId,
  second: DogId,
  picks: Picks,
  seed: Int,
  meant_for: Resident? = none,
) {
  // The limits are written out, so that a slip in a constant is caught.
  claim succeeds
    == (first < old @dogs.size
      and second < old @dogs.size
      and is_ready_to_pair(old @dogs[first])
      and is_ready_to_pair(old @dogs[second])
      and not are_too_close(old @dogs, first, second)
      and picks.size <= 3
      and (old @dogs).count(dog => dog.home is none) + 2 <= 8
      and if meant_for is some(resident) { old @is_waiting(resident) })
  claim if fails { identical(self, old self) } else { @dogs.size == old @dogs.size + 2 }
  claim every id in old @dogs.size..@dogs.size {
    @dogs[id].parents is some(parents) and parents.first == first and parents.second == second
  }

  // Both twins get each picked gene from the parent that it was picked from, and the record says
  // so.
  claim every id in old @dogs.size..@dogs.size {
    @dogs[id].parents?.chosen == picks.keys() and every gene, side in picks {
      @dogs[id].genes.age(gene)
        == @dogs[if side is :first { first } else { second }].genes.age(gene)
    }
  }

  // They're newborn, in the kennel and meant for whoever they were bred for.
  claim every id in old @dogs.size..@dogs.size {
    @dogs[id].born == @month and @dogs[id].home is none and @dogs[id].meant_for == meant_for
  }

  // They start on the diet that the odds name, or on regular meals if they're meant for nobody.
  claim every id in old @dogs.size..@dogs.size {
    plan = Plan { first: old @dogs[first].genes, second: old @dogs[second].genes, picks }
    if meant_for is some(resident) and old @waiting_home(resident) is some(household) {
      @dogs[id].care.diet == odds(household, plan.outcomes()).diet
    } else {
      @dogs[id].care.diet is :regular
    }
  }

  // Nothing else changes.
  claim every id in 0..old @dogs.size { @dogs[id] == old @dogs[id] }
  claim @waiting == old @waiting and @month == old @month

  if @why_not_pair(first, second) is some(refusal) { fail refusal }
  if picks.size > most_picks { fail Refusal.too_many_picks }

  var diet = Diet.regular
  if meant_for is some(resident) {
    household = @waiting_home(resident) else fail Refusal.not_waiting
    plan = Plan { first: @dogs[first].genes, second: @dogs[second].genes, picks }
    diet = odds(household, plan.outcomes()).diet
  }

  var rng = random.new(seed)
  for _ in 0..litter_size {
    genes = inherit(@dogs[first].genes, @dogs[second].genes, toss(picks, edit rng))
    looks = looks_from(@dogs[first].looks, @dogs[second].looks, edit rng)
    name = fresh_name(@dogs.map(dog => dog.name))
    parents = Parents { first, second, chosen: picks.keys() }
    @dogs.push(Dog(name, parents, genes, looks, @month, diet, meant_for))
  }
}

pub fn Kennel.place(edit self, id: DogId, who: Who) {
  // A dog that's ready and passes everything is never turned down.
  claim succeeds
    == ((old @dogs).get(id) is some(dog)
      and not dog.is_placed()
      and dog.is_grown()
      and dog.is_comfortable()
      and (old @waiting).first_where(other => other.who == who) is some(household)
      and household.accepts(dog.body()))
  claim if fails {
    identical(self, old self)
  } else {
    @dogs[id].home is some(home)
      and home.household.who == who
      and (old @waiting).has(home.household)
  }

  // The dog goes as it is. No other dog changes, except that none is still meant for that home.
  claim if succeeds { is_moved_in(old @dogs[id], @dogs[id], @month) }
  claim @dogs.size == old @dogs.size and @month == old @month
  claim every other in 0..@dogs.size {
    other == id
      or if succeeds and old @dogs[other].is_meant_for(who) {
        is_tended(old @dogs[other], @dogs[other], :mean_for(none))
      } else {
        @dogs[other] == old @dogs[other]
      }
  }

  // That household stops waiting, and no other does.
  claim if succeeds {
    @waiting.size == old @waiting.size - 1
      and every household in old @waiting { @waiting.has(household) == (household.who != who) }
  }

  if id >= @dogs.size or @dogs[id].is_placed() { fail Refusal.not_here }
  at = @waiting.find_where(household => household.who == who) else fail Refusal.not_waiting
  if not @dogs[id].move_in(@waiting[at], @month) { fail Refusal.turned_down }
  for edit dog in @dogs {
    if dog.is_meant_for(who) { dog.tend(:mean_for(none)) }
  }

  _ = @waiting.remove(at)
}
