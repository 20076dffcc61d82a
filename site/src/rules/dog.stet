// One dog's life, from its birth to its home.
import json { Json }
import ./body { Body, Diet, is_one_month, newborn }
import ./care { Care, care_for }
import ./genes { Gene, Genes, Part }
import ./households { Household, Who }
import ./looks { Looks }
import ./residents { Resident }

// A dog's id is its place in the family record.
pub type DogId = Size

// `chosen` has the genes that the breeder picked, and didn't leave to chance.
pub data Parents { first: DogId, second: DogId, chosen: List<Gene> }
pub data Home { household: Household, since: Int }

pub type Dog {
  pub readonly name: Text,
  pub readonly parents: Parents?,
  pub readonly genes: Genes,
  pub readonly looks: Looks,
  pub readonly born: Int,
  // The body at each month of age, from birth until now or until the dog was grown.
  pub readonly history: List<Body>,
  // Which of those bodies the tape last measured.
  pub readonly measured_at: Size,
  pub readonly care: Care,
  pub readonly home: Home?,
  // The resident that the breeder has in mind for it. This reserves nothing.
  pub readonly meant_for: Resident? = none,
}
  claim @measured_at < @history.size
  // No bone shrinks with age.
  // allow(slow-guard): A history has at most thirteen entries.
  claim every later in 0..@history.size {
    every earlier in 0..later { @history[later].is_no_smaller_than(@history[earlier]) }
  }
  // The history runs from birth, and each month in it follows from the genes and one of the meals.
  claim @history[0] == newborn and @history.size <= @genes.grown_at() + 1
  claim every age in 0..@history.size - 1 {
    any meal in Diet.all {
      is_one_month(@history[age], @history[age + 1], @genes, age, meal)
    }
  }
  // A dog that has a home has stopped growing, and its actual body passes all that the home lists.
  claim if @home is some(home) {
    @history.size > @genes.grown_at()
      and every hurdle in home.household.hurdles { hurdle.passes(@history[@history.size - 1]) }
  }

pub Parents is Json
pub Home is Json
pub Dog is Json

pub fn Dog.new(
  name: Str,
  parents: Parents?,
  genes: Genes,
  looks: Looks,
  born: Int,
  diet: Diet = :regular,
  meant_for: Resident? = none,
) -> Dog {
  Dog {
    name,
    parents,
    genes,
    looks,
    born,
    history: [newborn],
    measured_at: 0,
    care: care_for(newborn, diet),
    home: none,
    meant_for,
  }
}

pub fn Dog.months_grown(self) -> Size { @history.size - 1 }
pub fn Dog.body(self) -> Body { @history[@months_grown()] }

// The body as the breeder knows it, which a growing puppy soon leaves behind.
pub fn Dog.taped(self) -> Body { @history[@measured_at] }

pub fn Dog.is_grown(self) -> Bool {
  claim result == every part: Part { @history.size > @genes.schedule(part).stop }

  @months_grown() >= @genes.grown_at()
}

pub fn Dog.is_measured(self) -> Bool { @measured_at == @months_grown() }
pub fn Dog.is_comfortable(self) -> Bool { @care.suits(@body()) }
pub fn Dog.is_placed(self) -> Bool { @home is not none }

pub fn Dog.lives_with(self, who: Who) -> Bool {
  claim result == (@home is some(home) and home.household.who == who)

  @home?.household.who == who
}

pub fn Dog.is_meant_for(self, who: Who) -> Bool {
  @meant_for is some(resident) and who == :resident(resident)
}

// It's the same dog, with its past as it was and no bone shorter. If it had a home, it's unchanged.
pub spec fn carries_on(was: Dog, now: Dog) -> Bool {
  now.genes == was.genes
    and now.parents == was.parents
    and now.looks == was.looks
    and now.born == was.born
    and now.history.size >= was.history.size
    and (every age in 0..was.history.size { now.history[age] == was.history[age] })
    and now.body().is_no_smaller_than(was.body())
    and (was.home is none or now == was)
}

// A puppy gains exactly one month, at its own age and on the meal that it really eats. Nothing else
// about it changes, and a grown dog doesn't change at all.
pub spec fn is_a_month_older(was: Dog, now: Dog) -> Bool {
  if was.is_grown() { return now == was }
  age = was.history.size - 1
  meal = if was.is_comfortable() { was.care.diet } else { :light }
  now.history == was.history + [now.body()]
    and is_one_month(was.history[age], now.body(), was.genes, age, meal)
    and now.measured_at == was.measured_at
    and now.name == was.name
    and now.care == was.care
    and now.home == was.home
    and now.meant_for == was.meant_for
}

pub fn Dog.grow(edit self) {
  claim is_a_month_older(old self, self)

  if @is_grown() { return }
  now = @body()
  @history.push(now.a_month_on(@genes, @months_grown(), @care.eaten_by(now)))
}

pub type Chore = measure | refit | set_care(Care) | rename(Text) | mean_for(Resident?)

// A chore does its one job, and leaves the dog's body and its home alone.
pub spec fn is_tended(was: Dog, now: Dog, chore: Chore) -> Bool {
  now.history == was.history
    and now.home == was.home
    and now.name == (if chore is :rename(name) { name } else { was.name })
    and now.meant_for == (if chore is :mean_for(resident) { resident } else { was.meant_for })
    and (if chore is :measure { now.is_measured() } else { now.measured_at == was.measured_at })
    and match chore {
      :refit => now.care.suits(was.taped()) and now.care.diet == was.care.diet
      :set_care(wanted) => now.care == wanted
      :measure | :rename(_) | :mean_for(_) => now.care == was.care
    }
}

pub fn Dog.tend(edit self, chore: Chore) {
  // However odd a dog is, measuring it and refitting makes it comfortable.
  claim if chore is :refit and @is_measured() { @is_comfortable() }

  match chore {
    :measure => @measured_at = @months_grown()
    :refit => @care = care_for(@taped(), @care.diet)
    :set_care(wanted) => @care = wanted
    :rename(name) => @name = name
    :mean_for(resident) => @meant_for = resident
  }
}

// The dog is measured and comfortable, on the same meals. A bed and ramp that fitted are left
// alone.
pub spec fn is_kept_up(was: Dog, now: Dog) -> Bool {
  now.is_measured()
    and now.is_comfortable()
    and now.care.diet == was.care.diet
    and (if was.is_comfortable() { now.care == was.care } else { true })
    and now.history == was.history
    and now.name == was.name
    and now.home == was.home
    and now.meant_for == was.meant_for
}

// Moving in is dated and brings the dog's figures up to date, but doesn't alter the dog.
pub spec fn is_moved_in(was: Dog, now: Dog, month: Int) -> Bool {
  now.home?.since == month
    and now.is_measured()
    and now.history == was.history
    and now.name == was.name
    and now.care == was.care
}

// Returns false, and leaves the dog as it was, if it can't go to this household.
pub fn Dog.move_in(edit self, household: Household, month: Int) -> Bool {
  if @is_placed() or not @is_grown() or not @is_comfortable() { return false }
  if not household.accepts(@body()) { return false }
  @measured_at = @months_grown()
  @home = Home { household, since: month }
  @meant_for = none
  true
}
