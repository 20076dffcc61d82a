// What has happened this month, and what the breeder might do about it.
import ./dog { Dog }
import ./genes { Part }
import ./households { Who }
import ./kennel { Kennel }
import ./pairing { litter_size }

// By this age an ordinary part has stopped, so one that hasn't is news.
const remarkable_age = 8

pub fn news(kennel: Kennel) -> List<Text> {
  growth = kennel.dogs.filter_map(dog => growth_news(dog, kennel.month - dog.born))
  births(kennel) + growth + arrivals(kennel)
}

fn arrivals(kennel: Kennel) -> List<Text> {
  new = kennel.waiting.filter(household => household.arrived == kennel.month)
  if new.is_empty() { return [] }
  names = listing(new.map(household => household.who.title()))
  ["{names} {if new.size == 1 { "is" } else { "are" }} looking for a dog."]
}

pub fn listing(items: [Text]) -> Text {
  last = items.size - 1
  if last < 1 { items.join("") } else { "{items[..last].join(", ")} and {items[last]}" }
}

fn births(kennel: Kennel) -> List<Text> {
  names = kennel.dogs.filter(dog => dog.born == kennel.month).map(dog => dog.name)
  names.chunks(litter_size)
    .map(twins => "{twins.join(" and ")} were born this month, and look quite ordinary so far.")
}

fn growth_news(dog: Dog, age: Int) -> Text? {
  if age == dog.genes.grown_at() { return "{dog.name} has stopped growing." }
  if age < remarkable_age or dog.is_grown() { return none }
  parts = Part.all.filter(part => dog.genes.schedule(part).grows_at(age - 1))
  "{dog.name}’s {listing(parts.map(part => Text(part.name)))} kept growing."
}

pub fn advice(kennel: Kennel) -> Text {
  boarders = kennel.dogs.filter(dog => not dog.is_placed())
  if boarders.first_where(dog => not dog.is_comfortable()) is some(dog) {
    return "Measure {dog.name}, and refit the bed and ramp."
  }

  if kennel.month > 0 and best_match(kennel) is some((dog, who)) {
    return "{dog.name} would suit {who.title()}."
  }

  if kennel.is_complete() and boarders.is_empty() {
    return "All twelve homes have their dogs. Pair two more, just to see."
  }

  if kennel.has_room_for_litter() and boarders.all(dog => dog.is_grown()) {
    return "There’s room for twins. Pair two dogs."
  }

  "Press Next month, and see what happens."
}

// A dog with the resident that it's meant for is best, then any resident, and then a newcomer. Ties
// go to the earlier dog, and then the earlier arrival.
fn best_match(kennel: Kennel) -> (Dog, Who)? {
  var matches = List<(Dog, Who)>()
  for dog in kennel.dogs {
    if dog.is_placed() or not dog.is_grown() { continue }
    for household in kennel.waiting {
      if household.accepts(dog.body()) { matches.push((dog, household.who)) }
    }
  }

  matches.min_by(((dog, who)) => (not dog.is_meant_for(who), who is :newcomer(_)))
}

expect listing(["legs", "back", "ears"]) == "legs, back and ears"

test "the news follows the first year" {
  var kennel = Kennel()
  expect advice(kennel) == "Press Next month, and see what happens."
  kennel.pass_month(0)
  expect news(kennel) == ["Benny Crumb and Mrs Tibbs are looking for a dog."]
  expect advice(kennel) == "Bolster would suit Captain Okafor."
  for _ in 1..9 { kennel.pass_month(0) }
  expect news(kennel) == ["Pip’s legs kept growing.", "Button’s ears kept growing."]
  for _ in 9..12 { kennel.pass_month(0) }
  expect news(kennel) == ["Pip has stopped growing.", "Button has stopped growing."]
}

test "the advice prefers the resident that a dog is meant for, then any resident, then a newcomer" {
  var kennel = Kennel()
  kennel.tend(5, :mean_for(:cat_owner))
  kennel.tend(0, :mean_for(:walker))  // Marigold is too short for him.
  for month in 1..=12 {
    kennel.pass_month(0)
    kennel.measure_and_refit()
    if month < 12 {
      expect advice(kennel) == "Bolster would suit Captain Okafor."
    }
  }

  expect advice(kennel) == "Button would suit Miss Pym."
  kennel.tend(4, :mean_for(:walker))
  expect advice(kennel) == "Pip would suit Mr Longfellow."
  kennel.place(4, :resident(:walker))
  kennel.place(5, :resident(:cat_owner))
  kennel.place(1, :resident(:bargee))
  expect advice(kennel) == "Marigold would suit Mrs Tibbs."
}
