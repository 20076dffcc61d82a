// Short phrases about a dog, which have to be the same on every screen that shows them.
import ../game
import ../rules/dog { Dog, DogId }
import ../rules/forecast { months_to_go }
import ../rules/notebook { notes_on }

pub fn descent(dog: Dog) -> Text {
  parents = dog.parents else return "Founder"
  "{game.dogs[parents.first].name} × {game.dogs[parents.second].name}"
}

pub fn tape_note(dog: Dog) -> Text {
  if dog.is_measured() { return "Up to date" }
  months = game.kennel.month - dog.born - dog.measured_at
  "Measured {months.with_noun("month", "months")} ago"
}

pub fn condition(id: DogId) -> Text {
  dog = game.dogs[id]
  if not dog.is_comfortable() {
    "needs a refit"
  } else if dog.is_grown() {
    "grown"
  } else {
    "{months_to_go(notes_on(game.dogs, id)).in_months()} to go"
  }
}
