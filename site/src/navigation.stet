// Which screen is showing, and which dog it's about.
import ./game
import ./rules/dog { DogId }

pub table Screen | label: Str {
  kennel         | "Kennel"
  pairing        | "Pairing"
  town           | "Town"
  record         | "Family record"
}

pub var screen = Screen.kennel
var chosen: DogId? = none

task forget_chosen {
  restart on game.stamp

  @chosen = none
}

// Until a dog is chosen, and after it has gone, this is one of the youngest.
pub live dog = game.boarders.min_by(id => (@chosen != id, -game.dogs[id].born))

pub fn go_to(next: Screen) {
  @screen = next
  Window.scroll_into_view("top")
}

pub fn choose(id: DogId) { @chosen = id }
