// Which screen is showing, which dog it's about, and who the player is breeding for.
import ./game
import ./rules/dog { DogId }
import ./rules/residents { Resident }

pub table Screen | label: Str {
  kennel         | "Kennel"
  pairing        | "Pairing"
  town           | "Town"
  record         | "Family record"
}

pub var screen = Screen.kennel
var chosen: DogId? = none
pub var breeding_for: Resident? = none

task forget_chosen {
  restart on game.stamp

  @chosen = none
  @breeding_for = none
}

task forget_suited_resident {
  run while @breeding_for is some(resident) and not game.kennel.is_waiting(resident)

  @breeding_for = none
}

pub live home_bred_for = if @breeding_for is some(resident) {
  game.kennel.waiting_home(resident)
} else {
  none
}

// Until a dog is chosen, and after it has gone, this is one of the youngest.
pub live dog = game.boarders.min_by(id => (@chosen != id, -game.dogs[id].born))

pub fn go_to(next: Screen) {
  @screen = next
  Window.scroll_into_view("top")
}

pub fn choose(id: DogId) { @chosen = id }
pub fn breed_for(resident: Resident?) { @breeding_for = resident }
