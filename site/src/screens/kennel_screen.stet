import ../game
import ../rules/dog { DogId }
import ../rules/news { advice, news }
import ./yard { Yard }

var chosen: DogId? = none

// Until a dog is chosen, and after it has gone, the oldest puppy is shown.
live selected = game.boarders.min_by(id => (@chosen != id, game.dogs[id].is_grown()))

pub view KennelScreen() {
  <Yard selected={@selected} on.select={@chosen = value}/>
  <div class="bulletin">
    <p role="status">"{news(game.kennel).join(" ")} " <strong>{advice(game.kennel)}</strong></p>
  </div>
}
