import icons { Icon }
import ../game
import ../rules/dog { DogId }
import ../rules/news { advice, news }
import ./dog_card { DogCard }
import ./yard { Yard }

var chosen: DogId? = none

// Until a dog is chosen, and after it has gone, one of the youngest is shown.
live selected = game.boarders.min_by(id => (@chosen != id, -game.dogs[id].born))

pub view KennelScreen() {
  <Yard selected={@selected} on.select={@chosen = value}/>
  <div class="bulletin">
    <p role="status">"{news(game.kennel).join(" ")} " <strong>{advice(game.kennel)}</strong></p>
    <button on.click={for id in copy game.boarders { game.tend(id, :measure) }}>
      <Icon name={icons.ruler}/>"Measure everyone"
    </button>
  </div>
  if @selected is some(id) { <DogCard id={id}/> }
}
