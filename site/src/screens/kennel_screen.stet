import icons { Icon }
import ../game
import ../navigation
import ../rules/news { advice, news }
import ./dog_card { DogCard }
import ./yard { Yard }

pub view KennelScreen() {
  <Yard selected={navigation.dog} on.select={navigation.choose(value)}/>
  <div class="bulletin">
    <p role="status">"{news(game.kennel).join(" ")} " <strong>{advice(game.kennel)}</strong></p>
    <button
      disabled={game.boarders.is_empty()}
      on.click={for id in copy game.boarders { game.tend(id, :measure) }}
    >
      <Icon name={icons.ruler}/>"Measure everyone"
    </button>
    <button disabled={game.boarders.is_empty()} on.click={game.measure_and_refit()}>
      <Icon name={icons.hammer}/>"Measure and refit everyone"
    </button>
  </div>
  if navigation.dog is some(id) {
    <DogCard id={id}/>
  } else {
    <p class="sheet blank">"The yard is very quiet. Every dog has a home."</p>
  }
}
