// The dogs that have no home yet, lined up at one scale.
import ../art/figure { Figure }
import ../art/pose { idle_pose }
import ../art/seasons { Backdrop }
import ../game
import ../rules/dog { DogId }
import ./dog_words { condition }

// These are in centimetres. The yard is drawn smaller once the dogs need more than its least width.
const least_width = 640.0
const height = 120.0

fn room_for(id: DogId) -> F64 { max(game.drawn_shape(id).length() + 22.0, 76.0) }

pub view Yard(selected: DogId?, on.select: DogId) {
  live width = max(least_width, game.boarders.sum(id => room_for(id)) + 10.0)

  <div class="yard-frame">
    <div class="yard" role="group" aria-label="The yard">
      <Backdrop month={game.kennel.month}/>
      for id in game.boarders {
        dog = game.dogs[id]
        shape = game.drawn_shape(id)
        room = room_for(id)
        left = (shape.nose() - shape.back - room - 6.0) / 2.0
        <button
          class="plain boarder"
          style.--share={room / @width}
          aria-label={dog.name}
          aria-pressed={selected == id}
          on.click={on.select(id)}
        >
          <svg viewBox="{left} {-height} {room} {height + 3.0}" aria-hidden="true">
            <ellipse class="shadow" cx={-shape.back / 2.0} rx={shape.back / 2.0 + 8.0} ry="2.6"/>
            <Figure shape={shape} looks={dog.looks} pose={idle_pose(dog)}/>
          </svg>
          <span class="name">{dog.name}</span>
          <small class.unhappy={not dog.is_comfortable()}>{condition(id)}</small>
        </button>
      }
    </div>
  </div>
}
