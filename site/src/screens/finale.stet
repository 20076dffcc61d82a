// The end of the game, with a photograph of each resident and their dog.
import ../art/costumes { costume_of }
import ../art/figure { Figure }
import ../art/people { Person }
import ../art/pose { Pose, shape_of }
import ../game
import ../rules/dog { Dog }
import ../rules/households { Who }
import ../rules/residents { Resident }

pub view Finale() {
  <section class="sheet finale">
    <h2>"Every window is lit"</h2>
    <p class="lead">
      "It’s a family of {game.dogs.size} dogs, and not one of them is the wrong shape. Carry on breeding, and newcomers will keep arriving."
    </p>
    <div class="photographs">
      for resident in Resident.all {
        id = game.kennel.dog_living_with(:resident(resident)) else continue
        <Photograph who={:resident(resident)} dog={game.dogs[id]}/>
      }
    </div>
  </section>
}

view Photograph(who: Who, dog: Dog) {
  live shape = shape_of(dog.body())

  <figure>
    <svg viewBox="-115 -220 230 228" aria-hidden="true">
      <rect x="-115" y="-4" width="230" height="12"/>
      <g transform="translate(44 0)"><Person costume={costume_of(who)} cheer={1.0}/></g>
      <Figure
        shape={@shape}
        looks={dog.looks}
        pose={Pose { x: max(-14.0, @shape.back - 100.0), nod: -12.0 }}
      />
    </svg>
    <figcaption><b>{dog.name}</b> " and {who.title()}"</figcaption>
  </figure>
}
