// Every dog there has been, with a line from each of its parents.
import extra/zoomable { Zoomable }
import ../art/figure { Figure }
import ../art/pedigree { pedigree }
import ../art/pose { Pose, shape_of }
import ../game
import ../rules/dog { Dog, DogId }

const half_width = 62.0

pub view FamilyTree(selected: DogId, on.select: DogId) {
  live tree = pedigree(game.dogs)

  <Zoomable label="Family tree" class="tree" most={4.0}>
    // The strip along the bottom is for the zoom buttons.
    <svg viewBox="0 -8 {@tree.width} {@tree.height * 1.12 + 8.0}">
      for id, dog in game.dogs key id {
        parents = dog.parents else continue
        for parent in [parents.first, parents.second] {
          <path
            class="descent"
            class.traced={selected == id or selected == parent}
            d={curve(@tree.spots[parent], @tree.spots[id])}
          />
        }
      }
      for id, dog in game.dogs key id {
        (x, y) = @tree.spots[id]
        <g
          class="relative"
          class.placed={dog.is_placed()}
          class.traced={selected == id}
          transform="translate({x} {y})"
          role="button"
          tabindex="0"
          aria-label="{dog.name} in the tree"
          on.click={on.select(id)}
          on.keydown.enter={on.select(id)}
        >
          <Likeness dog={dog}/>
        </g>
      }
    </svg>
  </Zoomable>
}

view Likeness(dog: Dog) {
  live shape = shape_of(dog.body())
  live scale = min(0.9, min(54.0 / @shape.height(), 100.0 / @shape.length()))

  <rect x={-half_width} y="-38" width={2.0 * half_width} height="76" rx="10"/>
  <g transform="translate(0 20) scale({@scale})">
    <Figure
      shape={@shape}
      looks={dog.looks}
      pose={Pose { x: (@shape.back - @shape.nose()) / 2.0 }}
    />
  </g>
  <text y="33">{dog.name}</text>
  if dog.is_placed() {
    <path class="home-mark" d="M 45 -21 v -6 l 5 -5 l 5 5 v 6 Z"/>
  }
}

fn curve(from: (F64, F64), to: (F64, F64)) -> Text {
  middle = (from.0 + to.0) / 2.0
  "M {from.0 + half_width} {from.1} C {middle} {from.1} {middle} {to.1} {to.0 - half_width} {to.1}"
}
