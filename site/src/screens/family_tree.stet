// Every dog there has been, with a line from each of its parents.
import extra/zoomable { Zoomable }
import ../art/figure { Figure }
import ../art/pedigree { Line, Spot, half_height, half_width, pedigree }
import ../art/pose { Pose, shape_of }
import ../game
import ../rules/dog { Dog, DogId }

const corner_radius = 10

pub view FamilyTree(selected: DogId, on.select: DogId) {
  live tree = pedigree(game.dogs)
  live bounds = @tree.bounds()

  fn is_traced(line: Line) -> Bool { selected == line.parent or selected == line.puppy }

  <Zoomable label="Family tree" class="tree" most={4.0}>
    // The strip along the bottom is for the zoom buttons.
    <svg viewBox="{@bounds.left} {@bounds.top} {@bounds.width} {F64(@bounds.height) * 1.12}">
      // The traced lines go on top of those that they run with.
      for line in @tree.lines.sorted_by(line => is_traced(line)) key (line.parent, line.puppy) {
        <path class="descent" class.traced={is_traced(line)} d={path_of(line, @tree.spots)}/>
      }
      for id, dog in game.dogs key id {
        Spot { x, y } = @tree.spots[id]
        <g
          class="relative"
          class.placed={dog.is_placed()}
          class.traced={selected == id}
          transform="translate({x} {y})"
          role="button"
          tabindex="0"
          aria-label="{dog.name} in the tree"
          on.click={on.select(id)}
          on.keydown.enter={on.select(id)}
        >
          <Likeness dog={dog}/>
        </g>
      }
    </svg>
  </Zoomable>
}

view Likeness(dog: Dog) {
  live shape = shape_of(dog.body())
  live scale = min(0.9, min(54.0 / @shape.height(), 100.0 / @shape.length()))

  <rect x={-half_width} y={-half_height} width={2 * half_width} height={2 * half_height} rx="10"/>
  <g transform="translate(0 20) scale({@scale})">
    <Figure
      shape={@shape}
      looks={dog.looks}
      pose={Pose { x: (@shape.back - @shape.nose()) / 2.0 }}
    />
  </g>
  <text y="33">{dog.name}</text>
  if dog.is_placed() {
    <path class="home-mark" d="M 45 -21 v -6 l 5 -5 l 5 5 v 6 Z"/>
  }
}

// The corners are round, so that a line that joins another can be told from one that crosses it.
fn path_of(line: Line, spots: [Spot]) -> Text {
  (from, to, turn) = (spots[line.parent], spots[line.puppy], line.turn)
  bend = ((to.y - from.y) / 2).clamp(-corner_radius, corner_radius)
  [
    "M {from.x + half_width} {from.y} H {turn - corner_radius}",
    "Q {turn} {from.y} {turn} {from.y + bend} V {to.y - bend}",
    "Q {turn} {to.y} {turn + corner_radius} {to.y} H {to.x - half_width}",
  ].join(" ")
}
