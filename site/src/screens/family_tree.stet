// Every dog there has been, with a line from each of its parents.
import page
import extra/zoomable { Zoom, Zoomable }
import ../art/figure { Figure }
import ../art/framing { Framing }
import ../art/pedigree { Line, Spot, half_height, half_width, pedigree }
import ../art/pose { Pose, shape_of }
import ../game
import ../rules/dog { Dog, DogId }

const corner_radius = 10

// The selected dog is brought into sight whenever `choices_made` changes.
pub view FamilyTree(selected: DogId, choices_made: Int, on.select: DogId) {
  // The frame's width and height in pixels, once it has been measured.
  var frame = (1.0, 1.0)
  var zoom = Zoom()

  live tree = pedigree(game.dogs)
  live bounds = @tree.bounds()
  live framing = Framing { bounds: @bounds, width: @frame.0, height: @frame.1 }

  task measure {
    await page.watch_rect(".tree .zoomable-frame", found => {
      rect = found else return

      // Scrolling can change a measurement by a hair, which shouldn't cost the player their view.
      change = (rect.width - @frame.0).abs() + (rect.height - @frame.1).abs()
      if change > 0.1 { @frame = (rect.width, rect.height) }
    })
  }

  task open {
    restart on @framing

    @zoom = @framing.opened_on(@tree.spots[selected])
  }

  task show_selected {
    restart on selected, choices_made

    show(selected)
  }

  fn show(id: DogId) { @zoom = @framing.showing(@tree.spots[id], @zoom) }

  fn follow_keyboard(id: DogId) {
    // A press also gives the focus, and mustn't move the dog from under the pointer.
    if not page.exists(".relative:focus-visible") { return }
    show(id)
    Window.scroll_into_view("relative-{id}")
  }

  fn is_traced(line: Line) -> Bool { selected == line.parent or selected == line.puppy }

  <div class="tree">
    <Zoomable label="Family tree" fills zoom={edit @zoom} most={@framing.largest_scale()}>
      <svg
        viewBox="{@bounds.left} {@bounds.top} {@bounds.width} {@bounds.height}"
        style.width="{F64(@bounds.width) * @framing.fit()}px"
      >
        // The traced lines go on top of those that they run with.
        for line in @tree.lines.sorted_by(line => is_traced(line)) key (line.parent, line.puppy) {
          <path class="descent" class.traced={is_traced(line)} d={path_of(line, @tree.spots)}/>
        }
        for id, dog in game.dogs key id {
          Spot { x, y } = @tree.spots[id]
          <g
            id="relative-{id}"
            class="relative"
            class.placed={dog.is_placed()}
            class.traced={selected == id}
            transform="translate({x} {y})"
            role="button"
            tabindex="0"
            aria-label="{dog.name} in the tree"
            on.focus={follow_keyboard(id)}
            on.click={on.select(id)}
            on.keydown.enter={on.select(id)}
            on.keydown.space.prevent={on.select(id)}
          >
            <Likeness dog={dog}/>
          </g>
        }
      </svg>
    </Zoomable>
  </div>
}

view Likeness(dog: Dog) {
  live shape = shape_of(dog.body())
  live scale = min(0.9, min(54.0 / @shape.height(), 100.0 / @shape.length()))

  <rect x={-half_width} y={-half_height} width={2 * half_width} height={2 * half_height} rx="10"/>
  <g transform="translate(0 20) scale({@scale})">
    <Figure
      shape={@shape}
      looks={dog.looks}
      pose={Pose { x: (@shape.back - @shape.nose()) / 2.0 }}
    />
  </g>
  <text y="33">{dog.name}</text>
  if dog.is_placed() {
    <path class="home-mark" d="M 45 -21 v -6 l 5 -5 l 5 5 v 6 Z"/>
  }
}

// The corners are round, so that a line that joins another can be told from one that crosses it.
fn path_of(line: Line, spots: [Spot]) -> Text {
  (from, to, turn) = (spots[line.parent], spots[line.puppy], line.turn)
  bend = ((to.y - from.y) / 2).clamp(-corner_radius, corner_radius)
  [
    "M {from.x + half_width} {from.y} H {turn - corner_radius}",
    "Q {turn} {from.y} {turn} {from.y + bend} V {to.y - bend}",
    "Q {turn} {to.y} {turn + corner_radius} {to.y} H {to.x - half_width}",
  ].join(" ")
}
