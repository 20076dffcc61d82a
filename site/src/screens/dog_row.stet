// A row of dogs to choose from, which scrolls sideways.
import page
import ../art/figure { Portrait }
import ../rules/dog { Dog, DogId }

// This is in pixels. It leaves room for a tile's outline, and the style sheet takes it from here.
const row_padding = 4.0

pub view DogRow(children: view(), ...div) {
  <div class="strip" role="group" style.--row-padding="{row_padding}px" ...>children()</div>
}

// The children go under the dog's name.
pub view DogTile(dog: Dog, is_chosen: Bool, children: view(), ...button) {
  <button class="plain tile" aria-label={dog.name} aria-pressed={is_chosen} ...>
    <span class="picture"><Portrait body={dog.body()} looks={dog.looks}/></span>
    <b>{dog.name}</b>
    children()
  </button>
}

// A row that scrolls to its chosen tile whenever the choice, its dogs or its width changes.
pub view FollowingRow(label: Str, dogs: [DogId], chosen: DogId, children: view()) {
  var width = 0.0

  task measure {
    await page.watch_rect("#following-row", found => {
      if found is some(row) { @width = row.width.round() }
    })
  }

  task follow_choice {
    restart on chosen, dogs, @width

    await next_draw()
    show_chosen_dog()
  }

  <DogRow id="following-row" aria-label={label}>children()</DogRow>
}

// Scrolls the row just as far as it takes. `scroll_into_view` would also move the page.
fn show_chosen_dog() {
  row = page.rect("#following-row") else return
  first = page.rect("#following-row .tile") else return
  chosen = page.rect("#following-row [aria-pressed=true]") else return

  // These are scroll positions, which keep the row's padding on either side of the tile.
  (now, at_left_edge) = (row.x + row_padding - first.x, chosen.x - first.x)
  at_right_edge = at_left_edge + chosen.width + 2.0 * row_padding - row.width
  left = min(max(now, at_right_edge), at_left_edge).round().to_int() else return
  Window.scroll("following-row", left, 0)
}
