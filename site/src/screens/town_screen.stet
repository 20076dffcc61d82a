// The households that are waiting, each held up against one dog's last measurements, or its
// forecast if it's still growing.
import icons { Icon }
import page
import ../art/figure { Portrait }
import ../game
import ../navigation
import ../rules/dog { DogId }
import ./dog_words { condition, tape_note }
import ./finale { Finale }
import ./household_card { HouseholdCard }
import ./puppy_forecast { ForecastTerms }
import ./street { Street }

// This is in pixels, as .strip has it in style.css.
const row_padding = 4.0

pub view TownScreen() {
  <Street/>
  if not (game.kennel.is_complete() and game.boarders.is_empty()) { <Households/> }
  if game.kennel.is_complete() { <Finale/> }
}

view Households() {
  if navigation.dog is some(id) {
    <DogsOnLeads selected={id}/>
  } else {
    <p class="lead">"Every dog has a home. Pair two of them, and come back with a grown puppy."</p>
  }
  <div class="households">
    for household in game.kennel.waiting key household.who.place() {
      <HouseholdCard household={household} visitor={navigation.dog}/>
    }
  </div>
  if game.kennel.waiting.is_empty() {
    <p class="sheet blank">
      "Nobody is looking just now. Raise an odd enough dog, and somebody will come."
    </p>
  }
}

// Scrolls the row just as far as it takes. `scroll_into_view` would also move the page.
fn show_chosen_dog() {
  row = page.rect("#leads") else return
  first = page.rect("#leads .tile") else return
  chosen = page.rect("#leads [aria-pressed=true]") else return

  // These are scroll positions, which keep the row's padding on either side of the tile.
  (now, at_left_edge) = (row.x + row_padding - first.x, chosen.x - first.x)
  at_right_edge = at_left_edge + chosen.width + 2.0 * row_padding - row.width
  left = min(max(now, at_right_edge), at_left_edge).round().to_int() else return
  Window.scroll("leads", left, 0)
}

view DogsOnLeads(selected: DogId) {
  var row_width = 0.0

  live dog = game.dogs[selected]

  task measure {
    await page.watch_rect("#leads", found => {
      if found is some(row) { @row_width = row.width.round() }
    })
  }

  task follow_choice {
    restart on selected, game.boarders, @row_width

    await next_draw()
    show_chosen_dog()
  }

  <p class="lead">"Who’s coming to town? A dog has to pass everything that a household lists."</p>
  <div id="leads" class="strip" role="group" aria-label="Dogs to take">
    for id in game.boarders {
      boarder = game.dogs[id]
      <button
        class="plain tile"
        aria-label={boarder.name}
        aria-pressed={id == selected}
        on.click={navigation.choose(id)}
      >
        <span class="picture"><Portrait body={boarder.body()} looks={boarder.looks}/></span>
        <b>{boarder.name}</b>
        <small class.bad={not boarder.is_comfortable()}>{condition(id)}</small>
      </button>
    }
  </div>
  if not @dog.is_measured() {
    <p class="stale">
      <span>
        "{tape_note(@dog)}. {@dog.name} may have grown "
        if @dog.is_grown() {
          "out of the figures below."
        } else {
          "since, so measuring could narrow the forecast."
        }
      </span>
      <button class="small" on.click={game.tend(selected, :measure)}>
        <Icon name={icons.ruler}/>"Measure"
      </button>
    </p>
  }
  if not @dog.is_grown() { <ForecastTerms id={selected}/> }
}
