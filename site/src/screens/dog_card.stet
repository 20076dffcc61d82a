// All that can be done for one dog in the kennel.
import icons { Icon }
import ../art/bedroom { Bedroom }
import ../game
import ../rules/calendar { age_text }
import ../rules/dog { Dog, DogId }
import ../rules/looks { longest_name }
import ./care_controls { CareControls }
import ./growth_chart { GrowthChart, Legend }
import ./puppy_forecast { Chances, PuppyForecast }
import ./resident_choice { ResidentChoice }

pub view DogCard(id: DogId) {
  live dog = game.dogs[id]

  <section class="dog-card sheet" aria-label="About {@dog.name}">
    <div>
      <NameField id={id} key={id}/>
      <p class="about">"{age_text(game.kennel.month - @dog.born)} · {game.kennel.descent(id)}"</p>
      <Bedroom dog={@dog} shape={game.drawn_shape(id)}/>
      <ResidentChoice
        label="Meant for"
        chosen={@dog.meant_for}
        on.choose={game.tend(id, :mean_for(value))}
      />
      if not @dog.is_grown()
          and @dog.meant_for is some(resident)
          and game.kennel.waiting_home(resident) is some(household) {
        <Chances id={id} household={household}/>
      }
    </div>
    <div>
      <header>
        <h3>"Growth"</h3>
        <span class="tape-note">{tape_note(@dog)}</span>
        <button class="small" on.click={game.tend(id, :measure)}>
          <Icon name={icons.ruler}/>"Measure"
        </button>
      </header>
      <GrowthChart id={id}/>
      <Legend/>
    </div>
    <div>
      <CareControls id={id}/>

      // This comes last, so that its warning doesn't move a slider that's being dragged.
      if not @dog.is_grown() { <PuppyForecast id={id}/> }
    </div>
  </section>
}

data Draft { typed: Text, old_name: Text, is_held: Bool }

// Each keystroke is saved, so nothing is lost if another dog is chosen. While the field is blank or
// has another dog's name, the dog has the name that it had before the edit.
view NameField(id: DogId) {
  var draft: Draft? = none

  live shown = @draft?.typed else game.dogs[id].name
  live rival = game.kennel.rival_for(id, @shown)

  fn rename(typed: Str) {
    old_name = @draft?.old_name else game.dogs[id].name

    // A dog from an older save may share its name, and couldn't go back to that once it had
    // another. So its edit is only saved at the end.
    is_held = game.kennel.namesake(id, game.dogs[id].name) is not none
    @draft = Draft { typed, old_name, is_held }
    if not is_held { game.edit_name(id, typed, old_name) }
  }

  fn finish() {
    if @draft.take() is some(last) and last.is_held {
      game.edit_name(id, last.typed, last.old_name)
    }
  }

  task finish_on_leaving {
    run while @draft is not none

    await Window.wait_for(["pagehide"])
    finish()
  }

  <div class="naming">
    <label class="name-field">
      <Icon name={icons.pencil}/>
      <input
        aria-label="Name"
        aria-describedby="name-taken"
        aria-invalid={@rival is not none}
        maxlength={longest_name}
        value={@shown}
        on.input={rename(value)}
        on.change={if @draft?.is_held == true { finish() }}
        on.blur={finish()}
      />
    </label>
    <div id="name-taken" class="name-taken" aria-live="polite">
      if @rival is some(rival) {
        <p class="bad">"There’s already a {game.dogs[rival].name} in the family record."</p>
      }
    </div>
  </div>
}

pub fn tape_note(dog: Dog) -> Text {
  if dog.is_measured() { return "Up to date" }
  months = game.kennel.month - dog.born - dog.measured_at
  "Measured {months.with_noun("month", "months")} ago"
}
