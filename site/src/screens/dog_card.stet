// All that can be done for one dog in the kennel.
import icons { Icon }
import ../art/bedroom { Bedroom }
import ../game
import ../rules/calendar { age_text }
import ../rules/dog { Dog, DogId }
import ../rules/looks { longest_name }
import ./care_controls { CareControls }
import ./growth_chart { GrowthChart, Legend }

pub view DogCard(id: DogId) {
  live dog = game.dogs[id]

  <section class="dog-card sheet" aria-label="About {@dog.name}">
    <div>
      <NameField id={id} key={id}/>
      <p class="about">"{age_text(game.kennel.month - @dog.born)} · {game.kennel.descent(id)}"</p>
      <Bedroom dog={@dog} shape={game.drawn_shape(id)}/>
    </div>
    <div>
      <header>
        <h3>"Growth"</h3>
        <span class="tape-note">{tape_note(@dog)}</span>
        <button class="small" on.click={game.tend(id, :measure)}>
          <Icon name={icons.ruler}/>"Measure"
        </button>
      </header>
      <GrowthChart id={id}/>
      <Legend/>
    </div>
    <div><CareControls id={id}/></div>
  </section>
}

data Draft { typed: Text, old_name: Text }

// Each keystroke is saved, so nothing is lost if another dog is chosen. While the field is blank,
// the dog has the name that it had before the edit.
view NameField(id: DogId) {
  var draft: Draft? = none

  fn rename(typed: Str) {
    old_name = @draft?.old_name else game.dogs[id].name
    @draft = Draft { typed, old_name }
    game.tend(id, :rename(if typed.is_blank() { old_name } else { typed.trim() }))
  }

  <label class="name-field">
    <Icon name={icons.pencil}/>
    <input
      aria-label="Name"
      maxlength={longest_name}
      value={@draft?.typed else game.dogs[id].name}
      on.input={rename(value)}
      on.blur={@draft = none}
    />
  </label>
}

pub fn tape_note(dog: Dog) -> Text {
  if dog.is_measured() { return "Up to date" }
  months = game.kennel.month - dog.born - dog.measured_at
  "Measured {months.with_noun("month", "months")} ago"
}
