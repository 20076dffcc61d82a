// All that can be done for one dog in the kennel.
import icons { Icon }
import ../art/bedroom { Bedroom }
import ../game
import ../rules/calendar { age_text }
import ../rules/dog { Dog, DogId }
import ../rules/looks { longest_name }
import ./care_controls { CareControls }
import ./growth_chart { GrowthChart, Legend }

pub view DogCard(id: DogId) {
  live dog = game.dogs[id]

  <section class="dog-card sheet" aria-label="About {@dog.name}">
    <div>
      <NameField id={id} key={id}/>
      <p class="about">"{age_text(game.kennel.month - @dog.born)} · {game.kennel.descent(id)}"</p>
      <Bedroom dog={@dog} shape={game.drawn_shape(id)}/>
    </div>
    <div>
      <header>
        <h3>"Growth"</h3>
        <span class="tape-note">{tape_note(@dog)}</span>
        <button class="small" on.click={game.tend(id, :measure)}>
          <Icon name={icons.ruler}/>"Measure"
        </button>
      </header>
      <GrowthChart id={id}/>
      <Legend/>
    </div>
    <div><CareControls id={id}/></div>
  </section>
}

// Each keystroke is saved, so nothing is lost if another dog is chosen. A blank name is ignored.
view NameField(id: DogId) {
  var draft: Text? = none

  fn rename(typed: Str) {
    @draft = typed
    if not typed.is_blank() { game.tend(id, :rename(typed.trim())) }
  }

  <label class="name-field">
    <Icon name={icons.pencil}/>
    <input
      aria-label="Name"
      maxlength={longest_name}
      value={@draft else game.dogs[id].name}
      on.input={rename(value)}
      on.blur={@draft = none}
    />
  </label>
}

pub fn tape_note(dog: Dog) -> Text {
  if dog.is_measured() { return "Up to date" }
  months = game.kennel.month - dog.born - dog.measured_at
  "Measured {months.with_noun("month", "months")} ago"
}
