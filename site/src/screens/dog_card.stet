// All that can be done for one dog in the kennel.
import icons { Icon }
import ../art/bedroom { Bedroom }
import ../game
import ../rules/calendar { age_text }
import ../rules/dog { Dog, DogId }
import ./care_controls { CareControls }
import ./growth_chart { GrowthChart, Legend }
import ./name_field { NameField }
import ./puppy_forecast { Chances, PuppyForecast }
import ./resident_choice { ResidentChoice }

pub view DogCard(id: DogId) {
  live dog = game.dogs[id]

  <section class="dog-card sheet" aria-label="About {@dog.name}">
    <div>
      <NameField id={id} key={id}/>
      <p class="about">"{age_text(game.kennel.month - @dog.born)} · {game.kennel.descent(id)}"</p>
      <Bedroom dog={@dog} shape={game.drawn_shape(id)}/>
      <ResidentChoice
        label="Meant for"
        chosen={@dog.meant_for}
        on.choose={game.tend(id, :mean_for(value))}
      />
      if not @dog.is_grown()
          and @dog.meant_for is some(resident)
          and game.kennel.waiting_home(resident) is some(household) {
        <Chances id={id} household={household}/>
      }
    </div>
    <div>
      <header>
        <h3>"Growth"</h3>
        <span class="tape-note">{tape_note(@dog)}</span>
        <button class="small" on.click={game.tend(id, :measure)}>
          <Icon name={icons.ruler}/>"Measure"
        </button>
      </header>
      <GrowthChart id={id}/>
      <Legend/>
    </div>
    <div>
      <CareControls id={id}/>

      // This comes last, so that its warning doesn't move a slider that's being dragged.
      if not @dog.is_grown() { <PuppyForecast id={id}/> }
    </div>
  </section>
}

pub fn tape_note(dog: Dog) -> Text {
  if dog.is_measured() { return "Up to date" }
  months = game.kennel.month - dog.born - dog.measured_at
  "Measured {months.with_noun("month", "months")} ago"
}
