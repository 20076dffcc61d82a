// All that can be done for one dog in the kennel.
import icons { Icon }
import ../art/bedroom { Bedroom }
import ../game
import ../rules/calendar { age_text }
import ../rules/dog { DogId }
import ./care_controls { CareControls }
import ./dog_words { descent, tape_note }
import ./growth_chart { GrowthChart, Legend }
import ./name_field { NameField }
import ./puppy_forecast { Chances, PuppyForecast }
import ./resident_choice { ResidentChoice }

pub view DogCard(id: DogId) {
  live dog = game.dogs[id]

  <section class="dog-card sheet" aria-label="About {@dog.name}">
    <div>
      <NameField id={id} key={id}/>
      <p class="about">"{age_text(game.kennel.month - @dog.born)} · {descent(@dog)}"</p>
      <Bedroom dog={@dog} shape={game.drawn_shape(id)}/>
      <ResidentChoice
        label="Meant for"
        chosen={@dog.meant_for}
        on.choose={game.tend(id, :mean_for(value))}
      />
      if not @dog.is_grown()
          and @dog.meant_for is some(resident)
          and game.kennel.waiting_home(resident) is some(household) {
        <Chances id={id} household={household}/>
      }
    </div>
    <div>
      <header>
        <h3>"Growth"</h3>
        <span class="tape-note">{tape_note(@dog)}</span>
        <button class="small" on.click={game.tend(id, :measure)}>
          <Icon name={icons.ruler}/>"Measure"
        </button>
      </header>
      <GrowthChart id={id}/>
      <Legend/>
    </div>
    <div>
      <CareControls id={id}/>

      // This comes last, so that its warning doesn't move a slider that's being dragged.
      if not @dog.is_grown() { <PuppyForecast id={id}/> }
    </div>
  </section>
}
