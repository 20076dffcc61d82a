import ../art/people { Face }
import ../game
import ../navigation
import ../rules/dog { DogId }
import ../rules/forecast { months_to_go }
import ../rules/households { Household }
import ../rules/news { listing }
import ../rules/notebook { notes_on }
import ../rules/residents { Resident }
import ./hurdle_lines { ForecastLine, HurdleLine }
import ./visit

pub view HouseholdCard(household: Household, visitor: DogId?) {
  live who = household.who
  live intended = game.dogs.filter(dog => dog.is_meant_for(@who)).map(dog => dog.name)

  <article class="sheet household" aria-label={@who.title()}>
    <header>
      <Face who={@who}/>
      <div>
        <h3>{@who.title()}</h3>
        <small>
          {@who.place()} if @who is :newcomer(_) { " · newcomer" }
        </small>
      </div>
    </header>
    <p class="request">"“{@who.request()}”"</p>
    if not @intended.is_empty() {
      <p class="intended">"Meant for this home: " <b>{listing(@intended)}</b></p>
    }
    if @who is :resident(resident) {
      <button class="link" on.click={breed_for(resident)}>"Breed for {resident.title}"</button>
    }
    <ul>
      for i, hurdle in household.hurdles key i {
        if visitor is some(id) and not game.dogs[id].is_grown() {
          <ForecastLine hurdle={hurdle} id={id}/>
        } else {
          <HurdleLine hurdle={hurdle} body={visitor.map(id => game.dogs[id].taped())}/>
        }
      }
    </ul>
    if visitor is some(id) { <VisitButton household={household} id={id}/> }
  </article>
}

fn breed_for(resident: Resident) {
  navigation.breed_for(resident)
  navigation.go_to(:pairing)
  Window.focus("breed-for")
}

view VisitButton(household: Household, id: DogId) {
  live dog = game.dogs[id]

  if not @dog.is_grown() {
    wait = months_to_go(notes_on(game.dogs, id))
    <button disabled>"{@dog.name} can visit in {wait.in_months()}"</button>
  } else if not @dog.is_comfortable() {
    <button disabled>"{@dog.name} needs a refit first"</button>
  } else {
    <button class.primary={household.accepts(@dog.taped())} on.click={visit.begin(id, household)}>
      "Visit {household.who.title()} with {@dog.name}"
    </button>
  }
}
