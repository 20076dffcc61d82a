import icons { Icon }
import ../art/people { Face }
import ../game
import ../navigation
import ../rules/body { Body }
import ../rules/dog { DogId }
import ../rules/forecast { measure_forecast, months_to_go, verdict }
import ../rules/households { Household }
import ../rules/hurdles { Hurdle }
import ../rules/news { listing }
import ../rules/notebook { notes_on }
import ../rules/residents { Resident }
import ./visit

pub view HouseholdCard(household: Household, visitor: DogId?) {
  live who = household.who
  live intended = game.dogs.filter(dog => dog.is_meant_for(@who)).map(dog => dog.name)

  <article class="sheet household" aria-label={@who.title()}>
    <header>
      <Face who={@who}/>
      <div>
        <h3>{@who.title()}</h3>
        <small>
          {@who.place()} if @who is :newcomer(_) { " · newcomer" }
        </small>
      </div>
    </header>
    <p class="request">"“{@who.request()}”"</p>
    if not @intended.is_empty() {
      <p class="intended">"Meant for this home: " <b>{listing(@intended)}</b></p>
    }
    if @who is :resident(resident) {
      <button class="link" on.click={breed_for(resident)}>"Breed for {resident.title}"</button>
    }
    <ul>
      for i, hurdle in household.hurdles key i {
        if visitor is some(id) and not game.dogs[id].is_grown() {
          <ForecastLine hurdle={hurdle} id={id}/>
        } else {
          <HurdleLine hurdle={hurdle} body={visitor.map(id => game.dogs[id].taped())}/>
        }
      }
    </ul>
    if visitor is some(id) { <VisitButton household={household} id={id}/> }
  </article>
}

fn breed_for(resident: Resident) {
  navigation.breed_for(resident)
  navigation.go_to(:pairing)
  Window.focus("breed-for")
}

view VisitButton(household: Household, id: DogId) {
  live dog = game.dogs[id]

  if not @dog.is_grown() {
    wait = months_to_go(notes_on(game.dogs, id))
    <button disabled>"{@dog.name} can visit in {wait.in_months()}"</button>
  } else if not @dog.is_comfortable() {
    <button disabled>"{@dog.name} needs a refit first"</button>
  } else {
    <button class.primary={household.accepts(@dog.taped())} on.click={visit.begin(id, household)}>
      "Visit {household.who.title()} with {@dog.name}"
    </button>
  }
}

// What a hurdle asks for, with any figure for it alongside.
pub view ListedItem(hurdle: Hurdle, children: view()) {
  <li class="hurdle">
    <span>
      <b>{hurdle.fixture.label}</b>
      <small class="kind">" {hurdle.fixture.kind.label}"</small>
      <small class="demand">{hurdle.demand()}</small>
    </span>
    children()
  </li>
}

// How a body does at a hurdle, if there's one to compare.
pub view HurdleLine(hurdle: Hurdle, body: Body?) {
  <ListedItem hurdle={hurdle}>
    if body is some(known) {
      passes = hurdle.passes(known)
      <span class="reading" class.good={passes} class.bad={not passes}>
        "{known.measure(hurdle.fixture.measure)} cm"
        <Icon name={if passes { icons.check } else { icons.x }}/>
        <span class="sr-only">
          if passes { " passes" } else { " fails" }
        </span>
      </span>
    }
  </ListedItem>
}

// How a growing puppy will do at a hurdle once it's grown.
view ForecastLine(hurdle: Hurdle, id: DogId) {
  live notes = notes_on(game.dogs, id)
  live diet = game.dogs[id].care.diet
  live outcome = verdict(@notes, hurdle, @diet)

  <ListedItem hurdle={hurdle}>
    <span
      class="reading foreseen"
      class.good={@outcome is :will_pass}
      class.bad={@outcome is :will_fail}
    >
      "{measure_forecast(@notes, hurdle.fixture.measure, @diet).words()} cm"
      <small>" {@outcome.label}"</small>
    </span>
  </ListedItem>
}
