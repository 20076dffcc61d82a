import icons { Icon }
import ../art/people { Face }
import ../game
import ../rules/body { Body }
import ../rules/dog { DogId }
import ../rules/households { Household }
import ../rules/hurdles { Hurdle }
import ../rules/news { listing }
import ./visit

pub view HouseholdCard(household: Household, visitor: DogId?) {
  live who = household.who
  live intended = game.dogs.filter(dog => dog.is_meant_for(@who)).map(dog => dog.name)

  <article class="sheet household" aria-label={@who.title()}>
    <header>
      <Face who={@who}/>
      <div>
        <h3>{@who.title()}</h3>
        <small>
          {@who.place()} if @who is :newcomer(_) { " · newcomer" }
        </small>
      </div>
    </header>
    <p class="request">"“{@who.request()}”"</p>
    if not @intended.is_empty() {
      <p class="intended">"Meant for this home: " <b>{listing(@intended)}</b></p>
    }
    <ul>
      for i, hurdle in household.hurdles key i {
        <HurdleLine hurdle={hurdle} body={visitor.map(id => game.dogs[id].taped())}/>
      }
    </ul>
    if visitor is some(id) { <VisitButton household={household} id={id}/> }
  </article>
}

view VisitButton(household: Household, id: DogId) {
  live dog = game.dogs[id]

  if not @dog.is_grown() {
    <button disabled>"{@dog.name} is still growing"</button>
  } else if not @dog.is_comfortable() {
    <button disabled>"{@dog.name} needs a refit first"</button>
  } else {
    <button class.primary={household.accepts(@dog.taped())} on.click={visit.begin(id, household)}>
      "Visit {household.who.title()}"
    </button>
  }
}

// What a hurdle asks for, and how a body does at it if there's one to compare.
pub view HurdleLine(hurdle: Hurdle, body: Body?) {
  <li class="hurdle">
    <span>
      <b>{hurdle.fixture.label}</b>
      <small class="kind">" {hurdle.fixture.kind.label}"</small>
      <small class="demand">{hurdle.demand()}</small>
    </span>
    if body is some(known) {
      passes = hurdle.passes(known)
      <span class="reading" class.good={passes} class.bad={not passes}>
        "{known.measure(hurdle.fixture.measure)} cm"
        <Icon name={if passes { icons.check } else { icons.x }}/>
        <span class="sr-only">
          if passes { " passes" } else { " fails" }
        </span>
      </span>
    }
  </li>
}
