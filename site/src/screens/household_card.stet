import icons { Icon }
import ../art/people { Face }
import ../rules/body { Body }
import ../rules/dog { Dog }
import ../rules/households { Household }
import ../rules/hurdles { Hurdle }

pub view HouseholdCard(household: Household, dog: Dog?) {
  live who = household.who

  <article class="sheet household" aria-label={@who.title()}>
    <header>
      <Face who={@who}/>
      <div>
        <h3>{@who.title()}</h3>
        <small>
          {@who.place()} if @who is :newcomer(_) { " · newcomer" }
        </small>
      </div>
    </header>
    <p class="request">"“{@who.request()}”"</p>
    <ul>
      for i, hurdle in household.hurdles key i { <HurdleLine hurdle={hurdle} body={dog?.taped()}/> }
    </ul>
  </article>
}

// What a hurdle asks for, and how a body does at it if there's one to compare.
pub view HurdleLine(hurdle: Hurdle, body: Body?) {
  <li class="hurdle">
    <span>
      <b>{hurdle.fixture.label}</b>
      <small class="kind">" {hurdle.fixture.kind.label}"</small>
      <small class="demand">{hurdle.demand()}</small>
    </span>
    if body is some(known) {
      passes = hurdle.passes(known)
      <span class="reading" class.good={passes} class.bad={not passes}>
        "{known.measure(hurdle.fixture.measure)} cm"
        <Icon name={if passes { icons.check } else { icons.x }}/>
        <span class="sr-only">
          if passes { " passes" } else { " fails" }
        </span>
      </span>
    }
  </li>
}
