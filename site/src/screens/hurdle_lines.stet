// One item of a household's list, as Town, Pairing and a visit all show it.
import icons { Icon }
import ../game
import ../rules/body { Body }
import ../rules/dog { DogId }
import ../rules/forecast { measure_forecast, verdict }
import ../rules/hurdles { Hurdle }
import ../rules/notebook { notes_on }

// What a hurdle asks for, with any figure for it alongside.
pub view ListedItem(hurdle: Hurdle, children: view()) {
  <li class="hurdle">
    <span>
      <b>{hurdle.fixture.label}</b>
      <small class="kind">" {hurdle.fixture.kind.label}"</small>
      <small class="demand">{hurdle.demand()}</small>
    </span>
    children()
  </li>
}

// How a body does at a hurdle, if there's one to compare.
pub view HurdleLine(hurdle: Hurdle, body: Body?) {
  <ListedItem hurdle={hurdle}>
    if body is some(known) {
      passes = hurdle.passes(known)
      <span class="reading" class.good={passes} class.bad={not passes}>
        "{known.measure(hurdle.fixture.measure)} cm"
        <Icon name={if passes { icons.check } else { icons.x }}/>
        <span class="sr-only">
          if passes { " passes" } else { " fails" }
        </span>
      </span>
    }
  </ListedItem>
}

// How a growing puppy will do at a hurdle once it's grown.
pub view ForecastLine(hurdle: Hurdle, id: DogId) {
  live notes = notes_on(game.dogs, id)
  live diet = game.dogs[id].care.diet
  live outcome = verdict(@notes, hurdle, @diet)

  <ListedItem hurdle={hurdle}>
    <span
      class="reading foreseen"
      class.good={@outcome is :will_pass}
      class.bad={@outcome is :will_fail}
    >
      "{measure_forecast(@notes, hurdle.fixture.measure, @diet).words()} cm"
      <small>" {@outcome.label}"</small>
    </span>
  </ListedItem>
}
