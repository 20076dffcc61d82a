// When a growing puppy will be grown, how it could end up, and its chances with the resident that
// it's meant for.
import ../game
import ../rules/body { Diet }
import ../rules/calendar { date_of }
import ../rules/dog { DogId }
import ../rules/forecast { bone_forecast, chance_of_suiting, months_to_go }
import ../rules/genes { Part }
import ../rules/households { Household }
import ../rules/notebook { notes_on }
import ../rules/span { Span }

pub view PuppyForecast(id: DogId) {
  live notes = notes_on(game.dogs, id)

  <div class="forecast">
    <h3>"Forecast"</h3>
    <p class="due">{when_grown(months_to_go(@notes), game.kennel.month)}</p>
    <dl class="bones">
      for part in Part.all {
        <div>
          <dt>{part.label}</dt>
          <dd>{bone_forecast(@notes, part, game.dogs[id].care.diet).words()}</dd>
        </div>
      }
    </dl>
    <ForecastTerms id={id}/>
  </div>
}

fn when_grown(wait: Span, month: Int) -> Text {
  (earliest, latest) = (date_of(month + wait.least), date_of(month + wait.most))
  dates = if wait.least == wait.most { "in {latest}" } else { "between {earliest} and {latest}" }
  "Grown {dates}, in {wait.in_months()}."
}

// What a forecast takes for granted, and a warning if that isn't so.
pub view ForecastTerms(id: DogId) {
  live dog = game.dogs[id]

  <p class="terms">
    "The forecast is {@dog.name}’s grown size in cm, if kept comfortable on {@dog.care.diet.name} meals."
    if not @dog.is_comfortable() {
      <strong class="bad">
        " {@dog.name} is uncomfortable, and needs a refit for it to hold."
      </strong>
    }
  </p>
}

pub view Chances(id: DogId, household: Household) {
  live notes = notes_on(game.dogs, id)
  live percents = Diet.all.filter_map(diet => chance_of_suiting(@notes, household, diet))

  <div class="chances">
    if @percents.is_empty() {
      <p>"Measure {game.dogs[id].name} to see the chance of suiting {household.who.title()}."</p>
    } else {
      <p>"The chance of suiting {household.who.title()}, on each diet from now on:"</p>
      <dl>
        for diet in Diet.all {
          percent = @percents[Int(diet)]
          <div><dt>"{diet.label} meals"</dt><dd class.good={percent > 0}>"{percent}%"</dd></div>
        }
      </dl>
    }
  </div>
}
