// Feeding a dog, and adjusting its bed and ramp.
import icons { Icon }
import ../game
import ../rules/body { Diet, monthly_gain }
import ../rules/care { Care, Fit }
import ../rules/dog { Dog, DogId }
import ../rules/genes { Part }

pub view CareControls(id: DogId) {
  live dog = game.dogs[id]
  live care = @dog.care

  fn set(care: Care) { game.tend(id, :set_care(care)) }

  <header>
    <h3>"Meals"</h3>
    <div class="segmented" role="group" aria-label="Meals">
      for diet in Diet.all {
        <button
          class="small"
          aria-pressed={@care.diet == diet}
          on.click={set(Care { ..@care, diet })}
        >
          {diet.label}
        </button>
      }
    </div>
  </header>
  <p class="meal-note" class.bad={not @dog.is_comfortable()}>{meal_note(@dog)}</p>
  <header>
    <h3>"Bed and ramp"</h3>
    <button class="small" on.click={game.tend(id, :refit)}>
      <Icon name={icons.hammer}/>"Refit to last measurement"
    </button>
  </header>
  <Length
    label="Bed"
    cm={@care.bed}
    longest={180}
    fit={@care.bed_fit(@dog.body())}
    on.adjust={set(Care { ..@care, bed: value })}
  />
  <Length
    label="Ramp"
    cm={@care.ramp}
    longest={130}
    fit={@care.ramp_fit(@dog.body())}
    on.adjust={set(Care { ..@care, ramp: value })}
  />
}

view Length(label: Str, cm: Int, longest: Int, fit: Fit, on.adjust: Int) {
  <div class="length">
    <b>{label}</b>
    <input
      type="range"
      aria-label={label}
      min="20"
      max={longest}
      value={cm}
      on.input={on.adjust(value)}
    />
    <span class="fit" class.bad={fit is not :just_right}>
      "{cm} cm, {fit.name.replace("_", " ")}"
    </span>
  </div>
}

fn meal_note(dog: Dog) -> Text {
  match (dog.is_grown(), dog.is_comfortable()) {
    (true, true) => "{dog.name} is grown, so meals change nothing now."
    (true, false) => "{dog.name} is too uncomfortable to go on a visit, or to be paired."
    (false, false) => "{dog.name} is uncomfortable, and only eats a light meal whatever you serve."
    (false, true) => {
      gains = Part.all.map(part => "{part.name} +{monthly_gain(part, dog.care.diet)}")
      "In each month that they grow: {gains.join(", ")} cm."
    }
  }
}
