// One dog's page in the family record: how it grew, where its genes came from, and where it lives.
import ../art/figure { Figure }
import ../art/people { Face }
import ../art/pose { Pose, shape_of }
import ../game
import ../rules/calendar { date_of }
import ../rules/dog { Dog, DogId }
import ../rules/genes { Part }
import ../rules/notebook { provenance }
import ./dog_words { descent }
import ./growth_chart { GrowthChart }
import ./visit

pub view RecordPage(id: DogId) {
  live dog = game.dogs[id]

  <section class="sheet page" id="record-page">
    <div>
      <h2>{@dog.name}</h2>
      <small class="born">
        {descent(@dog)} if @dog.parents is not none { " · born {date_of(@dog.born)}" }
      </small>
    </div>
    <GrowingUp dog={@dog}/>
    <GrowthChart id={id}/>
    <ul class="provenance">
      for part in Part.all {
        if provenance(game.dogs, id, part) is some(words) { <li>{words}</li> }
      }
    </ul>
    if @dog.home is some(home) {
      who = home.household.who
      <footer>
        <Face who={who}/>
        <p class="lives">"Has lived with {who.title()} since {date_of(home.since)}."</p>
        <button class="small" on.click={visit.call_on(id)}>"Call round"</button>
      </footer>
    }
  </section>
}

// The dog at birth, halfway and as it is now, side by side.
view GrowingUp(dog: Dog) {
  live ages = Set.of([0, dog.months_grown() / 2, dog.months_grown()]).keys()
  live shapes = @ages.map(age => shape_of(dog.history[age]))
  live rooms = @shapes.map(shape => shape.length() + 20.0)
  live height = shape_of(dog.body()).height() + 8.0
  live text_size = max(@rooms.sum() / 30.0, @height / 8.0)

  <svg
    viewBox="0 {-@height} {@rooms.sum()} {@height + @text_size * 1.8}"
    role="img"
    aria-label="{dog.name} growing up"
  >
    for i, shape in @shapes key i {
      left = @rooms[..i].sum()
      <Figure shape={shape} looks={dog.looks} pose={Pose { x: left + 13.0 + shape.back }}/>
      <text x={left + @rooms[i] / 2.0} y={@text_size * 1.25} font-size={@text_size}>
        {if @ages[i] == 0 { "birth" } else { @ages[i].with_noun("month", "months") }}
      </text>
    }
  </svg>
}
