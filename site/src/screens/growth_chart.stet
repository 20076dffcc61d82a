// When each part of a dog grows, as far as the breeder knows, and how long it was when last
// measured.
import ../game
import ../rules/calendar { month_name }
import ../rules/dog { DogId }
import ../rules/genes { Part, last_stop }
import ../rules/notebook { Timing, timing }

pub view GrowthChart(id: DogId) {
  live dog = game.dogs[id]
  live age = game.kennel.month - @dog.born

  <div class="chart">
    <div class="months initials" aria-hidden="true">
      for at in 0..last_stop {
        <span class.now={at == @age}>{month_name(@dog.born + at).first_bytes(1)}</span>
      }
    </div>
    for part in Part.all {
      <span class="part">{part.label}</span>
      <GrowthBar part={part} timing={timing(game.dogs, id, part)} age={@age}/>
      <span class="taped" class.stale={not @dog.is_measured()}>"{@dog.taped().bone(part)} cm"</span>
    }
  </div>
}

pub view GrowthBar(part: Part, timing: Timing, age: Int? = none) {
  <div class="months bar-{part.name}" role="img" aria-label="{part.label}: {timing.words()}">
    for at in 0..last_stop {
      <span class="month-{timing.outlook(at).name}" class.now={age == at}></span>
    }
  </div>
}

pub view Legend() {
  <p class="legend">
    <span><i class="month-growing"></i>"grows"</span>
    <span><i class="month-maybe"></i>"might grow"</span>
    <span><i class="month-resting now"></i>"this month"</span>
  </p>
}
