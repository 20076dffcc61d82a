// The twelve residents' homes. Each lights up when it has its dog, and that's the game's score.
import ../art/buildings { Building }
import ../art/figure { Figure }
import ../art/pose { Pose, shape_of }
import ../game
import ../rules/dog { Dog }
import ../rules/households { Who }
import ../rules/residents { Resident }
import ./visit

pub view Street() {
  <div class="street-frame">
    <ul class="street" aria-label="The high street">
      for resident in Resident.all { <Lot who={:resident(resident)}/> }
    </ul>
  </div>
}

view Lot(who: Who) {
  <li>
    if game.kennel.dog_living_with(who) is some(id) {
      dog = game.dogs[id]
      <button
        class="plain lot lit"
        aria-label="Call on {dog.name} and {who.title()}"
        on.click={visit.call_on(id)}
      >
        <Frontage who={who} dog={dog}/>
        <b>{dog.name}</b>
      </button>
    } else {
      has_met = game.kennel.has_met(who)
      <div class="lot" class.unmet={not has_met}>
        <Frontage who={who} dog={none}/>
        <span>
          {if has_met { who.title() } else { "to come" }}
        </span>
      </div>
    }
  </li>
}

view Frontage(who: Who, dog: Dog?) {
  <svg viewBox="-50 -118 100 126" aria-hidden="true">
    <Building who={who} is_lit={dog is not none}/>
    if dog is some(resident) {
      shape = shape_of(resident.body())
      <g transform="translate(0 7) scale(0.55)">
        <Figure
          shape={shape}
          looks={resident.looks}
          pose={Pose { x: (shape.back - shape.nose()) / 2.0 }}
        />
      </g>
    }
  </svg>
}
