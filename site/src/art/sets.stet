// The places that a visit passes through. They run well past what any camera sees.
import ../rules/households { Who }
import ./buildings { Building }
import ./costumes { costume_of }

// The house, if it can be seen, is in the distance with its middle at `house_x`.
pub view Garden(who: Who, house_x: F64?, is_lit: Bool = false) {
  <rect class="sky" x="-900" y="-500" width="1800" height="500"/>
  <path
    class="hills"
    d="M -900 0 V -40 q 100 -40 200 0 t 200 0 t 200 0 t 200 0 t 200 0 t 200 0 t 200 0 t 200 0 t 200 0 V 0 Z"
  />
  for i in -3..4 {
    <path
      class="cloud"
      d="M {i * 170 - 130} {-88 - i * i % 3 * 34} a 7 7 0 0 1 6 -10 a 11 11 0 0 1 21 -2 a 7.5 7.5 0 0 1 10 12 Z"
    />
  }
  if house_x is some(x) {
    <g class="house" transform="translate({x} -26) scale(0.62)">
      <ellipse class={if who is :resident(:bargee) { "pond" } else { "grass" }} rx="64" ry="8"/>
      <Building who={who} is_lit={is_lit}/>
    </g>
  }
  <rect class="grass" x="-900" y="-4" width="1800" height="90"/>
}

// The wallpaper is across the colour wheel from its owner's coat.
pub view Room(who: Who, left: Int = -900) {
  live hue = costume_of(who).hue + 170

  <rect x={left} y="-500" width={900 - left} height="500" fill="hsl({@hue} 38% 88%)"/>
  <path class="stripes" d="M {left} -250 H 900" stroke="hsl({@hue} 36% 84%)"/>
  <rect class="skirting" x={left} y="-12" width={900 - left} height="8"/>
  <rect class="boards" x={left} y="-4" width={900 - left} height="90"/>
  for x in [-130, 230] if x > left {
    <path class="window" d="M {x} -58 v -50 h 40 v 50 Z m 20 0 v -50 m -20 25 h 40"/>
  }
}
