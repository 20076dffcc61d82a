// A townsperson, at the same scale as the dogs. They face left, to meet one.
import ../rules/households { Who }
import ./costumes { Costume, costume_of }

const hip_to_shoulder = 40.0
const arm = 46.0
const hand_radius = 4.0
const deep_bow = 65.0

// The legs that leave someone's hand at this height when they bend as far as they can.
fn legs_to_reach(height: F64) -> F64 {
  height + hand_radius + arm - hip_to_shoulder * deep_bow.to_radians().cos()
}

pub view Face(who: Who) {
  live costume = costume_of(who)

  <svg class="face" viewBox="-28 {-@costume.legs - 92.0} 56 56" aria-hidden="true">
    <Person costume={@costume}/>
  </svg>
}

pub view Walker(who: Who, hand_height: F64) {
  live costume = Costume { ..costume_of(who), legs: legs_to_reach(hand_height) }
  live shoulder_x = -hip_to_shoulder * deep_bow.to_radians().sin()

  <Trunk costume={@costume} bow={deep_bow}/>
  <Arm costume={@costume} x={@shoulder_x} y={-hand_height - hand_radius - arm} swing={0.0}/>
}

// As `cheer` goes from 0 to 1, they throw up their arms.
pub view Person(costume: Costume, cheer: F64 = 0.0) {
  for side in [-1, 1] {
    <Arm
      costume={costume}
      x={F64(side * 11)}
      y={-costume.legs - hip_to_shoulder}
      swing={F64(-side) * (11.0 + 125.0 * cheer)}
    />
  }
  <Trunk costume={costume} bow={0.0}/>
}

// All but the arms. `bow` is how many degrees they bend at the hip.
view Trunk(costume: Costume, bow: F64) {
  <g class="person" fill="hsl({costume.hue} 42% 54%)">
    for x in [-10, 3] {
      <rect class="trousers" x={x} y={-costume.legs} width="8" height={costume.legs - 3.0}/>
      <path class="shoe" d="M {x + 8} 0 v -5 h -8 q -4 0 -4 5 Z"/>
    }
    <g transform="translate(0 {-costume.legs}) rotate({-bow})">
      <path d="M -17 10 l 3 -46 q 2 -12 14 -12 t 14 12 l 3 46 q -17 5 -34 0 Z"/>
      for y in [-30, -19, -8] { <circle class="coat-button" cx="-3" cy={y} r="1.5"/> }
      <g transform="translate(0 -58) rotate({bow * 0.6})"><Head costume={costume}/></g>
    </g>
  </g>
}

view Arm(costume: Costume, x: F64, y: F64, swing: F64) {
  <g class="person" transform="translate({x} {y}) rotate({swing})">
    <rect x="-4" y="-2" width="8" height={arm} rx="4" fill="hsl({costume.hue} 42% 50%)"/>
    <circle class="hand" cy={arm} r={hand_radius} fill={costume.skin.color}/>
  </g>
}

view Head(costume: Costume) {
  <circle r="11" fill={costume.skin.color}/>
  <path d={costume.extra.outline} fill={costume.extra.color}/>
  <path class="eyes" d="M -6.5 -1 v 0.4 M 0.8 -1 v 0.4"/>
  <path d="M -6 4.6 q 3 2.6 6 0" fill="none"/>
  <path d={costume.hat.outline} fill={costume.hat.color}/>
}
