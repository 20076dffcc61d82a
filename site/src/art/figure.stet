// A dog, drawn to scale.
import ../rules/body { Body }
import ../rules/looks { Looks, Marking }
import ./pose { Pose, Shape, shape_of }
import ./skeleton { Skeleton }

// A dog alone in a picture that's just big enough for it.
pub view Portrait(body: Body, looks: Looks) {
  live shape = shape_of(body)
  live height = max(@shape.height(), 44.0) + 4.0

  <svg
    class="portrait"
    preserveAspectRatio="xMidYMax"
    viewBox="{-@shape.back - 12.0} {-@height} {@shape.length() + 18.0} {@height + 2.0}"
    aria-hidden="true"
  >
    <Figure shape={@shape} looks={looks}/>
  </svg>
}

pub view Figure(shape: Shape, looks: Looks, pose: Pose = Pose {}) {
  live bones = Skeleton { shape, pose }
  live near_legs = @bones.legs(true)

  <g
    class="figure coat-{looks.coat.name}"
    class.glum={pose.gloom > 0.5}
    transform="translate({pose.x} 0)"
  >
    for i, leg in @bones.legs(false) key i {
      <path class="leg ink" d={leg.whole}/>
      <path class="leg far" d={leg.whole}/>
    }
    <g transform="{@bones.torso_place()} translate({3.0 - shape.back} -10) rotate({pose.gloom * -95.0})">
      <g class="tail">
        <path class="ink" d="M 0 0 Q -8 -3 -7 -12"/>
        <path d="M 0 0 Q -8 -3 -7 -12"/>
      </g>
    </g>
    // The ink goes down first and the coat over it, so that these parts share one outline.
    for i, leg in @near_legs key i { <path class="leg ink" d={leg.whole}/> }
    <path class="neck ink" d={@bones.neck()}/>
    <path class="torso" transform={@bones.torso_place()} d={@bones.torso()}/>
    <path class="neck" d={@bones.neck()}/>
    for i, leg in @near_legs key i {
      <path class="leg near" d={leg.whole}/>
      if looks.marking is :socks { <path class="leg sock" d={leg.sock}/> }
    }
    <g transform={@bones.torso_place()}><Markings marking={looks.marking} back={shape.back}/></g>
    <g transform="translate({@bones.head().0} {@bones.head().1}) rotate({pose.nod})">
      <Head tip={shape.snout()} is_glum={pose.gloom > 0.5}/>
    </g>
    <path class="ear" d={@bones.ear()}/>
  </g>
}

view Markings(marking: Marking, back: F64) {
  match marking {
    :saddle => <path
      class="patch"
      d="M {6.0 - back} -14 q 1 8 7 8 H {max(-16.0, 13.0 - back)} q 6 0 7 -8 Z"
    />
    :spots => for i in 1..((back - 3.0) / 7.0).to_int_clamped(0, 30) {
      <circle
        class="patch"
        cx={-5 - i * 7}
        cy={[-5.5, -10.0, -6.5, -10.5, -8.0][i % 5]}
        r={[1.5, 2.6, 2.0][i % 3]}
      />
    }
    else => {}
  }
}

// The head's middle is at x = 0, and the end of its nose is at `tip`.
view Head(tip: F64, is_glum: Bool) {
  <path class="collar" d="M -7.5 4.6 Q -4.5 9.2 1 9"/>
  <circle class="tag" cx="0" cy="11" r="1.4"/>
  <path
    class="skull"
    d="M 7.2 -3.5 A 8 8 0 1 0 2.5 7.6 L {tip - 3.5} 5 q 3 -0.4 3 -3.4 q 0 -2.4 -2.5 -2.6 Q 7.8 -1.8 7.2 -3.5 Z"
  />
  if is_glum {
    <path class="line" d="M 3.4 5 q 1.4 -1.6 3.4 -1.4 L {tip - 2.5} 3.2 M 0.6 -4.8 l 3.6 -1.4"/>
  } else {
    <path class="tongue" d="M 5.4 4.2 v 3 a 1.6 1.6 0 0 0 3.2 0 v -3.1 Z"/>
    <path class="line" d="M 2.8 2.4 q 1.2 2 4 1.8 L {tip - 2.5} 3.2"/>
  }
  <ellipse class="nose" cx={tip - 2.0} cy="0.2" rx="2" ry="1.8"/>
  <g class="eye">
    <circle class="white" cx="3" cy="-2.2" r="2.2"/>
    <circle cx="3.6" cy={if is_glum { -1.6 } else { -2.2 }} r="1.25"/>
  </g>
}
