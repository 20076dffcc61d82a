// Each hurdle, drawn at its listed size.
import ../rules/households { Who }
import ../rules/hurdles { Fixture }
import ./acts { pat_height, patch_width, rope_grip, serving, step_count, tread }
import ./bedroom { Bowl }
import ./people { Walker }
import ./pose { Pose, Shape, eased }

// One frame of an act. `since_crux` is in seconds, and is negative until the crux.
pub data Frame { shape: Shape, pose: Pose, cm: F64, passes: Bool, since_crux: F64 }

fn Frame.has_succeeded(self) -> Bool { @passes and @since_crux >= 0.0 }

// The children are the dog, which goes behind some props and in front of others.
pub view Prop(fixture: Fixture, who: Who, frame: Frame, children: view()) {
  live is_in_front = fixture is :cat_flap | :jar | :dust

  if @is_in_front { children() }
  <g class="prop">
    match fixture {
      :cat_flap => <CatFlap frame={frame}/>
      :low_door => <Door height={frame.cm}/>
      :lift => <Lift frame={frame}/>
      :stairs => <Stairs frame={frame}/>
      :gap => <Water width={frame.cm}/>
      :nettles => <Nettles height={frame.cm}/>
      :hand => <g transform="translate(36 0)">
        <Walker who={who} hand_height={pat_height(frame.shape, frame.cm)}/>
      </g>
      :bell => <Bell frame={frame}/>
      :jar => <Jar frame={frame}/>
      :bowl => <Dinner frame={frame}/>
      :dust => <Dust frame={frame}/>
    }
  </g>
  if not @is_in_front { children() }
}

// The flap swings up as the nose meets it, and falls back behind the tail. It's the cat's size.
view CatFlap(frame: Frame) {
  live pushed = eased((frame.pose.x + frame.shape.nose()) / 10.0)
  live released = eased((frame.pose.x - frame.shape.back - 14.0) / 12.0)

  <rect class="paint" y="-400" width="7" height={400.0 - frame.cm}/>
  <rect
    class="glass"
    width="2.5"
    height={frame.cm - 1.0}
    transform="translate(2 {-frame.cm}) rotate({-90.0 * (@pushed - @released)})"
  />
  <g transform="translate({frame.shape.length() + 34.0 + frame.cm * 0.3} 0) scale({frame.cm / 40.0})">
    <path
      class="cat"
      d="M -9 0 q -2 -12 2 -20 q -5 -4 -3 -16 l 6 4 h 4 l 6 -4 q 2 10 -1 14 q 9 7 8 18 q 6 -2 4 -12 q 2 -3 4 0 q 2 15 -10 16 Z"
    />
    <path class="cat-eyes" d="M -7 -26 h 2.5 m 4 0 h 2.5"/>
  </g>
}

view Door(height: F64) {
  <rect class="paint" x="14" y={-height} width="34" height={height - 3.0} rx="2"/>
  <circle class="brass" cx="42" cy={-height / 2.0} r="2"/>
  <rect class="jamb" y={-height} width="14" height={height - 3.0}/>
  for course in 0..40 {
    <rect class="brick" y={-height - F64(course) * 7.0 - 12.0} width="14" height="7"/>
  }
  <rect class="wood lintel" y={-height - 5.0} width="14" height="5"/>
}

// The gate comes down to the floor, or else onto the dog.
view Lift(frame: Frame) {
  live height = frame.shape.height() + 16.0
  live gate = @height - if frame.passes { 0.0 } else { frame.shape.legs + 14.0 }

  <g transform="translate(0 {-frame.pose.front})">
    <path d="M {frame.cm / 2.0} {-@height} V -400"/>
    <rect class="jamb" y={-@height} width={frame.cm} height={@height}/>
    <path
      class="brass"
      d="M -4 {-@height} v -4 q {frame.cm / 2.0 + 4.0} -16 {frame.cm + 8.0} 0 V 3 H -4 V 0 H {frame.cm + 1.0} V {-@height} Z"
    />
    <rect
      class="brass"
      x="-4"
      y={-@height}
      width="3"
      height={@gate * eased(1.0 + frame.since_crux * 4.0)}
    />
  </g>
}

view Stairs(frame: Frame) {
  for step in 0..step_count(frame.cm) {
    (x, y) = (F64(step) * tread(frame.shape), F64(-step - 1) * frame.cm)
    <rect class="wood riser" x={x} y={y} width="900" height={frame.cm}/>
    <rect class="paint" x={x - 1.5} y={y} width="900" height="2.5" rx="1"/>
  }
}

view Water(width: F64) {
  <rect class="water" y="-4" width={width} height="90"/>
  for i in 0..(width / 22.0).to_int_clamped(0, 20) {
    <path class="ripple" d="M {i * 22 + 5} {5 + i % 2 * 7} q 3 -3 6 0 t 6 0"/>
  }
  for i, x in [-12.0, width] key i { <rect class="stone" x={x} y="-4" width="12" height="90"/> }
}

view Nettles(height: F64) {
  for i in 0..6 {
    <g transform="translate({F64(i) * patch_width / 6.0 + 4.0} {-height})">
      <path class="stalk" d="M 0 2 V {height}"/>
      for pair in 0..(height / 8.0).to_int_clamped(1, 20) {
        <path class="leaf" d="M 0 {pair * 8 + 4} q -1 -5 -6 -4 q 1 5 6 4 q 1 -5 6 -4 q -1 5 -6 4"/>
      }
    </g>
  }
}

// The bell is hung clear of the dog's head, so that only the end of its rope matters.
view Bell(frame: Frame) {
  <path d="M 0 -500 V {-frame.cm - 8.0}"/>
  <rect class="paint" x="-2" y={-frame.cm - 12.0} width="4" height="12" rx="2"/>
  <g transform="translate(0 {-rope_grip(frame.shape, frame.cm) - 42.0})">
    <path
      class="brass"
      class.ringing={frame.has_succeeded()}
      d="M -13 20 q 4 -4 4 -11 a 9 9 0 0 1 18 0 q 0 7 4 11 Z"
    />
  </g>
}

// The jar is propped at the height of the dog's nose, so that only its depth matters.
view Jar(frame: Frame) {
  live bottom = -frame.shape.legs - 11.0
  live biscuit_x = if frame.has_succeeded() { frame.pose.x + frame.shape.nose() } else { frame.cm }

  <path
    class="wood"
    d="M 2 {@bottom} h {frame.cm + 4.0} v 3 H {frame.cm / 2.0 + 6.0} V -3 h 7 v 3 h -18 v -3 h 7 V {@bottom + 3.0} H 2 Z"
  />
  <circle class="biscuit" cx={@biscuit_x + 2.5} cy={@bottom - 4.0} r="3.5"/>
  <path
    class="glass"
    d="M 0 {@bottom} h {frame.cm + 4.0} q 4 0 4 -4 v -7 q 0 -4 -4 -4 H 5 l -2 2 H 0 Z"
  />
}

view Dinner(frame: Frame) {
  live stool = frame.cm - 7.0

  if serving(frame.shape, frame.cm) is :overhead(ramp) {
    <path class="wood ramp" d="M {ramp.foot} 0 L {ramp.top} {-ramp.height} H 0 V 0 Z"/>
  }
  if @stool > 0.0 {
    <rect class="wood" x="-9" y={-@stool} width="18" height={@stool}/>
  }
  <g transform="translate(0 {-@stool})"><Bowl diet={:light}/></g>
}

view Dust(frame: Frame) {
  live radius = max(frame.cm / 2.0, 3.0)

  for i in 0..8 {
    x = F64(i) * patch_width / 7.0
    swept_to = if frame.passes { max(x, frame.pose.x + 2.0 + F64(i) * 1.5) } else { x }
    <circle class="fluff" cx={swept_to} cy={@radius - frame.cm} r={@radius}/>
  }
}
