// One scene of a visit, at one moment.
import ../rules/dog { Dog }
import ../rules/households { Who }
import ../rules/hurdles { Hurdle }
import ./acts { Act, pat_height, rope_grip }
import ./costumes { costume_of }
import ./figure { Figure }
import ./people { Person }
import ./pose { Pose, Shape, eased, shape_of }
import ./props { Frame, Prop }
import ./sets { Garden, Room }
import ./skeleton { Skeleton }

// The picture is twice as wide as it's high, and the ground is near the bottom.
data Camera { middle: F64, width: F64 }

fn Camera.view_box(self) -> Text {
  "{@middle - @width / 2.0} {-0.44 * @width} {@width} {@width / 2.0}"
}

fn Camera.far_right(self) -> F64 { @middle + @width / 2.0 - 48.0 }

// Stands just far enough back to see the dog once it has come in, and a prop of this extent.
fn camera_for(act: Act, shape: Shape, extent: (F64, F64)) -> Camera {
  var left = -20.0, right = extent.0, top = extent.1
  for pose in act.poses_on_stage() {
    left = min(left, pose.x - shape.back)
    right = max(right, pose.x + shape.nose())
    top = max(top, pose.front + shape.height() + if pose.nod < -45.0 { shape.muzzle } else { 12.0 })
  }

  Camera {
    middle: (left + right) / 2.0,
    width: max(max(right - left + 60.0, (top + 8.0) / 0.44), 240.0),
  }
}

// How far to the right a prop goes, and how high.
fn extent(hurdle: Hurdle, shape: Shape) -> (F64, F64) {
  cm = F64(hurdle.cm)
  match hurdle.fixture {
    :cat_flap => (shape.length() + 34.0 + cm * 0.8, cm + 20.0)
    :lift | :gap | :jar => (cm + 12.0, shape.height() + 30.0)
    :hand => (90.0, pat_height(shape, cm) + 96.0)
    :bell => (90.0, rope_grip(shape, cm) + 44.0)
    else => (90.0, cm + 12.0)
  }
}

pub view HurdleScene(dog: Dog, who: Who, hurdle: Hurdle, act: Act, seconds: F64) {
  live shape = shape_of(dog.body())
  live camera = camera_for(act, @shape, extent(hurdle, @shape))
  live frame = Frame {
    shape: @shape,
    pose: act.pose_at(seconds),
    cm: F64(hurdle.cm),
    passes: hurdle.passes(dog.body()),
    since_crux: seconds - act.crux,
  }

  <svg
    class="stage"
    viewBox={@camera.view_box()}
    role="img"
    aria-label="{hurdle.fixture.label}, tried by {dog.name}"
  >
    match hurdle.fixture {
      :gap | :nettles | :hand => <Garden who={who} house_x={@camera.far_right()}/>
      :cat_flap | :low_door => {
        <Garden who={who} house_x={none}/>
        <Room who={who} left={4}/>
      }
      else => <Room who={who}/>
    }
    <Prop fixture={hurdle.fixture} who={who} frame={@frame}>
      <Figure shape={@shape} looks={dog.looks} pose={@frame.pose}/>
    </Prop>
    <Dimension hurdle={hurdle} text_size={@camera.width / 44.0}/>
    if @frame.since_crux >= 0.0 {
      <Feeling shape={@shape} pose={@frame.pose} is_happy={@frame.passes}/>
    }
  </svg>
}

pub view GreetingScene(dog: Dog, who: Who, is_accepted: Bool, act: Act, seconds: F64) {
  live shape = shape_of(dog.body())
  live camera = camera_for(act, @shape, (60.0, costume_of(who).legs + 88.0))
  live pose = act.pose_at(seconds)
  live cheer = if is_accepted { eased((seconds - act.crux) * 2.5) } else { 0.0 }

  <svg
    class="stage"
    viewBox={@camera.view_box()}
    role="img"
    aria-label="{dog.name} with {who.title()}"
  >
    <Garden who={who} house_x={@camera.far_right()} is_lit={is_accepted}/>
    <g transform="translate(26 0)"><Person costume={costume_of(who)} cheer={@cheer}/></g>
    <Figure shape={@shape} looks={dog.looks} pose={@pose}/>
    if seconds >= act.crux {
      <Feeling shape={@shape} pose={@pose} is_happy={is_accepted}/>
    }
  </svg>
}

// Marks the listed size, as a width along the ground or as a level above it.
view Dimension(hurdle: Hurdle, text_size: F64) {
  <g class="dimension" font-size={text_size}>
    if hurdle.fixture is :lift | :gap | :jar {
      <path d="M 0 4 v 6 m 0 -3 H {hurdle.cm} m 0 -3 v 6"/>
      <text x={hurdle.cm / 2} y="7" text-anchor="middle">"{hurdle.cm} cm"</text>
    } else {
      <path class="level" d="M -8 {-hurdle.cm} H 76"/>
      <text x="78" y={-hurdle.cm}>"{hurdle.cm} cm"</text>
    }
  </g>
}

// A heart or a rain cloud, over the dog's head.
view Feeling(shape: Shape, pose: Pose, is_happy: Bool) {
  live head = Skeleton { shape, pose }.head()

  <g transform="translate({pose.x + @head.0 - 14.0} {@head.1 - 15.0})">
    if is_happy {
      <path class="feeling heart" d="M 0 4 l -5 -5 a 3.4 3.4 0 0 1 5 -4.4 a 3.4 3.4 0 0 1 5 4.4 Z"/>
    } else {
      <path
        class="feeling rain"
        d="M -6 0 a 3 3 0 0 1 1 -6 a 5 5 0 0 1 9 0 a 3 3 0 0 1 2 6 Z m 2 2 l -1 2 m 5 -2 l -1 2 m 5 -2 l -1 2"
      />
    }
  </g>
}
