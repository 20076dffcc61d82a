// What a dog does at each hurdle of a visit, as a series of poses. The hurdle begins at x = 0.
import ../rules/body { Body, head_lead, head_radius, head_stoop }
import ../rules/hurdles { Hurdle }
import ./pose { Pose, Shape, eased, front_paw, shape_of, stoop_lead }

// The dog takes this long to get from the pose before to this one.
data Beat { seconds: F64, pose: Pose }

pub type Act {
  beats: List<Beat>,
  // The moment at which it's plain whether the dog fits.
  pub readonly crux: F64,
}

const walking_speed = 85.0
const run_up = 60.0
pub const patch_width = 70.0

pub fn Act.seconds(self) -> F64 { @beats.sum(beat => beat.seconds) }
fn Act.last(self) -> Pose { @beats[@beats.size - 1].pose }

pub fn Act.pose_at(self, seconds: F64) -> Pose {
  var from = @beats[0].pose, left = seconds
  for beat in @beats[1..] {
    if left < beat.seconds {
      return from + (beat.pose - from) * eased(left / beat.seconds)
    }

    left -= beat.seconds
    from = beat.pose
  }

  @last()
}

// All but the first two poses, in which the dog is still setting off.
pub fn Act.poses_on_stage(self) -> List<Pose> { @beats[2..].map(beat => beat.pose) }

fn enter(x: F64) -> Act {
  var act = Act { beats: [Beat { seconds: 0.0, pose: Pose { x: x - run_up } }], crux: 0.0 }
  act.walk_to(x)
  act
}

fn Act.then(edit self, seconds: F64, pose: Pose) { @beats.push(Beat { seconds, pose }) }

fn Act.walk_to(edit self, x: F64) {
  seconds = 0.25 + (x - @last().x).abs() / walking_speed
  @then(0.08, Pose { ..@last(), stride: 1.0 })
  @then(seconds, Pose { ..@last(), x })
  @then(0.08, Pose { ..@last(), stride: 0.0 })
}

fn Act.reach_crux(edit self) {
  @crux = @seconds()
  @then(0.6, @last())
}

pub fn attempt(hurdle: Hurdle, body: Body) -> Act {
  (shape, cm, passes) = (shape_of(body), F64(hurdle.cm), hurdle.passes(body))
  var act = match hurdle.fixture {
    :cat_flap | :low_door => go_under(shape, cm, passes)
    :lift => ride_lift(shape, cm, passes)
    :stairs => if passes { climb(shape, cm) } else { scrabble(shape, cm) }
    :gap => bridge(shape, cm, passes)
    :nettles => if passes { cross_patch() } else { back_out_of_patch() }
    :hand => look_up(Pose { x: -F64(head_lead), nod: -15.0 })
    :bell => look_up(nose_at(shape, rope_grip(shape, cm)))
    :jar => rummage(shape, cm, passes)
    :bowl => dine(shape, cm)
    // Dust stops no dog. One that fails walks through it too, and just leaves it lying.
    :dust => cross_patch()
  }

  act.then(0.3, Pose { ..act.last(), gloom: if passes { 0.0 } else { 1.0 } })
  act.then(1.0, act.last())
  act
}

// The last act of a visit, in which the dog meets its host.
pub fn greeting(body: Body, is_accepted: Bool) -> Act {
  var act = enter(-shape_of(body).nose())
  act.crux = act.seconds()
  if is_accepted {
    for hop in [12.0, 0.0, 12.0, 0.0] {
      act.then(0.2, Pose { ..act.last(), front: hop, hind: hop * 0.6, nod: -20.0 })
    }
  } else {
    act.then(0.5, Pose { ..act.last(), gloom: 1.0, nod: 15.0 })
  }

  act
}

fn go_under(shape: Shape, lintel: F64, passes: Bool) -> Act {
  // A dog that's only a little too tall gets its muzzle under, and bumps its forehead.
  bump = if lintel > shape.height() - 5.0 { shape.nose() - shape.muzzle } else { shape.nose() }
  var act = enter(if passes { 4.0 } else { -bump })
  act.reach_crux()
  act.walk_to(if passes { shape.back + 26.0 } else { -bump - 8.0 })
  act
}

fn ride_lift(shape: Shape, width: F64, passes: Bool) -> Act {
  var act = enter(width - shape.nose())
  act.reach_crux()
  if passes {
    act.then(1.0, Pose { ..act.last(), front: 30.0, hind: 30.0 })
  }

  act
}

pub fn step_count(rise: F64) -> Int {
  if rise < 25.0 { 3 } else { 2 }
}

pub fn tread(shape: Shape) -> F64 { max(shape.back - 12.0, shape.nose() + 16.0) }

// The front paws go up a step, and then the hind ones follow.
fn climb(shape: Shape, rise: F64) -> Act {
  var act = enter(-2.0)
  for step in 0..step_count(rise) {
    (edge, top) = (F64(step) * tread(shape), F64(step + 1) * rise)
    act.then(0.3, Pose { ..act.last(), x: edge + 1.0, front: top, hind: top - rise, stride: 0.0 })
    act.then(0.2, Pose { ..act.last(), x: edge + 10.0 })
    if step == 0 { act.reach_crux() }
    act.then(0.1 + shape.back / 200.0, Pose {
      ..act.last(),
      x: edge + shape.back - 13.0,
      stride: 0.4,
    })
  }

  act.then(0.3, Pose { ..act.last(), hind: act.last().front })
  act.walk_to(act.last().x + 20.0)
  act
}

fn scrabble(shape: Shape, rise: F64) -> Act {
  var act = enter(if rise > shape.legs + 12.0 { -shape.nose() } else { -4.0 })
  for paws in [1.0, 0.2, 1.0] {
    act.then(0.25, Pose { ..act.last(), front: paws * shape.legs * 0.8 })
  }

  act.reach_crux()
  act.then(0.25, Pose { ..act.last(), front: 0.0 })
  act
}

fn bridge(shape: Shape, width: F64, passes: Bool) -> Act {
  across = if passes { (shape.back + width) / 2.0 } else { min(shape.back, width - 8.0) }
  var act = enter(0.0)
  act.then(0.3, Pose { front: 10.0, stride: 0.5 })
  act.then(0.7, Pose { x: across, front: 10.0, splay: 1.0 })
  act.then(0.25, Pose { ..act.last(), front: if passes { 0.0 } else { -16.0 } })
  act.reach_crux()
  if passes {
    act.then(0.2, Pose { x: across + 6.0, hind: 10.0, stride: 0.5, splay: 1.0 })
    act.then(0.7, Pose { x: width + shape.back + 4.0, hind: 10.0, stride: 0.5 })
    act.then(0.2, Pose { x: act.last().x })
  }

  act
}

fn cross_patch() -> Act {
  var act = enter(patch_width / 2.0)
  act.reach_crux()
  act.walk_to(patch_width + 20.0)
  act
}

fn back_out_of_patch() -> Act {
  var act = enter(10.0)
  act.reach_crux()
  act.walk_to(-20.0)
  act
}

// A walker's hand comes down to the dog's head, but no lower than the listed height.
pub fn pat_height(shape: Shape, lowest: F64) -> F64 { max(lowest, shape.height()) }

// A dog goes for the rope's end, unless the rope hangs down past its nose.
pub fn rope_grip(shape: Shape, rope_end: F64) -> F64 { max(rope_end, shape.head_height()) }

fn look_up(pose: Pose) -> Act {
  var act = enter(pose.x)
  act.then(0.5, pose)
  act.reach_crux()
  act
}

fn rummage(shape: Shape, depth: F64, passes: Bool) -> Act {
  var act = enter(min(shape.muzzle, depth) - shape.nose())
  act.reach_crux()
  if passes { act.walk_to(-shape.nose() - 12.0) }
  act
}

// The dog points its nose at this height over the hurdle's edge, and stoops as much as it needs to,
// or as much as it can.
fn nose_at(shape: Shape, height: F64) -> Pose {
  (snout, drop) = (shape.snout(), shape.head_height() - height)
  nod = (drop / snout).clamp(-1.0, 1.0).asin()
  stoop = ((drop - snout) / F64(head_stoop)).clamp(0.0, 1.0)
  Pose { x: -F64(head_lead) - stoop * stoop_lead - snout * nod.cos(), nod: nod.to_degrees(), stoop }
}

// The level top of a ramp reaches this far behind a dog that's eating.
const room_behind = 4.0

// A ramp rises from its foot to its top, and is level from there to the bowl's stand.
pub data Ramp { foot: F64, top: F64, height: F64 }

fn Ramp.height_at(self, x: F64) -> F64 { @height * ((x - @foot) / (@top - @foot)).clamp(0.0, 1.0) }

// Where the food is, for a dog that's standing on the floor.
pub type Serving = below_chin | level | overhead(Ramp)

pub fn serving(shape: Shape, food_height: F64) -> Serving {
  chin = shape.head_height() - F64(head_radius)
  if food_height <= chin { return :below_chin }
  if food_height <= shape.head_height() { return :level }

  // The ramp brings the dog's chin up to the food, and has room on top for all four paws.
  (height, top) = (food_height - chin, nose_at(shape, chin).x - shape.back - room_behind)
  :overhead(Ramp { foot: top - 2.0 * height, top, height })
}

fn dine(shape: Shape, food_height: F64) -> Act {
  var act = if serving(shape, food_height) is :overhead(ramp) {
    go_up(shape, ramp)
  } else {
    enter(nose_at(shape, food_height).x)
  }

  floor = act.last().front
  act.then(0.6, Pose { ..nose_at(shape, food_height - floor), front: floor, hind: floor })
  act.reach_crux()
  act
}

// There's a beat wherever the slope changes under a paw, so that none leaves the ramp.
fn go_up(shape: Shape, ramp: Ramp) -> Act {
  hind_paw = shape.hind_paw()
  (hind_on, front_up) = (ramp.foot + hind_paw, ramp.top + front_paw)
  var act = enter(ramp.foot + front_paw)
  for x in [min(hind_on, front_up), max(hind_on, front_up), ramp.top + hind_paw] {
    (front, hind) = (ramp.height_at(x - front_paw), ramp.height_at(x - hind_paw))
    act.then(0.1 + (x - act.last().x) / walking_speed, Pose { x, front, hind, stride: 1.0 })
  }

  act.walk_to(ramp.top + shape.back + room_behind)
  act
}
