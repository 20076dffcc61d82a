// Works out the outlines of a dog from its shape and pose. The front of its chest is at x = 0.
import math { pi }
import ../rules/body { ear_rise, head_lead, head_rise, head_stoop }
import ./pose { Pose, Shape, front_paw, stoop_lead }

pub data Skeleton { shape: Shape, pose: Pose }
pub data Leg { whole: Text, sock: Text }

// The torso is sheared and not turned, so that the legs stay under it on a staircase.
// It only tilts so far, and after that the higher pair of legs has to fold.
fn Skeleton.slope(self) -> F64 { ((@pose.hind - @pose.front) / @shape.back).clamp(-0.5, 0.5) }

fn Skeleton.belly_y(self) -> F64 {
  -@shape.legs - min(@pose.front, @pose.hind - @slope() * @shape.back)
}

pub fn Skeleton.torso_place(self) -> Text { "matrix(1 {@slope()} 0 1 0 {@belly_y()})" }

pub fn Skeleton.torso(self) -> Text {
  back = @shape.back
  "M -7 -14 H {7.0 - back} a 7 7 0 0 0 0 14 C {-0.6 * back} -3 {-0.45 * back} 1.5 -7 0 a 7 7 0 0 0 0 -14 Z"
}

pub fn Skeleton.head(self) -> (F64, F64) {
  (
    F64(head_lead) + stoop_lead * @pose.stoop,
    @belly_y() - F64(head_rise) + F64(head_stoop) * @pose.stoop,
  )
}

pub fn Skeleton.neck(self) -> Text {
  (x, y) = @head()
  "M -6 {@belly_y() - 7.0} L {x - 1.0} {y}"
}

// Long legs take long, slow strides, and short ones scurry.
fn Skeleton.swing(self) -> F64 { 3.0 + @shape.legs * 0.2 }
fn Skeleton.phase(self) -> F64 { @pose.x / @swing() * 1.2 }

// The hind and front legs on one side. Diagonal pairs move together, as in a trot.
pub fn Skeleton.legs(self, is_near: Bool) -> List<Leg> {
  (shift, beat) = if is_near { (0.0, 0.0) } else { (3.5, pi) }
  [
    @leg(shift - @shape.hind_paw(), @pose.hind, -1.0, beat),
    @leg(shift - front_paw, @pose.front, 1.0, beat + pi),
  ]
}

// `outward` is 1 for a front leg, and -1 for a hind one.
fn Skeleton.leg(self, x: F64, ground: F64, outward: F64, beat: F64) -> Leg {
  top = @belly_y() + @slope() * x - 5.0
  reach = @swing() * @pose.stride
  paw_x = x + reach * (@phase() + beat).sin() + outward * 6.0 * @pose.splay
  raised = 0.45 * reach * max(0.0, (@phase() + beat).cos())
  paw_y = -ground - 2.4 - raised
  bend = if outward > 0.0 { raised } else { -raised - min(@shape.legs * 0.1, 4.5) }
  slack = max(0.0, @shape.legs - raised - (paw_y - top))
  (knee_x, knee_y) = ((x + paw_x) / 2.0 + bend + outward * slack * 0.55, top + (paw_y - top) * 0.6)
  lower = "{knee_x} {knee_y} L {paw_x} {paw_y} h 2.6"
  Leg { whole: "M {x} {top} L {lower}", sock: "M {lower}" }
}

// The ear hangs straight down, and whatever is too long for that trails back along the ground.
pub fn Skeleton.ear(self) -> Text {
  (head_x, head_y) = @head()
  (x, y) = (head_x - 4.0 - 4.0 * @pose.stoop, head_y - F64(ear_rise - head_rise))
  drop = min(@shape.ears, max(4.0, -y - @pose.front))
  trail = @shape.ears - drop
  half = min(2.2 + @shape.ears * 0.07, 5.0)
  tip_x = x - 1.5 - drop * 0.08 * @pose.stride * (1.5 + (@phase() * 2.0).sin())
  (left, right, bottom) = (tip_x - half, tip_x + half, y + drop)
  back_edge = if trail > 2.0 {
    "{left} {bottom - 8.0} q 0 3 -2 3 h {2.0 - trail} a 2.5 2.5 0 0 0 0 5 H {tip_x}"
  } else {
    "{left} {bottom - half} Q {left} {bottom} {tip_x} {bottom}"
  }

  "M {x + 2.0} {y - 2.5} C {x - 4.0} {y - 4.0} {left} {y + drop * 0.3} {back_edge}"
    + " Q {right} {bottom} {right} {bottom - half} Q {x + 3.0} {y + drop * 0.2} {x + 2.0} {y - 2.5} Z"
}
