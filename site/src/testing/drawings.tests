// Where the parts of a dog are drawn, read back from its outlines.
import ../art/acts { attempt }
import ../art/pose { Pose, shape_of }
import ../art/skeleton { Skeleton }
import ../rules/body { Body }
import ../rules/hurdles { Hurdle }

// A size for a generated hurdle, in centimetres.
pub type Gap = Int where 15 <= it <= 150

pub fn pose_at_crux(hurdle: Hurdle, body: Body) -> Pose {
  act = attempt(hurdle, body)
  act.pose_at(act.crux)
}

// A point of the drawing: how far it is past the hurdle's edge, and how far above the ground.
pub data Spot { along: F64, up: F64 }

// Reads a point from an outline, where it follows this command.
fn spot_after(command: Str, outline: Str, pose: Pose) -> Spot {
  words = outline.words().list()
  at = words.find_where(word => word == command) else panic("the outline has that command")
  numbers = words[at + 1..at + 3].filter_map(word => word.to_float())
  Spot { along: pose.x + numbers[0], up: -numbers[1] }
}

// The soles of the nearer hind paw and front paw, at the heel of one and the toe of the other.
pub fn paws(body: Body, pose: Pose) -> (Spot, Spot) {
  legs = Skeleton { shape: shape_of(body), pose }.legs(true)
  (hind, front) = (spot_after("L", legs[0].sock, pose), spot_after("L", legs[1].sock, pose))
  (Spot { ..hind, up: hind.up - 2.4 }, Spot { along: front.along + 2.6, up: front.up - 2.4 })
}

// The last curve but one rounds the ear's bottom corner.
pub fn ear_tip(body: Body, pose: Pose) -> Spot {
  outline = Skeleton { shape: shape_of(body), pose }.ear()
  curves = outline.split('Q').list()
  spot_after("Q", "Q {curves[curves.size - 2]}", pose)
}
