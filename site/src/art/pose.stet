// Drawings are in centimetres. The ground is at y = 0, so what's above it has a negative y.
import ../rules/body { Body, head_lead, head_radius, head_rise }
import ../rules/dog { Dog }

// A body that may be partway between two months' sizes.
pub data Shape { legs: F64, back: F64, ears: F64, muzzle: F64 }
pub Shape is vector

pub fn shape_of(body: Body) -> Shape {
  Shape {
    legs: F64(body.legs),
    back: F64(body.back),
    ears: F64(body.ears),
    muzzle: F64(body.muzzle),
  }
}

pub fn Shape.height(self) -> F64 { @legs + F64(head_rise + head_radius) }

// How high the head's middle is, and so the nose when it's held level.
pub fn Shape.head_height(self) -> F64 { @legs + F64(head_rise) }

// How far the tip of the nose is from the head's middle, whichever way it points.
pub fn Shape.snout(self) -> F64 { F64(head_radius) + @muzzle }

// How far the nose is ahead of the chest.
pub fn Shape.nose(self) -> F64 { F64(head_lead + head_radius) + @muzzle }
pub fn Shape.length(self) -> F64 { @back + @nose() }

// How far the nearer front and hind paws are behind the chest, when the dog is standing still.
pub const front_paw = 7.5
pub fn Shape.hind_paw(self) -> F64 { @back - 5.0 }

// How a dog is standing. It always faces right.
pub data Pose {
  // Where the front of the chest is.
  x: F64 = 0.0,
  // How far the front and hind paws are above the ground.
  front: F64 = 0.0,
  hind: F64 = 0.0,
  // How many degrees the nose points below level.
  nod: F64 = 0.0,
  // The rest go from 0 to 1.
  stride: F64 = 0.0,
  stoop: F64 = 0.0,
  splay: F64 = 0.0,
  gloom: F64 = 0.0,
}

pub Pose is vector

// How a dog stands about in the kennel. It droops if it's uncomfortable.
pub fn idle_pose(dog: Dog) -> Pose {
  Pose { gloom: if dog.is_comfortable() { 0.0 } else { 1.0 } }
}

// A stooping dog holds its head this far forward, to keep its nose clear of its legs.
pub const stoop_lead = 9.0

// Goes from 0 to 1 as `share` does, but starts and ends gently.
pub fn eased(share: F64) -> F64 {
  t = share.clamp(0.0, 1.0)
  t * t * (3.0 - 2.0 * t)
}
