// How the osprey holds itself. The rules need this to place its eye, and the picture to draw it.
import ./vector { Vector, xy }

// `facing` runs from -1 for left to 1 for right, and `pitch` is in radians, with the beak up. The
// rest run from 0 to 1. `lunge` moves the point of the talons from under the belly to the beak.
pub data Posture {
  facing: F64 = 1.0,
  pitch: F64 = 0.0,
  fold: F64 = 0.0,
  feet: F64 = 0.0,
  lunge: F64 = 0.0,
  effort: F64 = 0.0,
}

pub Posture is vector

// Places on the bird are measured from the middle of its body, with x toward its beak.
pub const eye_on_body = Vector { x: 0.53, y: 0.15 }

pub fn Posture.talons_on_body(self) -> Vector { xy(-0.05, -0.48).toward(xy(0.62, -0.46), @lunge) }

// How far a place on the body is from the talons.
pub fn Posture.offset(self, on_body: Vector) -> Vector {
  pitched = (on_body - @talons_on_body()).rotated(@pitch)
  xy(pitched.x * @facing, pitched.y)
}

pub fn Posture.eased_toward(self, goal: Posture, share: F64) -> Posture {
  self + (goal - self) * min(share, 1.0)
}
