// A place or a velocity, in meters. x runs along the lake, away from the nest, and y is the height
// above still water, so a fish has a negative y.
pub data Vector { x: F64 = 0.0, y: F64 = 0.0 }
pub Vector is vector

pub fn xy(x: F64, y: F64) -> Vector { Vector { x, y } }

pub fn Vector.length(self) -> F64 { (@x * @x + @y * @y).sqrt() }
pub fn Vector.distance_to(self, other: Vector) -> F64 { (other - self).length() }
pub fn Vector.dot(self, other: Vector) -> F64 { @x * other.x + @y * other.y }

// A vector of zero has no direction, and stays zero.
pub fn Vector.direction(self) -> Vector {
  if @length() == 0.0 { self } else { self / @length() }
}

pub fn Vector.limited_to(self, length: F64) -> Vector {
  if @length() <= length { self } else { @direction() * length }
}

// Turns counterclockwise, by an angle in radians.
pub fn Vector.rotated(self, angle: F64) -> Vector {
  (sine, cosine) = (angle.sin(), angle.cos())
  xy(@x * cosine - @y * sine, @x * sine + @y * cosine)
}

pub fn Vector.toward(self, goal: Vector, share: F64) -> Vector { self + (goal - self) * share }

expect xy(3.0, 4.0).limited_to(2.5) == xy(1.5, 2.0)
expect Vector {}.direction() == Vector {}
