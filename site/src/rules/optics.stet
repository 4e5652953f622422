// Where things under the water appear to be. This is the only code that bends light, and all that
// it's given is an eye, the surface and a true place.
import ./vector { Vector, xy }
import ./water { Surface }

pub const refractive_index = 1.333

// Each halving doubles the precision, and this many find a crossing to a thousandth of a
// millimeter.
const halvings = 26

// The point of the surface where light from `place` comes out on its way to `eye`.
pub fn crossing(eye: Vector, surface: Surface, place: Vector) -> Vector {
  // A wave can tip the ray a little way outside the span between the two.
  var low = min(eye.x, place.x) - 1.0, high = max(eye.x, place.x) + 1.0
  for _ in 0..halvings {
    middle = (low + high) / 2.0
    if snell_error(eye, surface, place, middle) < 0.0 { low = middle } else { high = middle }
  }

  surface.point((low + high) / 2.0)
}

// How far a ray through the surface at `x` is from obeying Snell's law. It's negative to the left
// of the true crossing, and positive to the right.
fn snell_error(eye: Vector, surface: Surface, place: Vector, x: F64) -> F64 {
  point = surface.point(x)
  in_air = (point - eye).direction()
  in_water = (place - point).direction()
  (in_air - in_water * refractive_index).dot(xy(1.0, surface.slope(x)))
}

// Where `place`, which is under the water, appears to be. The eye takes light to have come
// straight, so the image is on its line of sight through the crossing, and the part of that line
// that's under water looks shorter by the refractive index.
pub fn apparent(eye: Vector, surface: Surface, place: Vector) -> Vector {
  // With no surface in between, there's nothing to bend the view.
  claim if surface.covers(eye) { identical(result, place) }

  if surface.covers(eye) { return place }
  point = crossing(eye, surface, place)
  point + (point - eye).direction() * (point.distance_to(place) / refractive_index)
}
