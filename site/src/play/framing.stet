// How the camera follows the bird.
import ../draw/camera { Camera }
import ../rules/shift { Shift }
import ../rules/vector { Vector, xy }

pub data Framing { x: F64 = 0.0, zoom: F64 = 1.0, pivot_x: F64 = 0.0 }

const dive_zoom = 1.55

pub fn Framing.camera(self, size: Vector) -> Camera {
  Camera.over_lake(size, @x).zoomed(xy(@pivot_x, -2.2), @zoom)
}

// The camera pans only in level flight, so that it never slides a fish from under the pointer.
pub fn Framing.follow(edit self, shift: Shift, seconds: F64, may_zoom: Bool) {
  bird = shift.bird
  if bird.motion == :flying {
    @x += (bird.position.x + bird.velocity.x * 0.5 - @x) * min(3.0 * seconds, 1.0)
  }

  if bird.is_diving() { @pivot_x = shift.mark.x }
  is_close = may_zoom and (bird.is_diving() or bird.motion == :surfacing)
  @zoom += ((if is_close { dive_zoom } else { 1.0 }) - @zoom) * min(1.8 * seconds, 1.0)
}
