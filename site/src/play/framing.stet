// How the camera follows the bird.
import ../draw/camera { Camera }
import ../rules/nest { nest_position }
import ../rules/shift { Shift }
import ../rules/vector { Vector, xy }

pub data Framing { x: F64 = 0.0, zoom: F64 = 1.0, pivot_x: F64 = 0.0, bird_y: F64 = 0.0 }

const dive_zoom = 1.55
const pivot_y = -2.2

// No part of the bird is farther than this above its talons.
const bird_height = 2.0

// The nest and the bird on it are below this corner, and to the left of it. It's rounded up from
// what draw/shore.stet paints: the sticks end about 1.05 m right of the nest's middle, and the
// sitting bird's head gets 1.41 m above that when it fidgets over the chicks of day 4.
// styles/flight.css keeps a phone's gauges above this height.
const nest_corner = nest_position + xy(1.1, 1.45)

// For each meter that the corner is out of view, the nest counts as this many meters lower. The
// figure is a matter of taste. A whole close-up needs it 2.5 m lower, so that takes about 0.8 m.
const nest_fade = 3.0

pub fn Framing.camera(self, size: Vector) -> Camera {
  wide = Camera.over_lake(size, @x)
  zoom = if is_phone(size) { min(@zoom, @room_to_zoom(wide)) } else { @zoom }
  wide.zoomed(xy(@pivot_x, pivot_y), zoom)
}

// These are the sizes that the style sheets lay out as a phone.
fn is_phone(size: Vector) -> Bool { size.x <= 700.0 or size.y <= 480.0 }

// A phone's gauges fill the sky above the nest's corner, and a close-up mustn't push the nest or
// the bird up behind them. The nest counts for less as it leaves the view, so that the zoom never
// jumps.
fn Framing.room_to_zoom(self, wide: Camera) -> F64 {
  nest = nest_corner.y - nest_fade * max(wide.left() - nest_corner.x, 0.0)
  highest = min(max(nest, @bird_y + bird_height), nest_corner.y)
  (nest_corner.y - pivot_y) / (highest - pivot_y)
}

// The camera pans only in level flight, so that it never slides a fish from under the pointer.
pub fn Framing.follow(edit self, shift: Shift, seconds: F64, may_zoom: Bool) {
  bird = shift.bird
  @bird_y = bird.position.y
  if bird.motion == :flying {
    @x += (bird.position.x + bird.velocity.x * 0.5 - @x) * min(3.0 * seconds, 1.0)
  }

  if bird.is_diving() { @pivot_x = shift.mark.x }
  is_close = may_zoom and (bird.is_diving() or bird.motion == :surfacing)
  @zoom += ((if is_close { dive_zoom } else { 1.0 }) - @zoom) * min(1.8 * seconds, 1.0)
}
