// The only two things that frighten a fish.
import ./optics { refractive_index }
import ./vector { Vector }

pub type Cause = shadow | splash

// The band of shade that a bird casts down through the water. It starts at the depth `top`, and has
// faded away by `depth`. Its line meets still water's surface at `x`, and moves `lean` meters along
// the lake for each meter that it goes down.
pub data Shadow { x: F64 = 0.0, lean: F64 = 0.0, top: F64 = 0.0, depth: F64 = 0.0 }

pub const shadow_half_width = 0.55

// From this high up, a shadow is too faint to enter the water at all.
const shadowless_altitude = 5.2

// A bird in the air shades the crests of the waves too, and none of them is this high.
const crest_height = 0.1

// `sun_slant` is how far sunlight moves along the lake for each meter that it falls through the
// air. Water bends sunlight too, so the band is steeper than that.
pub fn Shadow.cast_by(bird: Vector, sun_slant: F64) -> Shadow {
  // It reaches nothing in the water that's above the bird.
  claim every place: Vector {
    if bird.y < place.y <= 0.0 { not result.reaches(place) }
  }

  is_submerged = bird.y < 0.0
  altitude = max(bird.y, 0.0)
  angle_in_water = (sun_slant.atan().sin() / refractive_index).asin()
  lean = angle_in_water.tan()
  Shadow {
    x: bird.x + bird.y * (if is_submerged { lean } else { sun_slant }),
    lean,
    top: if is_submerged { -bird.y } else { -crest_height },
    depth: ((shadowless_altitude - altitude) * 0.65).clamp(0.0, 2.8),
  }
}

pub fn Shadow.middle_at(self, depth: F64) -> F64 { @x + @lean * depth }

pub fn Shadow.reaches(self, place: Vector) -> Bool {
  @top <= -place.y <= @depth and (place.x - @middle_at(-place.y)).abs() <= shadow_half_width
}

// A ring of disturbance that spreads from `center`, and dies away at `range`.
pub data Splash { center: Vector, range: F64, radius: F64 = 0.0 }

// This is slower than a good plunge, so a fast bird gets to a fish before its own splash does.
pub const splash_speed = 3.2

pub fn Splash.reaches(self, place: Vector) -> Bool { @center.distance_to(place) <= @radius }

// A ring keeps its center and its range as it grows.
pub spec fn spread(splash: Splash, seconds: F64) -> Splash {
  Splash { ..splash, radius: splash.radius + splash_speed * seconds }
}

pub spec fn is_reached(place: Vector, shadow: Shadow, splashes: [Splash]) -> Bool {
  shadow.reaches(place) or splashes.any(splash => splash.reaches(place))
}
