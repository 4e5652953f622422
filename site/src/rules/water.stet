// The shape of the lake: its waves and its bed.
import ./vector { Vector, xy }

pub const lake_length = 42.0

// The surface at one moment. `wind` runs from 0 for a flat calm to 1 for the roughest water.
pub data Surface { wind: F64 = 0.0, seconds: F64 = 0.0 }

data Wave { height: F64, radians_a_meter: F64, radians_a_second: F64 }

// These are gentle enough that no crest acts as a lens, and shows one fish in two places.
const waves = [
  Wave { height: 0.07, radians_a_meter: 1.1, radians_a_second: -1.9 },
  Wave { height: 0.02, radians_a_meter: 2.3, radians_a_second: 2.6 },
]

fn Wave.phase(self, x: F64, seconds: F64) -> F64 {
  @radians_a_meter * x + @radians_a_second * seconds
}

pub fn Surface.height(self, x: F64) -> F64 {
  @wind * waves.sum(wave => wave.height * wave.phase(x, @seconds).sin())
}

pub fn Surface.slope(self, x: F64) -> F64 {
  @wind * waves.sum(wave => wave.height * wave.radians_a_meter * wave.phase(x, @seconds).cos())
}

pub fn Surface.point(self, x: F64) -> Vector { xy(x, @height(x)) }
pub fn Surface.covers(self, place: Vector) -> Bool { place.y <= @height(place.x) }

// The bed shelves steeply from each shore, and then rolls along below the deepest fish.
pub fn bed_height(x: F64) -> F64 {
  from_shore = min(x, lake_length - x)
  depth = 3.1 + 0.16 * (x * 0.6).sin() + 0.07 * (x * 1.7).sin()
  -depth * (from_shore / 2.5).tanh()
}
