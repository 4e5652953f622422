// The eggs or the chicks, and the mate who is sitting on them.
import ./vector { Vector }

pub const nest_position = Vector { x: -0.8, y: 3.4 }
pub const clutch_size = 3

// An egg or a chick is lost for each stretch of this length that the nest is left uncovered.
pub const chill_seconds = 10.0

// How many eggs or chicks are left.
pub type Young = Int where 0 <= it <= clutch_size

// `patience` is how many seconds the mate can sit, and `chill` is how long the next of the young
// has been cooling.
pub data Nest {
  young: Young = clutch_size,
  patience: F64 = 60.0,
  waited: F64 = 0.0,
  chill: F64 = 0.0,
}

// The bird that brought the fish sits next, and the more of it that it ate, the longer it stays.
pub fn patience_after(grams: Int) -> F64 { 30.0 + F64(grams) / 100.0 }

pub fn Nest.is_covered(self) -> Bool { @waited < @patience }
pub fn Nest.seconds_left(self) -> F64 { max(@patience - @waited, 0.0) }

pub fn Nest.is_restless(self) -> Bool { @seconds_left() < 10.0 }

pub fn Nest.advance(edit self, seconds: F64) {
  // No egg or chick is lost while the mate is on the nest.
  claim if @is_covered() { @young == old @young }

  @waited += seconds
  if @is_covered() or @young == 0 { return }
  @chill += seconds
  if @chill >= chill_seconds {
    @chill -= chill_seconds
    @young -= 1
  }
}
