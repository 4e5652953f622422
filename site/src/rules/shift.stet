// One turn at fishing, from leaving the nest to the changeover.
import ./fish { Fish }
import ./frights { Shadow }
import ./hours { Hour }
import ./lake { Lake }
import ./nest { Nest, nest_position }
import ./osprey { Osprey }
import ./vector { Vector, xy }
import ./water { Surface }

pub type Shift {
  pub readonly hour: Hour,
  pub readonly nest: Nest,
  pub readonly lake: Lake,
  pub readonly bird: Osprey,
  pub readonly is_over: Bool = false,
}
  // However a shift ends, it leaves no fish unrecorded in the talons.
  claim if @is_over { @lake.ledger.held is none }

const landing_range = 1.2

pub fn Shift.new(hour: Hour, nest: Nest, fish: [Fish]) -> Shift {
  bird = Osprey { position: nest_position + xy(3.6, 1.1), velocity: xy(4.0, 1.0) }
  Shift { hour, nest, lake: Lake(fish), bird }
}

pub fn Shift.seconds(self) -> F64 { @nest.waited }
pub fn Shift.surface(self) -> Surface { Surface { wind: @hour.wind, seconds: @seconds() } }
pub fn Shift.shadow(self) -> Shadow { Shadow.cast_by(@bird.position, @hour.sun_slant) }

pub fn Shift.advance(edit self, seconds: F64, steer: Vector) {
  if @is_over { return }
  @lake.advance(seconds, @shadow())
  @nest.advance(seconds)
  @bird.advance(seconds, steer, 0.0)
  @is_over = @nest.eggs == 0 or @is_home()
}

fn Shift.is_home(self) -> Bool {
  @bird.motion == :flying and @bird.position.distance_to(nest_position) <= landing_range
}
