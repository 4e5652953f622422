// A pilot for the tests, who uses only the moves that a player has.
import ./fish { Fish }
import ./shift { Shift }
import ./species { Species }
import ./vector { Vector, xy }

const step = 0.01

pub fn fish_at(species: Species, x: F64, depth: F64) -> Fish {
  Fish { species, grams: species.heaviest, home: xy(x, -depth), position: xy(x, -depth) }
}

pub fn wait_until(edit shift: Shift, is_done: fn(Shift) -> Bool) {
  while not is_done(shift) and not shift.is_over { shift.advance(step, Vector {}) }
}

fn steer_to(shift: Shift, goal: Vector) -> Vector {
  gap = goal - shift.bird.position
  xy(gap.x.clamp(-1.0, 1.0), gap.y.clamp(-1.0, 1.0))
}

pub fn fly_to(edit shift: Shift, goal: Vector) {
  while shift.bird.position.distance_to(goal) + shift.bird.velocity.length() > 0.4 {
    if shift.is_over { return }
    shift.advance(step, steer_to(shift, goal - shift.bird.velocity * 0.2))
  }
}

// Dives at `mark`, swings the feet forward at `feet_height`, and strikes on reaching the mark.
pub fn dive_at(edit shift: Shift, mark: Vector, feet_height: F64 = 1.0) {
  shift.aim(mark)
  shift.fold()
  wait_until(edit shift, now => now.bird.position.y <= feet_height or now.bird.motion != :stooping)
  shift.swing_feet()
  wait_until(edit shift, now => now.bird.position.y <= mark.y or now.bird.motion == :surfacing)
  shift.strike()
  wait_until(edit shift, now => now.bird.motion == :flying)
}
