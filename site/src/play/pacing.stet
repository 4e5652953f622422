// Runs a shift against real time, which slows down for the end of a dive.
import ../rules/dive { Dive }
import ../rules/osprey { Osprey }
import ../rules/shift { Shift }
import ../rules/vector { Vector }

// Feet that come forward below this height leave a high stoop enough speed for any fish.
pub const feet_height = 1.6

const longest_step = 0.01

fn tempo(bird: Osprey) -> F64 {
  match bird.motion {
    :stooping | :reaching => (bird.position.y * 0.14).clamp(0.24, 0.7)
    :plunging => 0.17
    :surfacing => 0.6
    :flying | :hovering => 1.0
  }
}

// With `is_assisted`, the bird swings its own feet, and strikes at the mark by itself, or where it
// stops if it can't get that deep.
pub fn run(edit shift: Shift, real_seconds: F64, steer: Vector, is_assisted: Bool) {
  // With help, no plunge ends with the talons open, unless it's cut short.
  claim before Dive.new(_, finish, _, _, _) { not is_assisted or finish != :never_closed }

  // Nor does one go on past the mark, or once the bird can get no deeper.
  claim not (is_assisted and is_overdue(shift))

  steps = (real_seconds / longest_step).ceil().to_int_clamped(1, 1000)
  for step in 0..steps {
    invariant step == 0 or not (is_assisted and is_overdue(shift))

    shift.advance(real_seconds / F64(steps) * tempo(shift.bird), steer, will_strike: is_assisted)
    if is_assisted { assist(edit shift) }
  }
}

spec fn is_overdue(shift: Shift) -> Bool {
  shift.bird.motion == :plunging
    and (shift.bird.position.y <= shift.mark.y or shift.bird.is_spent())
}

fn assist(edit shift: Shift) {
  if shift.bird.position.y <= feet_height / 3.0 { shift.swing_feet() }
  if shift.bird.position.y <= shift.mark.y or shift.bird.is_spent() { shift.strike() }
}
