// A pilot for the tests, who uses only the moves that a player has.
import ../play/pacing
import ../rules/grip { Struggle }
import ../rules/ledger { Fate }
import ../rules/nest { nest_position }
import ../rules/shift { Shift }
import ../rules/vector { Vector, xy }

const step = 0.01

pub fn wait_until(edit shift: Shift, is_done: fn(Shift) -> Bool) {
  while not is_done(shift) and not shift.is_over { shift.advance(step, Vector {}) }
}

// Lets the shift run, with nothing pressed, until it is `seconds` old.
pub fn run_clock_to(edit shift: Shift, seconds: F64) {
  wait_until(edit shift, now => now.seconds() > seconds - step / 2.0)
}

pub fn steer_to(shift: Shift, goal: Vector) -> Vector {
  gap = goal - shift.bird.position
  xy(gap.x.clamp(-1.0, 1.0), gap.y.clamp(-1.0, 1.0))
}

pub fn fly_to(edit shift: Shift, goal: Vector) {
  while shift.bird.position.distance_to(goal) + shift.bird.velocity.length() > 0.4 {
    if shift.is_over { return }
    shift.advance(step, steer_to(shift, goal - shift.bird.velocity * 0.2))
  }
}

// Dives at `mark`, swings the feet forward at `feet_height`, and strikes on reaching the mark.
pub fn dive_at(edit shift: Shift, mark: Vector, feet_height: F64 = 1.0) {
  shift.aim(mark)
  shift.fold()
  wait_until(edit shift, now => now.bird.position.y <= feet_height or now.bird.motion != :stooping)
  shift.swing_feet()
  wait_until(edit shift, now => now.bird.position.y <= mark.y or now.bird.motion == :surfacing)
  shift.strike()
  wait_until(edit shift, now => now.bird.motion == :flying)
}

// Dives with "Time feet and strike for me" on, and returns the shift as it is at the strike.
pub fn dive_with_help(take shift: Shift, mark: Vector) -> Shift {
  shift.aim(mark)
  shift.fold()
  while shift.dives.is_empty() { pacing.run(edit shift, 0.01, Vector {}, true) }
  shift
}

// Catches a fish at a slant that keeps the shadow off it.
pub fn catch_fish(edit shift: Shift, id: Int) {
  side = if shift.hour.sun_slant > 0.0 { 2.0 } else { -3.5 }
  for _ in 0..2 {
    fly_to(edit shift, xy(shift.lake.fish[id].position.x + side, 5.2))
  }

  fish = shift.lake.fish[id]
  dive_at(edit shift, fish.position + xy(fish.facing * fish.species.pace, 0.0))
}

// Strikes just under the surface, well above the fish.
pub fn miss_fish(edit shift: Shift, id: Int) {
  for _ in 0..2 {
    fly_to(edit shift, xy(shift.lake.fish[id].position.x - 2.0, 5.2))
  }

  dive_at(edit shift, xy(shift.lake.fish[id].position.x, -0.4))
}

// A careful pilot glides whenever the fish thrashes.
pub fn fly_home(edit shift: Shift, is_careful: Bool = true) {
  while not shift.is_over {
    is_gliding = is_careful and shift.struggle() == Struggle.thrashing
    shift.advance(step, if is_gliding { Vector {} } else { steer_to(shift, nest_position) })
  }
}

// Dives until it has that fish.
pub fn take_fish(edit shift: Shift, id: Int) {
  for _ in 0..3 {
    if shift.lake.ledger.held is none { catch_fish(edit shift, id) }
  }

  expect shift.lake.ledger.held?.id == id
}

// Dives at a fish that lies stunned.
pub fn catch_again(edit shift: Shift, id: Int) {
  place = shift.lake.fish[id].position
  fly_to(edit shift, xy(place.x - 1.0, 4.0))
  dive_at(edit shift, place)
}

pub fn bring_home(edit shift: Shift, id: Int) {
  take_fish(edit shift, id)
  fly_home(edit shift)
  expect shift.lake.ledger.entries.last()?.fate == Fate.delivered
}

// Stays aloft with a fish in the talons, until `seconds` into the shift.
pub fn fly_with_fish(edit shift: Shift, seconds: F64) {
  while shift.seconds() < seconds and not shift.is_over {
    shift.advance(step, if shift.struggle() == Struggle.limp { xy(0.0, 1.0) } else { Vector {} })
  }
}

// The fish of that weight that's nearest to the nest.
pub fn id_of(shift: Shift, grams: Int) -> Int {
  shift.lake.fish.find_where(fish => fish.grams == grams) else panic("no fish weighs that")
}
