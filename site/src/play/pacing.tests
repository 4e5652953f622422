import ../rules/day { Day }
import ../rules/dive { Verdict }
import ../rules/hours { Hour }
import ../rules/nest { Nest }
import ../rules/vector { xy }
import ../testing/generated { FishId, from_cm }
import ../testing/pilot { dive_at, dive_with_help, fly_to, steer_to }
import ../testing/shifts { above_fish, short_of_pike }

fn high_over_lake() -> Shift {
  var shift = Shift(:dawn, Nest {}, [])
  fly_to(edit shift, xy(10.0, 5.4))
  shift
}

test "even in the fastest dive, a person has time for the feet and for the strike" {
  var shift = high_over_lake(), feet_window = 0.0, strike_window = 0.0
  shift.aim(xy(10.0, -0.8))
  shift.fold()
  while shift.bird.is_diving() {
    run(edit shift, 0.01, Vector {}, false)
    height = shift.bird.position.y
    if height < 0.2 { shift.swing_feet() }
    if 0.0 < height < feet_height { feet_window += 0.01 }
    if height.is_near(-0.8, 0.24) { strike_window += 0.01 }
  }

  expect feet_window > 0.6 and strike_window > 0.25
}

test "feet that come forward on the cue can still reach the deepest pike" {
  var shift = high_over_lake()
  dive_at(edit shift, xy(10.0, -2.3), feet_height: feet_height)
  expect shift.dives[0].end.y <= -2.3
}

test "an assisted dive strikes at the mark, at any frame rate" {
  var shift = high_over_lake()
  frame = each(0.004, 0.016, 0.1)
  shift.aim(xy(12.0, -2.0))
  shift.fold()
  while shift.dives.is_empty() { run(edit shift, frame, Vector {}, true) }
  expect shift.dives[0].end.distance_to(xy(12.0, -2.0)) < 0.02
}

// The feet come forward when the switch would swing them, and the strike is made only at the mark.
fn dive_without_help(take shift: Shift, mark: Vector) -> Shift {
  shift.aim(mark)
  shift.fold()
  while shift.dives.is_empty() {
    run(edit shift, 0.01, Vector {}, false)
    if shift.bird.position.y <= 1.6 / 3.0 { shift.swing_feet() }
    if shift.bird.position.y <= shift.mark.y { shift.strike() }
  }

  shift
}

// A dive at one fish, in centimeters. Only one from low down can stop short of its mark.
type Altitude = Int where 180 <= it <= 540
type Offset = Int where -450 <= it <= 450
type Slip = Int where -80 <= it <= 80
data Approach { id: FishId, altitude: Altitude, aside: Offset, ahead: Slip, above: Slip }

test "with help, a dive ends where it would without, and always in a strike" (
  seed: u32,
  hour: Hour,
  approach: Approach,
) {
  set_time_limit(120s)
  var shift = Shift(hour, Nest {}, Day(seed).shift.lake.fish)
  altitude = each(180, approach.altitude)
  home = shift.lake.fish[approach.id].home
  fly_to(edit shift, xy(home.x + from_cm(approach.aside), from_cm(altitude)))
  slip = xy(from_cm(approach.ahead), from_cm(approach.above))
  mark = shift.lake.fish[approach.id].position + slip
  (helped, by_hand) = (dive_with_help(shift, mark), dive_without_help(shift, mark))
  (dive, plain) = (helped.dives[0], by_hand.dives[0])
  expect dive.end == plain.end

  fish = by_hand.lake.fish
  wanted: Verdict = if plain.verdict == :caught or fish.any(one => one.is_in_grasp(plain.end)) {
    :caught
  } else if plain.verdict == :fell_short {
    :fell_short
  } else {
    Dive(plain.launch, :closed_on_water, plain.end, fish, by_hand.reached).verdict
  }

  expect dive.verdict == wanted
  expect (helped.lake.ledger.held is not none) == (wanted == :caught)
}

test "with help, a dive that stops above a pike still fell short" {
  shift = short_of_pike()
  expect shift.dives[0].verdict == :fell_short and shift.lake.ledger.held is none
  expect shift.dives[0].end.y.is_near(-1.9, 0.1)
}

test "with help, the talons pass through a perch on their way to a mark that's below it" {
  start = above_fish(:perch, 1.0, 5.0)
  shift = dive_with_help(start, start.lake.fish[0].position + xy(0.3, -0.7))
  expect shift.reached == [0] and shift.lake.ledger.held is none
  expect shift.dives[0].end.y.is_near(-1.7, 0.02)
}

test "talons that stop 3 cm above the mark catch a perch with help, and make no strike without" {
  var shift = Day(7).shift
  while shift.seconds() < 3.3 {
    run(
      edit shift,
      0.1,
      if shift.seconds() < 0.3 { Vector {} } else { steer_to(shift, xy(6.0, 2.0)) },
      false,
    )
  }

  mark = xy(10.2, -1.017)
  (helped, by_hand) =
    (dive_with_help(shift, mark).dives[0], dive_without_help(shift, mark).dives[0])
  expect helped.end.y.is_near(-0.97, 0.02)
  expect (helped.verdict, by_hand.verdict) == (:caught, :no_strike)
}
