import ../rules/nest { Nest }
import ../rules/pilot { dive_at, fly_to }
import ../rules/vector { xy }

fn high_over_lake() -> Shift {
  var shift = Shift(:dawn, Nest {}, [])
  fly_to(edit shift, xy(10.0, 5.4))
  shift
}

test "even in the fastest dive, a person has time for the feet and for the strike" {
  var shift = high_over_lake(), feet_window = 0.0, strike_window = 0.0
  shift.aim(xy(10.0, -0.8))
  shift.fold()
  while shift.bird.is_diving() {
    run(edit shift, 0.01, Vector {}, false)
    height = shift.bird.position.y
    if height < 0.2 { shift.swing_feet() }
    if 0.0 < height < feet_height { feet_window += 0.01 }
    if height.is_near(-0.8, 0.24) { strike_window += 0.01 }
  }

  expect feet_window > 0.6 and strike_window > 0.25
}

test "feet that come forward on the cue can still reach the deepest pike" {
  var shift = high_over_lake()
  dive_at(edit shift, xy(10.0, -2.3), feet_height: feet_height)
  expect shift.dives[0].end.y <= -2.3
}

test "an assisted dive strikes at the mark, at any frame rate" {
  var shift = high_over_lake()
  frame = each(0.004, 0.016, 0.1)
  shift.aim(xy(12.0, -2.0))
  shift.fold()
  while shift.dives.is_empty() { run(edit shift, frame, Vector {}, true) }
  expect shift.dives[0].end.distance_to(xy(12.0, -2.0)) < 0.02
}
