import ../rules/nest { Nest }
import ../rules/pilot { fly_to }
import ./pacing

// Whether a place is on the screen, and above the line that a phone's gauges come down to.
fn is_behind_gauges(place: Vector, camera: Camera) -> Bool {
  line = camera.size.y / 2.0 - (4.85 - 1.9) * min(camera.size.x / 9.0, camera.size.y / 11.0)
  camera.left() <= place.x <= camera.right() and place.y > camera.to_world(xy(0.0, line)).y + 1e-9
}

// Dives from `from` with help, and shows `look` each frame until the bird has flown on for a while.
fn watch_dive(from: Vector, aside: F64, depth: F64, look: fn(Shift, Framing)) {
  var shift = Shift(:dawn, Nest {}, [])
  fly_to(edit shift, from)
  var frame = Framing { x: shift.bird.position.x }
  shift.aim(xy(from.x + aside, -depth))
  shift.fold()
  for _ in 0..200 {
    pacing.run(edit shift, 0.04, xy(-1.0, 1.0), true)
    frame.follow(shift, 0.04, true)
    look(shift, frame)
  }
}

test "on a phone on its side, the close-up of a dive doesn't push the nest behind the gauges" {
  watch_dive(xy(4.0, 4.5), 0.0, 1.0, (_, frame) => {
    expect not is_behind_gauges(xy(-0.8, 3.4), frame.camera(xy(750.0, 340.0)))
  })
}
