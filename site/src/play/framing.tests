import ../draw/osprey_art { extremities }
import ../rules/nest { Nest }
import ../testing/generated { Attempt, from_dm }
import ../testing/pilot { fly_to }
import ./pacing

// Whether a place is on the screen, and above the line that a phone's gauges come down to.
fn is_behind_gauges(place: Vector, camera: Camera) -> Bool {
  line = camera.size.y / 2.0 - (4.85 - 1.9) * min(camera.size.x / 9.0, camera.size.y / 11.0)
  camera.left() <= place.x <= camera.right() and place.y > camera.to_world(xy(0.0, line)).y + 1e-9
}

// Dives from `from` with help, and shows `look` each frame until the bird has flown on for a while.
fn watch_dive(from: Vector, aside: F64, depth: F64, look: fn(Shift, Framing)) {
  var shift = Shift(:dawn, Nest {}, [])
  fly_to(edit shift, from)
  var frame = Framing { x: shift.bird.position.x }
  shift.aim(xy(from.x + aside, -depth))
  shift.fold()
  for _ in 0..200 {
    pacing.run(edit shift, 0.04, xy(-1.0, 1.0), true)
    frame.follow(shift, 0.04, true)
    look(shift, frame)
  }
}

test "on a phone on its side, the close-up of a dive doesn't push the nest behind the gauges" {
  watch_dive(xy(4.0, 4.5), 0.0, 1.0, (_, frame) => {
    expect not is_behind_gauges(xy(-0.8, 3.4), frame.camera(xy(750.0, 340.0)))
  })
}

// The sides of a phone, in pixels.
type ShortSide = Int where 270 <= it <= 440
type LongSide = Int where 450 <= it <= 960

// The ends of the nest, and the highest that the sitting bird's head gets.
const nest_corners = [xy(-1.85, 3.5), xy(0.25, 3.5), xy(-0.15, 4.81), xy(-0.45, 4.81)]

test "on any phone, no dive puts the nest, or any of the bird that's lower, behind the gauges" (
  attempt: Attempt,
  short: ShortSide,
  long: LongSide,
) {
  size = each(xy(F64(short), F64(long)), xy(F64(long), F64(short)))
  from = xy(from_dm(attempt.along), from_dm(attempt.altitude))
  watch_dive(from, from_dm(attempt.aside), from_dm(attempt.depth), (shift, frame) => {
    places = nest_corners + extremities(shift.bird).filter(corner => corner.y <= 4.81)
    expect not places.any(place => is_behind_gauges(place, frame.camera(size)))
  })
}

test "a plunge has its whole close-up on a desktop, and on a phone that's away from the nest" {
  (size, x) = each((xy(1200.0, 660.0), 4.0), (xy(390.0, 664.0), 6.5), (xy(750.0, 340.0), 14.0))
  var closest = 0.0
  watch_dive(xy(x, 4.5), 1.0, 1.5, (shift, frame) => {
    zoom = frame.camera(size).scale / Camera.over_lake(size, x).scale
    if shift.bird.motion == :plunging {
      expect zoom.is_near(frame.zoom, 1e-9)
      closest = max(closest, zoom)
    }
  })

  expect closest > 1.5
}
