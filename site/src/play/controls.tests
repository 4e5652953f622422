import ../rules/nest { Nest }
import ../rules/species { Species }
import ../testing/pilot { fly_to, wait_until }

// A meter is 100 pixels, and the top left corner is at (0, 7).
const lens = Camera { size: xy(1000.0, 1000.0), center: xy(5.0, 2.0), scale: 100.0 }
const on_water = Pointer { pixel: xy(500.0, 850.0) }
const in_sky = Pointer { pixel: xy(900.0, 100.0) }

fn new_shift() -> Shift { Shift(:dawn, Nest {}, []) }

test "one pointer hovers, folds, swings the feet and strikes" {
  var shift = new_shift(), controls = Controls()
  controls.press_pointer(edit shift, on_water, lens)
  expect shift.bird.motion == :hovering and shift.mark == xy(5.0, -1.5)
  controls.release_pointer(edit shift, on_water, lens)
  expect shift.bird.motion == :stooping
  controls.press_pointer(edit shift, on_water, lens)
  controls.release_pointer(edit shift, on_water, lens)
  expect shift.bird.motion == :reaching
  wait_until(edit shift, now => now.bird.motion == :plunging)
  controls.press_pointer(edit shift, on_water, lens)
  expect shift.bird.motion == :surfacing

  // The press that struck doesn't go on to start another dive.
  wait_until(edit shift, now => now.can_aim())
  _ = controls.apply(edit shift, 0.1, lens)
  controls.release_pointer(edit shift, on_water, lens)
  expect shift.bird.motion == :flying
}

test "the arrows move the mark while Space is held" {
  var shift = new_shift(), controls = Controls()
  controls.press_key(edit shift, :dive)
  controls.press_key(edit shift, :down)
  _ = controls.apply(edit shift, 1.0, lens)
  expect shift.mark.distance_to(xy(2.8, -2.1)) < 1e-9
  controls.release_key(edit shift, :dive)
  expect shift.bird.motion == :stooping
}

test "a hold in the sky steers toward it, until it's let go" {
  var shift = new_shift(), controls = Controls()
  controls.press_pointer(edit shift, in_sky, lens)
  expect controls.apply(edit shift, 0.1, lens) == xy(1.0, 1.0)
  controls.release_pointer(edit shift, in_sky, lens)
  expect controls.apply(edit shift, 0.1, lens) == Vector {}
}

test "an aim that's let go in the sky, or is interrupted, starts no dive" {
  var shift = new_shift(), controls = Controls()
  controls.press_pointer(edit shift, on_water, lens)
  controls.release_pointer(edit shift, in_sky, lens)
  expect shift.bird.motion == :flying
  controls.press_key(edit shift, :dive)
  controls.cancel(edit shift)
  controls.release_key(edit shift, :dive)
  expect shift.bird.motion == :flying
}

test "a finger aims above itself, and a stray second finger changes nothing" {
  var shift = new_shift(), controls = Controls()
  controls.press_pointer(edit shift, Pointer { ..on_water, is_finger: true }, lens)
  stray = Pointer { id: 2, pixel: xy(300.0, 900.0), is_finger: true }
  controls.press_pointer(edit shift, stray, lens)
  controls.move_pointer(stray)
  _ = controls.apply(edit shift, 0.1, lens)
  controls.release_pointer(edit shift, stray, lens)
  expect shift.bird.motion == :hovering and shift.mark.distance_to(xy(5.0, -1.06)) < 1e-9
}

// Holds a finger 8 pixels from the bottom of the screen, under the bird.
fn deepest_mark_by_finger(size: Vector) -> F64 {
  var shift = new_shift(), controls = Controls()
  fly_to(edit shift, xy(20.0, 4.0))
  finger = Pointer { pixel: xy(size.x / 2.0, size.y - 8.0), is_finger: true }
  controls.press_pointer(edit shift, finger, Camera.over_lake(size, 20.0))
  shift.mark.y
}

test "on a phone on its side, a finger can put the mark on a pike that's 2.3 m deep" {
  expect deepest_mark_by_finger(xy(740.0, 300.0)) <= -2.3
}

type Pixels = Int where 240 <= it <= 2400

test "on any screen, a finger can put the mark as deep as any fish lives" (
  width: Pixels,
  height: Pixels,
  species: Species,
) {
  expect deepest_mark_by_finger(xy(F64(width), F64(height))) <= -species.deepest
}
