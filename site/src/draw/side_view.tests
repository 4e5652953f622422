import ../rules/day { Day }
import ../rules/dive { Verdict }
import ../rules/nest { Nest }
import ../testing/generated { Aside, Attempt, from_dm }
import ../testing/pilot { catch_again, dive_at, fly_home, fly_to, wait_until }
import ../testing/shifts { after_falling_perch, fish_at, four_misses_at_one_perch, with_stunned }
import ./osprey_art { extremities }

// The canvas on a desktop, on one with the sharing below it, on a tall and a short phone, and on
// a large and a small phone on their sides.
const canvas_sizes = [
  xy(649.0, 388.0), xy(649.0, 332.0), xy(291.0, 256.0), xy(325.0, 180.0), xy(451.0, 169.0),
  xy(293.0, 122.0),
]

fn is_in_view(camera: Camera, place: Vector, margin: F64) -> Bool {
  camera.left() + margin <= place.x <= camera.right() - margin
    and camera.bottom() + 0.2 <= place.y <= camera.top()
}

fn is_fish_in_view(camera: Camera, fish: Fish) -> Bool {
  is_in_view(camera, fish.position, fish.species.length / 2.0)
}

fn is_bird_in_view(camera: Camera, bird: Osprey) -> Bool {
  extremities(bird).all(corner => is_in_view(camera, corner, 0.0))
}

type Attempts = List<Attempt> where it.size <= 3

fn shift_after(seed: u32, attempts: [Attempt]) -> Shift {
  var shift = Day(seed).shift
  for attempt in attempts {
    fly_to(edit shift, xy(from_dm(attempt.along), from_dm(attempt.altitude)))
    mark = xy(from_dm(attempt.along + attempt.aside), -from_dm(attempt.depth))
    dive_at(edit shift, mark, feet_height: from_dm(attempt.feet))
    shift.let_go()
  }

  fly_home(edit shift)
  shift
}

// A number is at most 20 pixels wide and 14 high.
fn expect_legible_numbers(camera: Camera, shift: Shift) {
  numbers = tags(camera, shift)
  expect numbers.map(tag => tag.number) == List.filled_by(shift.dives.size, index => index + 1)
  for tag in numbers {
    expect is_in_view(camera, tag.place, 9.0 / camera.scale)
    expect (tag.place.y - camera.bottom()) * camera.scale > 6.0
    expect tag.place.distance_to(tag.owner) * camera.scale < 50.0 + 15.0 * F64(numbers.size)
    for other in numbers {
      gap = (other.place - tag.place) * camera.scale
      expect other.number == tag.number or gap.x.abs() > 19.9 or gap.y.abs() > 13.9
      expect tag.place.distance_to(other.owner) * camera.scale > 12.0
    }
  }
}

fn expect_all_in_view(shift: Shift) {
  for size in canvas_sizes {
    (overview, lake) = (shift_camera(size, shift), lake_camera(size, shift))
    expect whole_shift(shift).all(fish => is_fish_in_view(lake, fish))
    expect_legible_numbers(overview, shift)
    for ring in rings(shift.dives) {
      expect [lake, overview].all(camera => is_in_view(camera, ring.place, 1.0))
    }

    for dive in shift.dives {
      fish = featured_fish(dive) else panic("the lake has fish in it")
      close_up = close_up_camera(size, dive)
      for camera in [lake, overview, close_up] {
        expect is_fish_in_view(camera, fish) and is_in_view(camera, dive.end, 0.2)
      }

      expect is_in_view(overview, dive.launch.from, 0.2)
      expect is_bird_in_view(close_up, striking_bird(dive))
      expect [lake, overview].all(camera => is_bird_in_view(camera, hovering_bird(dive)))
      if dive.quarry is some(quarry) {
        expect is_in_view(close_up, quarry.image, 0.2)
        expect is_in_view(close_up, quarry.at_end.position, 0.2)
      }
    }
  }
}

test "every changeover has its dives and all of the fish in a frame" (
  seed: u32,
  attempts: Attempts,
) {
  set_time_limit(120s)
  shift = shift_after(seed, attempts)
  expect shift.dives.size == attempts.size
  expect_all_in_view(shift)
}

test "the fish is in the frame after a dive by the bank, and after a flop that's far short of it" {
  (attempt, verdict) = each(
    (Attempt { along: 20, altitude: 45, aside: 0, depth: 10, feet: 10 }, Verdict.no_fish),
    (Attempt { along: 390, altitude: 45, aside: 0, depth: 10, feet: 10 }, Verdict.no_fish),
    (Attempt { along: 110, altitude: 54, aside: 90, depth: 25, feet: -5 }, Verdict.belly_flop),
  )
  shift = shift_after(7, [attempt])
  expect shift.dives.map(dive => dive.verdict) == [verdict]
  expect_all_in_view(shift)
}

test "a ring is in the frame when it's well beyond every fish and every dive" {
  var shift = Shift(:dawn, Nest {}, [fish_at(:trout, 30.0, 1.5)])
  fly_to(edit shift, xy(10.0, 5.0))
  for is_far in [true, false] {
    wait_until(edit shift, now => {
      x = now.lake.fish[0].position.x
      if is_far { x > 32.0 } else { x < 28.0 }
    })

    fly_to(edit shift, xy(10.0, 5.0))
    dive_at(edit shift, xy(10.0, -1.0))
  }

  expect rings(shift.dives)[0].place.x > whole_shift(shift)[0].position.x + 3.0
  expect_all_in_view(shift)
}

fn dive_short_of_trout() -> Shift {
  var shift = Shift(:dawn, Nest {}, [fish_at(:trout, 25.9, 1.5)])
  fly_to(edit shift, xy(16.0, 5.0))
  dive_at(edit shift, xy(20.0, -2.0))
  expect shift.dives.map(dive => dive.verdict) == [:no_fish]
  expect shift.dives[0].launch.fish[0].position.x.is_near(27.0, 0.3)
  shift
}

test "a slanted dive into empty water has the whole osprey in its tab, with the nearest fish" {
  dive = dive_short_of_trout().dives[0]
  camera = close_up_camera(each(canvas_sizes), dive)
  expect is_bird_in_view(camera, striking_bird(dive))
  expect is_in_view(camera, dive.end, 0.2) and is_fish_in_view(camera, dive.launch.fish[0])
  expect close_up_legend(dive) == [:path]
}

test "the fish that's nearest a dive into empty water has that dive's number" {
  shift = dive_short_of_trout()
  numbers = tags(shift_camera(each(canvas_sizes), shift), shift)
  expect numbers.map(tag => (tag.number, tag.owner)) == [(1, whole_shift(shift)[0].position)]
}

test "after four dives at one perch, its rings are numbered 1 to 3, and the perch 4" {
  shift = four_misses_at_one_perch()
  camera = shift_camera(each(canvas_sizes), shift)
  numbers = tags(camera, shift)
  expect numbers.map(tag => tag.owner)
    == rings(shift.dives).map(ring => ring.place) + [whole_shift(shift)[0].position]
  expect numbers.all(tag => tag.place.distance_to(tag.owner) * camera.scale < 30.0)
  expect_all_in_view(shift)
  expect overview_legend(shift.dives) == [:path, :ray, :guess, :ring]
  expect shift.dives.all(dive => close_up_legend(dive) == [:path, :ray, :guess])
}

test "a trout that's caught twice is shown once, stunned, with a ring where it first swam" {
  var shift = with_stunned(:trout)
  catch_again(edit shift, 0)
  expect whole_shift(shift).map(fish => (fish.is_stunned(), fish.position))
    == [(true, xy(12.0, -0.5))]
  expect rings(shift.dives).map(ring => (ring.place.y, ring.next.y)) == [(-1.7, -0.5)]
  expect_all_in_view(shift)
}

test "a fish that was still falling at the fold is in the frame" {
  expect_all_in_view(after_falling_perch(each(0.5, 0.8)))
}

test "a dozen dives from one spot all have numbers that can be read" {
  attempt = Attempt { along: each(30, 210), altitude: 20, aside: 0, depth: 5, feet: 10 }
  shift = shift_after(7, List.filled(12, attempt))
  expect shift.dives.size == 12
  expect_all_in_view(shift)
}

type Hundredths = Int where 1 <= it <= 150

// The bird needs 0.7 s to reach the water, even straight down.
test "a dive is in the frame, however far it had got when the last egg was lost" (
  aside: Aside,
  time_left: Hundredths,
) {
  nest = Nest { young: 1, patience: 0.0, chill: 10.0 - F64(time_left) / 100.0 }
  var shift = Shift(:dawn, nest, Day(7).shift.lake.fish)
  dive_at(edit shift, xy(from_dm(aside.abs()), -2.5))
  expect shift.dives.size == 1
  if time_left < 70 { expect shift.dives[0].verdict == :cut_short }
  expect_all_in_view(shift)
}
