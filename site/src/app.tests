import test_tabs { BrowserTab, TestColor, css, role, wait }
import ./rules/day { Day }
import ./rules/vector { Vector, xy }
import ./testing/pilot { fly_to, run_clock_to, wait_until }
import ./testing/player {
  call, color_at, dive_by_hand, hold_at, open_lake, open_shift, wait_for_call,
}
import ./testing/shifts { with_stunned }

with test_tabs

test "a fish is painted where it appears, and not where it is" {
  tab = open_lake()
  wait(1s)
  var shift = Day(7).shift
  wait_until(edit shift, now => now.seconds() >= 1.0)
  expect color_at(tab, shift.glimpses()[2].image).r > 130
  expect color_at(tab, shift.lake.fish[2].position).r < 90
}

// From 2 m up, the dawn's shadow enters 3 m behind the bird, and leans 0.8 in the water. A place
// that looks 0.5 m deep is really 0.85 m deep, and there the shadow runs from x = 1.77 to 2.87.
test "the shadow is painted where it falls, on the far side of the bird from the sun" {
  set_time_limit(120s)
  tab = open_lake()
  hold_at(tab, xy(6.0, 2.0))
  wait(5s)
  var shaded = List<F64>()
  for x in [1.6, 1.9, 2.7, 3.0, 3.7, 6.0, 9.0, 9.7] {
    color = color_at(tab, xy(x, -0.5))
    if color.g < 120 and color.b > color.r { shaded.push(x) }
  }

  expect shaded == [1.9, 2.7]
  expect color_at(tab, xy(11.2, 4.7)) == TestColor { r: 0xff, g: 0xf2, b: 0xcf, a: 255 }
}

// How much darker the water is at `place` than it is in the open, at the same depth.
fn shade_at(tab: BrowserTab, place: Vector) -> Int {
  color_at(tab, xy(7.45, place.y)).g - color_at(tab, place).g
}

// The talons are at about (6.05, -2.05), and the dawn's light runs down to the left. A shadow that
// started at the surface above them would cover the first of these places, and miss the second.
test "the shade of a bird that's under water is painted below it, and not above it" {
  set_time_limit(120s)
  tab = open_lake(is_assisted: true)
  hold_at(tab, xy(6.0, -1.8))
  tab.pointer_up()
  wait_for_call(tab, "Empty water")
  expect shade_at(tab, xy(4.7, -1.7)).abs() <= 3
  expect shade_at(tab, xy(5.9, -2.4)) >= 7
}

// An eye that's under water would see the two nearest perch at their true places, just here.
fn shows_true_perch(tab: BrowserTab) -> Bool {
  color = color_at(tab, xy(9.33, -1.05))
  color.r > color.b
}

test "foam hides the fish all through a deep plunge, and clears at the strike" {
  set_time_limit(120s)
  tab = open_lake(is_assisted: true)
  hold_at(tab, xy(4.0, -2.2))
  tab.pointer_up()
  var is_blank = false
  while call(tab) == "Diving…" {
    expect not shows_true_perch(tab)
    is_blank = (color_at(tab, xy(9.33, -1.05)).r - color_at(tab, xy(7.0, -1.05)).r).abs() <= 2
    wait(100ms)
  }

  // Just before the strike, the perch's place was no different from open water.
  expect is_blank
  expect call(tab) == "Empty water" and shows_true_perch(tab)
}

// The bird has flown back to the nest's end of the lake, where the camera stands still.
test "a stunned trout is painted belly up where it appears, then fades, and is gone" {
  set_time_limit(240s)
  var shift = with_stunned(:trout)
  fly_to(edit shift, xy(5.0, 4.5))
  run_clock_to(edit shift, 25.0)
  image = shift.glimpses()[0].image
  (belly, back) = (image + xy(-0.05, 0.08), image + xy(-0.05, -0.09))
  tab = open_shift(shift)
  expect color_at(tab, belly).r > 190 and color_at(tab, back).r < 120
  wait(4400ms)
  expect 120 < color_at(tab, belly).r < 175
  wait(600ms)
  expect color_at(tab, belly).r < 100
}

test "holding the water paints the mark under the pointer" {
  tab = open_lake()
  expect color_at(tab, xy(4.0, -1.5)).r < 90
  hold_at(tab, xy(4.0, -1.5))
  wait(300ms)
  expect color_at(tab, xy(4.0, -1.5)).r > 200
}

test "the mate's time counts down, and then the eggs chill" {
  set_time_limit(480s)
  tab = open_lake()
  wait(20s)
  expect tab.texts(role(:timer)) == ["Isla can sit for 40 s"]
  wait(42s)
  expect tab.texts(role(:timer)) == ["Isla has left! An egg chills in 8 s"]
  expect call(tab) == "The eggs need you"
  expect tab.name_of(css(".eggs")) == "3 warm eggs"
  wait(9s)
  expect tab.name_of(css(".eggs")) == "2 warm eggs"
}

test "the keys fly the bird, and a dive without the feet is called a belly flop" {
  tab = open_lake()
  tab.key_down("right")
  wait(2s)
  tab.key_up("right")
  wait(1s)
  expect tab.texts(css(".tally dd")) == ["Dawn", "0.0 kg", "← 18 m"]
  tab.key_down("space")
  tab.key_repeat("space")
  expect tab.is_visible("Arrows move the ring. Let go to fold.")
  tab.key_up("space")
  expect call(tab) == "Feet forward!"
  wait_for_call(tab, "Belly flop")
}

test "a dive that's timed by hand catches a perch, which can then be dropped" {
  tab = open_lake()
  dive_by_hand(tab, xy(9.2, -1.0), 2300ms)
  expect tab.texts(css(".grip strong")) == ["0.6 kg perch"]
  wait_for_call(tab, "It's thrashing!")
  tab.click("Drop it")
  expect tab.count(css(".grip")) == 0 and tab.texts(css(".tally dd"))[1] == "0.0 kg"
}

// A burst lasts 0.8 s, and costs 0.36 of the grip a second for each of this fish's 0.6 kg.
test "the grip gauge shows what beating through a struggle costs" {
  tab = open_lake()
  dive_by_hand(tab, xy(9.2, -1.0), 2300ms)
  tab.key_down("up")
  wait_for_call(tab, "It's thrashing!")
  wait_for_call(tab, "Haul it home")
  share = tab.bounding_box(css(".grip .bar div")).width / tab.bounding_box(css(".grip .bar")).width
  expect share.is_near(0.82, 0.015)
}

test "random presses never break the page" {
  set_time_limit(120s)
  open_lake().run_random_steps(30)
}
