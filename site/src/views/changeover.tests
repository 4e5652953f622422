import test_tabs { BrowserTab, TestColor, css, role, wait }
import ../draw/side_view { close_up_camera }
import ../rules/dive { Dive }
import ../rules/vector { Vector, xy }
import ../testing/pilot { catch_again, fly_home }
import ../testing/player {
  dive_by_hand, fly_home_by_pointer, hold_at, open_lake, open_season, open_shift, wait_for_call,
}
import ../testing/seasons { with_empty_lake }
import ../testing/shifts { after_falling_perch, with_stunned }

with test_tabs

// The close-up is centered on the image, and runs from 2.4 m above the water to 1.8 m below it.
// This reads just behind the middle, clear of the lines that meet there.
fn color_below_image(tab: BrowserTab, meters: F64) -> TestColor {
  box = tab.bounding_box(css(".side-view"))
  tab.color_at(css(".side-view"), box.width / 2.0 - 8.0, (2.4 + meters) / 4.2 * box.height)
}

// The perch lies at 1.01 m. Seen at 40°, light leaves it at 28.8°, so it looks 0.656 as deep.
test "the side view shows where the fish looked, and where it really was" {
  set_time_limit(120s)
  tab = open_lake()
  dive_by_hand(tab, xy(9.2, -1.0), 2300ms)
  fly_home_by_pointer(tab)
  expect tab.texts(css("h2")) == ["Bram brings home a 0.6 kg perch"]
  expect tab.texts(css(".findings dd"))[..3] == ["0.66 m deep", "1.01 m deep", "40° off overhead"]

  // The water is blue and a perch is yellow, so the more solid the fish, the less blue there is.
  wait(2s)
  (fish, ghost, water) =
    (color_below_image(tab, 1.01), color_below_image(tab, 0.66), color_below_image(tab, 1.5))
  expect fish.b + 40 < ghost.b and ghost.b + 20 < water.b

  tab.click("Fly as Isla")
  expect tab.texts(role(:timer)) == ["Bram can sit for 36 s"]
  expect tab.texts(css(".tally dd"))[..2] == ["Morning", "0.6 kg"]
}

// The dive runs from x = 3.4 to 9.2, and the perch is at 9.03.
test "a shallow strike is crossed above the fish, in the close-up and in the whole shift" {
  set_time_limit(120s)
  tab = open_lake(is_assisted: true)
  hold_at(tab, xy(9.2, -0.35))
  tab.pointer_up()
  wait_for_call(tab, "Too shallow")
  fly_home_by_pointer(tab)
  wait(2s)
  expect tab.texts(css(".findings dd"))[3] == "0.35 m deep"
  expect is_red_ink(color_near_middle(tab, xy(0.17, -0.65), 4.2))

  // This view is 11 m tall, and its middle is at (6.3, 2).
  tab.click("Whole shift")
  wait(500ms)
  expect is_red_ink(color_near_middle(tab, xy(2.9, -2.35), 11.0))
  expect color_near_middle(tab, xy(2.73, -3.01), 11.0).b < 130

  // Below the perch is the dive's number, with open water beside it.
  expect is_red_ink(color_near_middle(tab, xy(2.73, -3.5), 11.0))
  expect color_near_middle(tab, xy(2.45, -3.5), 11.0).b > 200
}

// The perch swims at 0.3 m a second, and gets 0.32 m farther along in the second of this dive.
test "after a wide strike, the side view marks where the fish had swum to" {
  set_time_limit(120s)
  tab = open_lake(is_assisted: true)
  hold_at(tab, xy(8.0, -1.0))
  tab.pointer_up()
  wait_for_call(tab, "Wide")
  fly_home_by_pointer(tab)
  wait(2s)
  expect color_near_middle(tab, xy(0.32, -1.31), 4.2) == dark_ink
  expect color_near_middle(tab, xy(0.0, -0.96), 4.2) != dark_ink

  // Light leaves the water 0.56 m short of the perch, at 40°, so 1 m up it's 1.39 m short.
  expect has_color_along(tab, xy(-1.45, 0.7), amber_ink)

  // Each label is a run of ink beside or below its mark.
  expect has_color_along(tab, xy(-0.2, -1.59), dark_ink)
  expect has_color_along(tab, xy(0.6, -1.31), dark_ink)
  expect has_color_along(tab, xy(0.6, -0.93), amber_ink)
}

// The same perch is 0.72 m long, so these talons close 0.3 m beyond where its nose was at the fold.
test "after a catch, the side view marks where the fish had swum to meet the talons" {
  set_time_limit(120s)
  tab = open_lake(is_assisted: true)
  hold_at(tab, xy(9.7, -1.0))
  tab.pointer_up()
  wait_for_call(tab, "Haul it home")
  fly_home_by_pointer(tab)
  wait(2s)
  expect tab.texts(css("h3")) == ["Caught"]
  expect is_red_ink(color_near_middle(tab, xy(0.67, -1.3), 4.2))
  expect color_near_middle(tab, xy(0.35, -1.31), 4.2) == dark_ink
}

const dark_ink = TestColor { r: 0x22, g: 0x33, b: 0x3f, a: 255 }
const red_ink = TestColor { r: 0xc2, g: 0x40, b: 0x2a, a: 255 }
const amber_ink = TestColor { r: 0x94, g: 0x60, b: 0x0a, a: 255 }

fn has_color_along(tab: BrowserTab, start: Vector, ink: TestColor, meters_tall: F64 = 4.2) -> Bool {
  for step in 0..40 {
    color = color_near_middle(tab, start + xy(F64(step) * 0.01, 0.0), meters_tall)
    if (color.r - ink.r).abs() + (color.g - ink.g).abs() + (color.b - ink.b).abs() < 30 {
      return true
    }
  }

  false
}

// The bird flops at x = 3.4. There are perch at (9.03, -1.01) and (9.73, -1.1), and a trout at
// (13.77, -1.46).
test "a dive into empty water still shows where the fish really were" {
  set_time_limit(120s)
  tab = open_lake()
  tab.press("space")
  wait_for_call(tab, "Belly flop")
  fly_home_by_pointer(tab)
  wait(500ms)

  // The close-up is 7.85 m wide, and its middle is at (6.21, 0.3).
  expect is_fish(color_near_middle(tab, xy(2.82, -1.31), height_for_width(tab, 7.85)))
  expect is_water(color_near_middle(tab, xy(2.82, -0.9), height_for_width(tab, 7.85)))

  // The whole shift's middle is at (6.21, 2).
  tab.click("Whole shift")
  wait(500ms)
  for fish in [xy(2.82, -3.01), xy(3.52, -3.1), xy(7.56, -3.46)] {
    expect is_fish(color_near_middle(tab, fish, 11.0))
    expect is_water(color_near_middle(tab, fish + xy(0.0, 0.45), 11.0))
  }
}

// The bird flops at x = 3.4, and the farthest pike is at (33, -2.25).
test "after a dive by the nest, the last tab shows the fish at the far end of the lake" {
  set_time_limit(120s)
  tab = open_lake()
  tab.press("space")
  wait_for_call(tab, "Belly flop")
  fly_home_by_pointer(tab)
  tab.press_in("Dive 1", "end")
  wait(500ms)

  // With 2.5 m to spare at each end, a view of them both is 34.6 m wide.
  expect is_fish(color_near_middle(tab, xy(14.8, -4.25), height_for_width(tab, 34.6)))
  expect is_water(color_near_middle(tab, xy(14.8, -3.6), height_for_width(tab, 34.6)))
}

// Every kind of fish has more red in it than blue, and less blue than the sky.
fn is_fish(color: TestColor) -> Bool { color.r > color.b and color.b < 190 }

fn is_water(color: TestColor) -> Bool { color.b > 200 and color.r < 200 }

fn height_for_width(tab: BrowserTab, meters_wide: F64) -> F64 {
  box = tab.bounding_box(css(".side-view"))
  meters_wide * box.height / box.width
}

fn is_red_ink(color: TestColor) -> Bool { color.r > 180 and color.g < 100 and color.b > 30 }

fn color_near_middle(tab: BrowserTab, offset: Vector, meters_tall: F64) -> TestColor {
  box = tab.bounding_box(css(".side-view"))
  pixels = offset * (box.height / meters_tall)
  tab.color_at(css(".side-view"), box.width / 2.0 + pixels.x, box.height / 2.0 - pixels.y)
}

test "every dive has its tab, and a dropped fish is reported" {
  set_time_limit(120s)
  tab = open_lake()
  dive_by_hand(tab, xy(9.2, -1.0), 2300ms)
  tab.click("Drop it")
  wait(3s)
  tab.press("space")
  wait_for_call(tab, "Belly flop")
  fly_home_by_pointer(tab)
  expect tab.texts(css("hgroup > *"))
    == ["Dawn · 2 dives · dropped a 0.6 kg perch", "Bram comes home with nothing"]
  expect tab.texts(css("h3")) == ["Belly flop"]
  wait(1500ms)
  expect is_water(color_below_image(tab, 1.01))
  tab.click("Dive 1")
  expect tab.texts(css("h3")) == ["Caught"]
  wait(1500ms)
  expect is_fish(color_below_image(tab, 1.01))
  tab.click("Whole shift")
  expect tab.texts(css(".findings ol li")) == ["Caught", "Belly flop"]
}

test "a shift with no dives has its side view, and a key held at the landing is forgotten" {
  set_time_limit(120s)
  tab = open_lake()
  tab.key_down("left")
  fly_home_by_pointer(tab)
  expect tab.is_visible("There were no dives this shift. This is where the fish really were.")

  // The view is 29 m wide, and ends 2.5 m beyond the farthest pike, which is 2.25 m deep.
  wait(500ms)
  expect is_fish(color_near_middle(tab, xy(12.0, -4.25), height_for_width(tab, 29.0)))
  tab.press("enter")
  wait(3s)
  expect tab.texts(css(".tally dd")) == ["Morning", "0.0 kg", "← 5 m"]
}

// The mate sits for 30 s after an empty shift, and the three eggs last 30 s more. In the
// 0.3 s that are left, the bird drops about 1.24 m from 4.75 m.
test "a dive that's cut short by the last egg has its tab, and is counted for the day" {
  set_time_limit(240s)
  tab = open_lake()
  fly_home_by_pointer(tab)
  tab.click("Fly as Isla")
  wait(59700ms)
  tab.press("space")
  wait(3s)
  expect tab.texts(css("hgroup > *")) == ["Morning · 1 dive", "The eggs have gone cold"]
  expect tab.texts(css("h3")) == ["Cut short"]
  expect tab.texts(css(".findings dd")) == ["3.52 m up"]
  tab.click("See the day's catch")
  expect tab.texts(css("dd"))[1] == "1"
}

// Both strikes are too shallow, and the first chases the perch down the lake.
fn dive_twice_at_perch() -> BrowserTab {
  tab = open_lake(is_assisted: true)
  for x in [8.6, 10.0] {
    hold_at(tab, xy(x, -0.35))
    tab.pointer_up()
    wait(5s)
    hold_at(tab, xy(5.0, 4.5))
    wait(4s)
    tab.pointer_up()
  }

  fly_home_by_pointer(tab)
  tab
}

// The view's middle is at (7.28, 2). The perch was at (9.03, -1.01), and then at (11.12, -1.03).
test "a perch that's dived at twice is painted once, and joined to a ring where it first was" {
  set_time_limit(240s)
  tab = dive_twice_at_perch()
  tab.click("Whole shift")
  wait(500ms)
  expect is_fish(color_near_middle(tab, xy(3.9, -3.07), 11.0))
  expect is_water(color_near_middle(tab, xy(1.68, -3.03), 11.0))
  expect has_color_along(tab, xy(1.4, -3.01), dark_ink, meters_tall: 11.0)

  // The dotted line has both ink and gaps.
  blues =
    [0, 1, 2, 3].map(step => color_near_middle(tab, xy(2.6 + F64(step) * 0.03, -3.02), 11.0).b)
  expect blues.any(blue => blue < 120) and blues.any(blue => blue > 180)

  // Only the second dive has a pale image, which takes some of the blue out of the water.
  expect color_near_middle(tab, xy(3.95, -2.66), 11.0).b < 190
  expect is_water(color_near_middle(tab, xy(1.85, -2.66), 11.0))

  sighting: List<Text> = [
    "Your talons",
    "Light, bent at the surface",
    "Where it seemed to come from",
  ]
  for title in ["Dive 1", "Dive 2"] { expect legend_on(tab, title) == sighting }
  for title in ["Whole shift", "Whole lake"] {
    expect legend_on(tab, title) == sighting + ["Where a fish was at an earlier dive"]
  }
}

fn legend_on(tab: BrowserTab, title: Str) -> List<Text> {
  tab.click(title)
  tab.texts(css(".legend li"))
}

test "after a dive into empty water, no tab's legend lists a ray of light" {
  set_time_limit(120s)
  tab = open_lake()
  tab.press("space")
  wait_for_call(tab, "Belly flop")
  fly_home_by_pointer(tab)
  for title in ["Dive 1", "Whole shift", "Whole lake"] {
    expect legend_on(tab, title) == ["Your talons"]
  }
}

// The numbers are written 20 pixels, or 0.57 m, below the ring and the perch.
test "the whole shift numbers each dive's ring or fish" {
  set_time_limit(240s)
  tab = dive_twice_at_perch()
  tab.click("Whole shift")
  wait(500ms)
  expect has_color_along(tab, xy(1.55, -3.55), red_ink, meters_tall: 11.0)
  expect has_color_along(tab, xy(3.65, -3.52), red_ink, meters_tall: 11.0)
  expect not has_color_along(tab, xy(2.6, -3.55), red_ink, meters_tall: 11.0)
}

test "a dive into a lake that has been fished empty still has each of its side views" {
  set_time_limit(120s)
  tab = open_season(with_empty_lake())
  tab.press("space")
  wait_for_call(tab, "Empty water")
  fly_home_by_pointer(tab)
  for title in ["Dive 1", "Whole shift", "Whole lake"] {
    expect legend_on(tab, title) == ["Your talons"]
    wait(300ms)
    expect is_water(color_near_middle(tab, xy(1.0, -3.7), 11.0))
  }
}

// Seen at 14°, light leaves the trout at 10.5°, so it looks 0.74 as deep. Its dark back fin is
// below it, and its pale belly on top.
test "the side view shows a stunned trout belly up, where it lay" {
  set_time_limit(120s)
  var shift = with_stunned(:trout)
  catch_again(edit shift, 0)
  fly_home(edit shift)
  tab = open_shift(shift)
  wait(2s)
  expect tab.texts(css(".findings dd"))[..3] == ["0.37 m deep", "0.50 m deep", "14° off overhead"]
  expect color_near_middle(tab, xy(0.05, -0.96), 4.2).r < 100
  expect color_near_middle(tab, xy(-0.1, -0.73), 4.2).r > 180
}

// How many pixels wide the words are that are written below where a dive's fish ended up.
fn width_of_words(tab: BrowserTab, dive: Dive) -> Int {
  box = tab.bounding_box(css(".side-view"))
  camera = close_up_camera(xy(box.width, box.height), dive)
  fish = dive.quarry?.at_end.position else panic("the dive has no quarry")
  (x, y) = ((fish.x - camera.left()) * camera.scale, (camera.top() - fish.y) * camera.scale + 26.0)
  inked = List
    .filled_by(140, index => index - 70)
    .filter(across => tab.color_at(css(".side-view"), x + F64(across), y).r < 100)
  inked[inked.size - 1] - inked[0]
}

// "Swam to here" is about half as long again as "Lay here", whatever the font.
test "a trout that's caught twice swam to the first dive, and lay at the second" {
  set_time_limit(120s)
  var shift = with_stunned(:trout)
  catch_again(edit shift, 0)
  fly_home(edit shift)
  tab = open_shift(shift)
  wait(2s)
  lay = width_of_words(tab, shift.dives[1])
  tab.click("Dive 1")
  wait(2s)
  swam = width_of_words(tab, shift.dives[0])
  expect 1.4 < F64(swam) / F64(lay) < 1.8
}

test "the side view says how high a fish was that was still falling at the fold" {
  set_time_limit(120s)
  var shift = after_falling_perch(0.5)
  fly_home(edit shift)
  tab = open_shift(shift)
  wait(2s)
  expect tab.texts(css(".findings dd"))[..2] == ["4.89 m up", "4.89 m up"]
}
