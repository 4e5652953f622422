// What's in sight on a phone, either way up, and in windows of other sizes.
import test_tabs { BoundingBox, BrowserTab, css, role, wait }
import ./rules/season { Season }
import ./rules/vector { xy }
import ./testing/pilot { bring_home, dive_at, fly_to, fly_with_fish, take_fish }
import ./testing/player {
  call, carry_on_with, fly_home_by_keys, open_lake, open_on_phone, open_season, reload_and_carry_on,
  slider, wait_for_call, windows,
}
import ./testing/seasons { dawn_after, delivering, fly_shift, season_after, second_dawn }
import ./testing/shifts { drop_at }

with test_tabs

const phones = [(360, 640), (375, 553), (390, 664), (750, 340)]

fn is_within(box: BoundingBox, frame: BoundingBox) -> Bool {
  frame.x - 0.5 <= box.x
    and box.x + box.width <= frame.x + frame.width + 0.5
    and frame.y - 0.5 <= box.y
    and box.y + box.height <= frame.y + frame.height + 0.5
}

// The lake shows at least 9 m by 11 m, and the middle of the window is 1.9 m up.
fn scene_between(window: BoundingBox, top: F64, bottom: F64) -> BoundingBox {
  meter = min(window.width / 9.0, window.height / 11.0)
  BoundingBox {
    ..window,
    y: window.height / 2.0 - (top - 1.9) * meter,
    height: (top - bottom) * meter,
  }
}

// `head` is the height of the top of the sitting bird's head.
fn expect_clear_scene(tab: BrowserTab, head: F64) {
  window = tab.bounding_box(css(".lake"))
  for box in tab.bounding_boxes(css(".hud .panel, .hud button")) {
    expect is_within(box, window) and not box.overlaps(scene_between(window, head, -2.3))
  }
}

fn switches(tab: BrowserTab) -> List<BoundingBox> { tab.bounding_boxes(css(".switches button")) }

fn with_perch() -> Season {
  var season = second_dawn()
  take_fish(edit season.shift(), 0)
  season
}

fn far_out() -> Season {
  var season = second_dawn()
  fly_to(edit season.shift(), xy(16.2, 3.4))
  season
}

test "with a perch on day 2, the gauges are clear of the scene, and Pause hasn't moved" {
  set_time_limit(240s)
  tab = open_on_phone(second_dawn(), each(phones))
  expect tab.texts(css(".tally dd"))[2] == "← 4 m"
  at_first = switches(tab)
  carry_on_with(tab, far_out())
  expect tab.texts(css(".tally dd"))[2] == "← 17 m" and switches(tab) == at_first
  carry_on_with(tab, with_perch())
  expect switches(tab) == at_first
  expect tab.texts(css(".hud :is(strong, dd)")).size == 8 and tab.is_visible("Drop it")
  expect_clear_scene(tab, 4.4)
}

test "on a phone, a finger aims and folds, and the gauges fit" {
  tab = open_lake()
  tab.resize(360, 740)
  wait(300ms)
  tab.finger_down(css(".lake"), 200.0, 560.0)
  tab.finger_up()
  expect call(tab) == "Feet forward!"
  for box in tab.bounding_boxes(css(".panel")) {
    expect 0.0 <= box.x and box.x + box.width <= 360.0
  }
}

test "the gauges are laid out as a phone's up to 700 pixels wide, or up to 480 high" {
  set_time_limit(120s)
  tab = open_season(with_perch())
  for (width, height, is_phone) in [
    (700, 600, true), (900, 480, true), (701, 600, false), (900, 481, false),
  ] {
    tab.resize(width, height)
    (mate, grip) = (tab.bounding_box(css(".nest-gauge")), tab.bounding_box(css(".grip")))
    expect (grip.x >= mate.x + mate.width) == is_phone
    expect (grip.y >= mate.y + mate.height) == not is_phone
  }
}

// From the smallest phones to the largest, with and without the browser's own bars.
const more_phones = [
  (320, 454), (320, 568), (360, 560), (360, 640), (375, 553), (390, 664), (412, 780), (440, 956),
  (568, 270), (568, 320), (640, 300), (667, 300), (740, 300), (750, 340), (844, 390), (956, 440),
]

// Every gauge has its longest words, with three weak chicks, a mate that has left and a pike.
fn wordiest() -> Season {
  var season = season_after([[1500, 1500], []])
  for _ in 0..3 {
    season.go_on(0)
    fly_shift(edit season, 0)
  }

  season.go_on(0)
  take_fish(edit season.shift(), 5)
  fly_with_fish(edit season.shift(), 30.1)
  season
}

fn with_eggs() -> Season {
  var season = Season(7)
  take_fish(edit season.shift(), 0)
  fly_with_fish(edit season.shift(), 60.1)
  season
}

// On day 4 the bird stands over big chicks, and when it fidgets its head is 4.81 m up.
test "on any phone, the gauges show all of their words above the scene, and Pause stays put" {
  set_time_limit(240s)
  tab = open_on_phone(second_dawn(), phones[0])
  var at_first = List<List<BoundingBox>>()
  for (width, height) in more_phones {
    tab.resize(width, height)
    at_first.push(switches(tab))
  }

  carry_on_with(tab, each(wordiest(), with_eggs(), far_out()))
  for index, (width, height) in more_phones {
    tab.resize(width, height)
    expect_clear_scene(tab, 4.85)
    expect switches(tab) == at_first[index]
    panels = tab.bounding_boxes(css(".hud .panel"))
    expect panels.all(panel => panels.count(other => other.overlaps(panel)) == 1)
    expect not tab.overflows_horizontally(css(".hud .panel, .hud .panel :is(li, div)"))
  }
}

// Nothing has to be scrolled to see these parts of a changeover, and none lies over another.
fn expect_in_sight(tab: BrowserTab) {
  frame = tab.bounding_box(css("dialog"))
  expect is_within(frame, tab.bounding_box(css(".lake")))
  for box in tab.bounding_boxes(css("h2, .side-view")) {
    expect frame.y <= box.y and box.y + box.height <= frame.y + frame.height
  }

  parts = tab.bounding_boxes(css("h2, [aria-selected=true], .side-view, dialog footer"))
  for part in parts {
    expect is_within(part, frame) and parts.count(other => other.overlaps(part)) == 1
  }

  for (part, holder) in [
    (".side-view", "[role=tabpanel]"),
    ("[aria-selected=true]", "[role=tablist]"),
    ("footer :is(input, button)", "dialog footer"),
  ] {
    expect tab.bounding_boxes(css(part)).all(box => is_within(box, tab.bounding_box(css(holder))))
  }
}

// Day 2's first changeover, after `misses` dives into empty water and then one for a trout.
fn trout_after(misses: Int) -> Season {
  var season = second_dawn()
  for _ in 0..misses {
    dive_at(edit season.shift(), xy(3.0, -0.3))
    fly_to(edit season.shift(), xy(3.0, 2.0))
  }

  fly_shift(edit season, 1300)
  season
}

test "a changeover opens with its picture, its marked tab, the slider and the button in sight" {
  set_time_limit(240s)
  (dives, size) = (each(1, 7), each(phones))
  tab = open_on_phone(trout_after(dives - 1), size)
  expect tab.texts(css("[aria-selected=true]")) == ["Dive {dives}"]
  expect tab.is_visible(slider) and tab.is_visible("Fly as Isla")
  expect_in_sight(tab)
}

test "without a touch screen, a changeover is in sight as the bird lands, after a dive or none" {
  set_time_limit(240s)
  tab = open_lake()
  if each(true, false) {
    tab.press("space")
    wait_for_call(tab, "Belly flop")
  }

  (width, height) = each(windows)
  tab.resize(width, height)
  fly_home_by_keys(tab)
  expect_in_sight(tab)
}

test "without a touch screen, a changeover with a fish to share is in sight" {
  set_time_limit(240s)
  (width, height) = each(windows)
  tab = open_season(delivering(1300), width: width, height: height)
  expect_in_sight(tab)
  expect not tab.overflows_horizontally(css("dialog"))
}

// The heading lists four dropped fish, and the slider has three weak chicks beside it.
fn crowded_changeover() -> Season {
  var season = dawn_after([[]])
  for id in 0..4 {
    take_fish(edit season.shift(), id)
    drop_at(edit season.shift(), 2.0)
  }

  bring_home(edit season.shift(), 4)
  season
}

fn first_changeover() -> Season {
  var season = Season(7)
  fly_shift(edit season, 0)
  season
}

test "on any phone, any changeover opens with its way on in sight, and the rest can be scrolled to" {
  set_time_limit(480s)
  at_dusk = delivering(1300, after: List.filled(4, (0, 0)))
  tab = open_on_phone(each(crowded_changeover(), first_changeover(), at_dusk), phones[0])
  for (width, height) in more_phones {
    tab.resize(width, height)
    reload_and_carry_on(tab)
    expect_in_sight(tab)
    expect tab.bounding_box(css(".side-view")).height >= 110.0
    expect not tab.overflows_horizontally(css("dialog, dialog :is(footer, .sharing, label, li)"))
    tab.scroll_by(css(".side-view"), 0.0, 2000.0)
    last =
      tab.bounding_boxes(css(".findings :is(p, li)")).last() else panic("there are no findings")
    expect is_within(last, tab.bounding_box(role(:tabpanel)))
  }
}

// A meter is about 11 pixels here, and a label's figure is 10 high. The water starts 2 m below the
// middle of the picture.
test "the whole lake's depth labels aren't printed over each other" {
  set_time_limit(120s)
  tab = open_on_phone(first_changeover(), (360, 640))
  surface = tab.bounding_box(css(".side-view")).height / 2.0 + 21.0
  inked = List
    .filled_by(30, row => row + 3)
    .filter(
      row => [10.0, 12.0, 14.0].any(
        x => tab.color_at(css(".side-view"), x, surface + F64(row)).r < 120
      )
    )
  expect 8 <= inked.size <= 12
}
