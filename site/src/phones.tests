// What's in sight on a phone, either way up.
import json
import test_tabs { BoundingBox, BrowserTab, css }
import ./player { open_on_phone, reload_and_carry_on, season_key }
import ./rules/pilot { fly_to, take_fish }
import ./rules/season { Season, second_dawn }
import ./rules/vector { xy }

with test_tabs

const phones = [(360, 640), (375, 553), (390, 664), (750, 340)]

fn carry_on_with(tab: BrowserTab, season: Season) {
  tab.store(:local, season_key, json.encode(season))
  reload_and_carry_on(tab)
}

fn is_within(box: BoundingBox, frame: BoundingBox) -> Bool {
  frame.x - 0.5 <= box.x
    and box.x + box.width <= frame.x + frame.width + 0.5
    and frame.y - 0.5 <= box.y
    and box.y + box.height <= frame.y + frame.height + 0.5
}

// The lake shows at least 9 m by 11 m, and the middle of the window is 1.9 m up.
fn scene_between(window: BoundingBox, top: F64, bottom: F64) -> BoundingBox {
  meter = min(window.width / 9.0, window.height / 11.0)
  BoundingBox {
    ..window,
    y: window.height / 2.0 - (top - 1.9) * meter,
    height: (top - bottom) * meter,
  }
}

// `head` is the height of the top of the sitting bird's head.
fn expect_clear_scene(tab: BrowserTab, head: F64) {
  window = tab.bounding_box(css(".lake"))
  for box in tab.bounding_boxes(css(".hud .panel, .hud button")) {
    expect is_within(box, window) and not box.overlaps(scene_between(window, head, -2.3))
  }
}

fn switches(tab: BrowserTab) -> List<BoundingBox> { tab.bounding_boxes(css(".switches button")) }

fn with_perch() -> Season {
  var season = second_dawn()
  take_fish(edit season.shift(), 0)
  season
}

fn far_out() -> Season {
  var season = second_dawn()
  fly_to(edit season.shift(), xy(16.2, 3.4))
  season
}

test "with a perch on day 2, the gauges are clear of the scene, and Pause hasn't moved" {
  set_time_limit(240s)
  tab = open_on_phone(second_dawn(), each(phones))
  expect tab.texts(css(".tally dd"))[2] == "← 4 m"
  at_first = switches(tab)
  carry_on_with(tab, far_out())
  expect tab.texts(css(".tally dd"))[2] == "← 17 m" and switches(tab) == at_first
  carry_on_with(tab, with_perch())
  expect switches(tab) == at_first
  expect tab.texts(css(".hud :is(strong, dd)")).size == 8 and tab.is_visible("Drop it")
  expect_clear_scene(tab, 4.4)
}
