import test_tabs { BrowserTab, css, open_blank_tab, open_tab }
import ./rules/vector { Vector }

test "the day begins under a dawn sky" with test_tabs {
  tab = open_tab("/")
  sky = tab.color_at(css(".lake"), 900.0, 5.0)
  expect sky.b > sky.r and sky.a == 255
}

test "a fish is painted where it appears, and not where it is" with test_tabs {
  tab = open_blank_tab()
  tab.resize(1200, 660)
  tab.visit("/")
  shift = Day(7).shift
  expect red_at(tab, shift.glimpses()[2].image) > 150
  expect red_at(tab, shift.lake.fish[2].position) < 90
}

// At this size a meter is 60 pixels, and the top left corner is at (-3.6, 7.4).
fn red_at(tab: BrowserTab, place: Vector) -> Int {
  tab.color_at(css(".lake"), (place.x + 3.6) * 60.0, (7.4 - place.y) * 60.0).r
}
