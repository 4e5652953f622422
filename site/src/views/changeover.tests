import test_tabs { BrowserTab, TestColor, css, role, wait }
import ../player { dive_by_hand, fly_home, open_lake, wait_for_call }
import ../rules/vector { xy }

with test_tabs

// The close-up is centered on the image, and runs from 2.4 m above the water to 1.8 m below it.
fn color_below_image(tab: BrowserTab, meters: F64) -> TestColor {
  box = tab.bounding_box(css(".side-view"))
  tab.color_at(css(".side-view"), box.width / 2.0 + 8.0, (2.4 + meters) / 4.2 * box.height)
}

// The perch lies at 1.01 m. Seen at 40°, light leaves it at 28.8°, so it looks 0.656 as deep.
test "the side view shows where the fish looked, and where it really was" {
  tab = open_lake()
  dive_by_hand(tab, xy(9.2, -1.0), 2300ms)
  fly_home(tab)
  expect tab.texts(css("h2")) == ["Bram brings home a 0.6 kg perch"]
  expect tab.texts(css(".findings dd"))[..3] == ["0.66 m deep", "1.01 m deep", "40° off overhead"]

  // The water is blue and a perch is yellow, so the more solid the fish, the less blue there is.
  wait(2s)
  (fish, ghost, water) =
    (color_below_image(tab, 1.01), color_below_image(tab, 0.66), color_below_image(tab, 1.5))
  expect fish.b + 40 < ghost.b and ghost.b + 20 < water.b

  tab.click("Fly as Isla")
  expect tab.texts(role(:timer)) == ["Bram can sit for 36 s"]
  expect tab.texts(css(".tally dd"))[..2] == ["Morning", "0.6 kg"]
}

test "every dive has its tab, and a dropped fish is reported" {
  tab = open_lake()
  dive_by_hand(tab, xy(9.2, -1.0), 2300ms)
  tab.click("Drop it")
  wait(3s)
  tab.press("space")
  wait_for_call(tab, "Belly flop")
  fly_home(tab)
  expect tab.texts(css("hgroup > *"))
    == ["Dawn · 2 dives · dropped a 0.6 kg perch", "Bram comes home with nothing"]
  expect tab.texts(css("h3")) == ["Belly flop"]
  tab.click("Dive 1")
  expect tab.texts(css("h3")) == ["Caught"]
  tab.click("Whole shift")
  expect tab.texts(css(".findings ol li")) == ["Caught", "Belly flop"]
}

test "a shift with no dives has its side view, and a key held at the landing is forgotten" {
  tab = open_lake()
  tab.key_down("left")
  fly_home(tab)
  expect tab.is_visible("There were no dives this shift. This is where the fish really were.")
  tab.press("enter")
  wait(3s)
  expect tab.texts(css(".tally dd")) == ["Morning", "0.0 kg", "← 5 m"]
}
