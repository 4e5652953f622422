// Steps that the page tests share. They play in a window where a meter is 60 pixels.
import json
import test_tabs { BrowserTab, TestColor, becomes_true, css, open_blank_tab, wait }
import ../rules/season { Season }
import ../rules/shift { Shift }
import ../rules/vector { Vector, xy }
import ./pilot { run_clock_to }
import ./seasons { season_with }

pub const season_key = "ospreys-shift-season"
pub const slider = "The chicks' share"

// A desktop's window, a narrow one and two short ones.
pub const windows = [(1200, 660), (360, 560), (667, 300), (740, 300)]

pub fn open_title(has_touch: Bool = false) -> BrowserTab {
  tab = open_blank_tab()
  if has_touch { tab.add_touch_screen() }
  tab.resize(1200, 660)
  tab.set_frame_rate(10)
  tab.set_reduced_motion(true)
  tab.visit("/?lake=7")
  tab
}

pub fn open_lake(is_assisted: Bool = false) -> BrowserTab {
  tab = open_title()
  if is_assisted { tab.click("Time feet and strike for me") }
  tab.click("Take the dawn shift")
  wait(300ms)
  tab
}

// Carries on a season that was played without a page, with help for the feet and the strike.
pub fn open_season(
  season: Season,
  width: Int = 1200,
  height: Int = 660,
  has_touch: Bool = false,
) -> BrowserTab {
  tab = open_title(has_touch: has_touch)
  tab.click("Time feet and strike for me")
  tab.resize(width, height)
  carry_on_with(tab, season)
  tab
}

pub fn open_on_phone(season: Season, size: (Int, Int)) -> BrowserTab {
  open_season(season, width: size.0, height: size.1, has_touch: true)
}

// The same for a shift of day 1. With `at_second`, it has run that long once the page is open,
// which takes 0.3 s.
pub fn open_shift(take shift: Shift, at_second: F64? = none) -> BrowserTab {
  if at_second is some(seconds) { run_clock_to(edit shift, seconds - 0.3) }
  open_season(season_with(shift))
}

pub fn carry_on_with(tab: BrowserTab, season: Season) {
  tab.store(:local, season_key, json.encode(season))
  reload_and_carry_on(tab)
}

pub fn reload_and_carry_on(tab: BrowserTab) {
  tab.reload()
  tab.click("Carry on")
  wait(300ms)
}

pub fn saved_season(tab: BrowserTab) -> Season {
  json.try_decode<Season>(tab.stored(:local, season_key) else "") else panic("no season is saved")
}

// While the bird is near the nest, the top left corner of the canvas is at (-3.6, 7.4).
fn pixel_of(place: Vector) -> Vector { xy(place.x + 3.6, 7.4 - place.y) * 60.0 }

pub fn color_at(tab: BrowserTab, place: Vector) -> TestColor {
  tab.color_at(css(".lake"), pixel_of(place).x, pixel_of(place).y)
}

pub fn hold_at(tab: BrowserTab, place: Vector) {
  tab.point_at(css(".lake"), pixel_of(place).x, pixel_of(place).y)
  tab.pointer_down()
}

pub fn is_at_changeover(tab: BrowserTab) -> Bool { tab.is_visible(css(".side-view")) }

pub fn needs_shown(tab: BrowserTab) -> List<Text> { tab.texts(css(".needs strong")) }

// Labels that are only read out count too.
pub fn speaks_of_eggs(tab: BrowserTab) -> Bool {
  tab.screen().lower_ascii().contains("egg") or tab.count(css("[aria-label*=egg]")) > 0
}

pub fn call(tab: BrowserTab) -> Text { tab.texts(css(".coach strong")).join("") }

pub fn wait_for_call(tab: BrowserTab, wanted: Str) {
  expect becomes_true(15s, () => call(tab) == wanted)
}

// Dives by the pointer, and strikes after `plunge` has passed since the feet came forward.
pub fn dive_by_hand(tab: BrowserTab, mark: Vector, plunge: Duration) {
  hold_at(tab, mark)
  tab.pointer_up()
  wait(2s)
  tab.press("space")
  wait(plunge)
  tab.press("space")
}

pub fn fly_home_by_pointer(tab: BrowserTab) {
  hold_at(tab, xy(-0.8, 3.4))
  expect becomes_true(30s, () => tab.count(css(".side-view")) == 1)
  tab.pointer_up()
}

// This works in a window of any size, for a bird that's a few meters from the nest.
pub fn fly_home_by_keys(tab: BrowserTab) {
  tab.key_down("left")
  tab.key_down("down")
  wait(2s)
  tab.key_up("down")
  tab.key_down("up")
  expect becomes_true(10s, () => tab.count(css(".side-view")) == 1)
  for key in ["left", "up"] { tab.key_up(key) }
}
