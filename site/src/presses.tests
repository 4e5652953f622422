// Presses that the player didn't mean, or meant for the screen before.
import json
import test_tabs { BrowserTab, becomes_true, css, role, wait }
import ./rules/season { Season }
import ./rules/vector { xy }
import ./testing/pilot { wait_until }
import ./testing/player {
  call, fly_home_by_keys, fly_home_by_pointer, hold_at, is_at_changeover, needs_shown, open_lake,
  open_on_phone, open_season, open_title, saved_season, season_key, slider, windows,
}
import ./testing/seasons { delivering, season_after, second_dawn }

with test_tabs

test "Escape leaves a changeover open at its share, and pauses the next shift" {
  set_time_limit(240s)
  tab = open_season(delivering(1300))
  tab.type(slider, "800")
  for _ in 0..3 { tab.press("escape") }
  expect is_at_changeover(tab) and tab.is_focused(slider)
  tab.set_frame_rate(1)
  wait(70s)
  expect is_at_changeover(tab) and tab.value(slider) == "800"
  tab.click("Fly as Isla")
  expect needs_shown(tab) == ["200 g", "1,000 g", "1,000 g"]
  expect tab.texts(role(:timer)) == ["Bram can sit for 35 s"]
  tab.press("escape")
  expect tab.is_visible("Fly on")
}

// Presses and lets go of one key, which repeats for as long as it's held.
fn hold_key(tab: BrowserTab, key: Str, repeats: Int = 2) {
  tab.key_down(key)
  for _ in 0..repeats {
    wait(100ms)
    tab.key_repeat(key)
  }

  tab.key_up(key)
}

fn click_at_pointer(tab: BrowserTab) {
  tab.pointer_down()
  tab.pointer_up()
}

// The parts of a changeover that can be clicked without going on, each of which moves the focus.
type Part = heading | dive_tab | picture | share | outside

fn click_part(tab: BrowserTab, part: Part) {
  match part {
    :heading => tab.click(css("h2"))
    :dive_tab => tab.click("Whole lake")
    :picture => tab.click(css(".side-view"))
    :share => tab.click(slider)
    :outside => {
      tab.point_at(css("dialog"), -20.0, 100.0)
      click_at_pointer(tab)
    }
  }
}

fn expect_keys_leave_changeover_open(tab: BrowserTab) {
  tab.set_frame_rate(1)
  before = saved_season(tab)
  for key in [
    "escape", "escape", "escape", "space", "backspace", "delete", "home", "end", "pageup",
    "pagedown", "left", "right", "up", "down", "w", "a", "s", "d", "x", "m", "tab", "escape",
  ] {
    hold_key(tab, key, repeats: 1)
    expect is_at_changeover(tab) and saved_season(tab) == before
  }
}

test "in any window, no key that was meant for the bird ends the changeover that it lands at" {
  set_time_limit(240s)
  tab = open_lake()
  if each("pointer", "keys") == "pointer" {
    fly_home_by_pointer(tab)
  } else {
    (width, height) = each(windows)
    tab.resize(width, height)
    fly_home_by_keys(tab)
  }

  tab.press("space")
  expect is_at_changeover(tab)
  expect_keys_leave_changeover_open(tab)
}

test "wherever the focus is, no key but Enter ends a changeover or makes its share final" {
  set_time_limit(240s)
  tab = open_season(delivering(1300))
  click_part(tab, each(Part.all))
  expect_keys_leave_changeover_open(tab)

  // This is what a phone's Back button sends.
  tab.fire_event(css("dialog"), "cancel")
  tab.type(slider, "800")
  tab.click("Fly as Isla")
  expect needs_shown(tab) == ["200 g", "1,000 g", "1,000 g"]
}

test "Enter on Carry on, held or pressed twice, leaves the changeover open" {
  set_time_limit(120s)
  tab = open_season(delivering(1300))
  tab.reload()
  if each("held", "twice") == "held" {
    hold_key(tab, "enter", repeats: 20)
  } else {
    tab.press("enter")
    wait(100ms)
    tab.press("enter")
  }

  expect is_at_changeover(tab) and tab.value(slider) == "1300"
  wait(1s)
  tab.press("enter")
  expect tab.texts(css(".tally dd"))[0] == "Morning"
}

// Each button that leads to another screen, with the headline that's there.
table Way       | button: Str           | leads_to: Str {
  begin         | "Take the dawn shift" | "Find a fish"
  to_shift      | "Carry on"            | "Find a fish"
  to_changeover | "Carry on"            | "Bram brings home a 1.3 kg trout"
  to_summary    | "Carry on"            | "All three eggs hatch"
  ask           | "New season"          | "Discard your season?"
  discard       | "Discard it"          | "Find a fish"
  pause         | "Pause"               | "Paused"
  resume        | "Fly on"              | "Find a fish"
  change_over   | "Fly as Isla"         | "Find a fish"
  end_day       | "See the day's catch" | "All three chicks are lost"
  next_day      | "On to day 2"         | "Find a fish"
  end_season    | "See the season"      | "No chick fledges"
  start_again   | "Fly another season"  | "Find a fish"
}

fn last_changeover() -> Season {
  var season = second_dawn()
  wait_until(edit season.shift(), shift => shift.is_over)
  season
}

fn season_before(way: Way) -> Season? {
  match way {
    :begin => none
    :to_shift | :ask | :discard | :pause | :resume => second_dawn()
    :to_changeover | :change_over => delivering(1300)
    :to_summary | :next_day => season_after([])
    :end_day => last_changeover()
    :end_season | :start_again => season_after([[], []])
  }
}

// Opens the screen that has that button, and lets a second pass.
fn open_before(way: Way) -> BrowserTab {
  tab = open_title()
  tab.store(:local, season_key, season_before(way).map(season => json.encode(season)))
  tab.reload()
  earlier: List<Text> = match way {
    :begin | :to_shift | :to_changeover | :to_summary | :ask => []
    :discard => ["New season"]
    :pause | :change_over | :end_day | :next_day | :end_season => ["Carry on"]
    :resume => ["Carry on", "Pause"]
    :start_again => ["Carry on", "See the season"]
  }

  for button in earlier {
    tab.click(button)
    wait(1s)
  }

  tab
}

// Which screen is showing, and how far the season has got.
fn progress(tab: BrowserTab) -> (List<Text>, Text?) {
  (tab.texts(css("h1, h2, .coach strong")), tab.stored(:local, season_key))
}

test "on any button, a held Enter does no more than its first press did" {
  set_time_limit(240s)
  way = each(Way.all)
  tab = open_before(way)
  before = progress(tab)
  tab.focus(way.button)
  tab.key_down("enter")
  after = progress(tab)
  expect after != before
  for _ in 0..3 {
    wait(300ms)
    tab.key_repeat("enter")
    expect progress(tab) == after
  }
}

test "Enter that's held as the bird lands doesn't go on, and a fresh press does" {
  set_time_limit(120s)
  tab = open_lake()
  tab.key_down("enter")
  fly_home_by_pointer(tab)
  tab.key_repeat("enter")
  tab.key_up("enter")
  expect is_at_changeover(tab)
  tab.press("enter")
  expect tab.texts(css(".tally dd"))[0] == "Morning"
}

test "wherever the focus is, Enter goes on at the chosen share, unless it's a quick second press" {
  set_time_limit(240s)
  tab = open_before(:to_changeover)
  tab.press("enter")
  click_part(tab, each(Part.all))
  share = tab.value(slider).to_int() else panic("the share isn't a number")
  wait(450ms)
  tab.press("enter")
  expect is_at_changeover(tab)
  wait(50ms)
  tab.press("enter")
  expect saved_season(tab).today.brood.chicks_ate() == share and not is_at_changeover(tab)
}

fn expect_no_dive(tab: BrowserTab, time: Duration) {
  expect call(tab) == "Find a fish"
  expect not becomes_true(time, () => call(tab) != "Find a fish")
}

test "a double click on Fly as Isla or Fly on starts no dive, and a later click does" {
  set_time_limit(120s)
  way = each(Way.change_over, Way.resume)
  tab = open_before(way)
  tab.double_click(way.button)
  expect_no_dive(tab, each(1s, 5s))
  hold_at(tab, xy(4.0, -1.0))
  tab.pointer_up()
  expect call(tab) == "Feet forward!"
}

fn tap_lake(tab: BrowserTab, x: F64, y: F64) {
  tab.finger_down(css(".lake"), x, y)
  tab.finger_up()
}

test "a double tap on Fly as Isla starts no dive, and a later tap does" {
  set_time_limit(120s)
  tab = open_on_phone(delivering(1300), (390, 664))
  tab.focus("Fly as Isla")
  button = tab.bounding_box("Fly as Isla")
  tab.tap("Fly as Isla")
  wait(150ms)

  // A finger never comes down twice on quite the same spot.
  (x, y) = (button.x + button.width / 2.0 + 15.0, button.y + button.height / 2.0 - 15.0)
  tap_lake(tab, x, y)
  expect_no_dive(tab, each(1s, 5s))
  tap_lake(tab, x, y)
  expect call(tab) == "Diving…"
}

// Held for a second, a press on the water would hover, and one on the sky would fly the bird off.
fn expect_second_press_ignored(tab: BrowserTab) {
  wait(450ms)
  tab.pointer_down()
  wait(1s)
  tab.pointer_up()
  expect progress(tab).0 == ["Find a fish"] and tab.texts(css(".tally dd"))[2] == "← 5 m"
}

test "on any button, a double click does no more than its first click did" {
  set_time_limit(240s)
  way = each(Way.all)
  tab = open_before(way)
  if way.leads_to == "Find a fish" {
    tab.click(way.button)
    expect_second_press_ignored(tab)
  } else {
    tab.double_click(way.button)
    expect progress(tab).0.last() == way.leads_to
  }
}

test "a double click outside the pause only resumes the flight" {
  set_time_limit(120s)
  tab = open_before(:resume)
  tab.point_at(css("dialog"), -50.0, tab.bounding_box(css("dialog")).height - 20.0)
  click_at_pointer(tab)
  expect_second_press_ignored(tab)
}

test "a press is a fresh one if it's half a second later, somewhere else, or after a key" {
  set_time_limit(120s)
  tab = open_before(:resume)
  button = tab.bounding_box("Fly on")
  (by_key, delay, aside) = each((false, 500ms, 0.0), (false, 0s, -100.0), (true, 0s, 0.0))
  if by_key { tab.press("enter") } else { tab.click("Fly on") }
  wait(delay)
  tab.point_at(css(".lake"), button.x + button.width / 2.0 + aside, button.y + button.height / 2.0)
  tab.pointer_down()
  expect call(tab) == "Aim below it"
}
