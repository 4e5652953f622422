// Presses that the player didn't mean, or meant for the screen before.
import test_tabs { BrowserTab, css, role, wait }
import ./player { needs_shown, open_season, saved_season }
import ./views/handover { delivering, slider }

with test_tabs

fn is_at_changeover(tab: BrowserTab) -> Bool { tab.is_visible(css(".side-view")) }

test "Escape leaves a changeover open at its share, and pauses the next shift" {
  set_time_limit(240s)
  tab = open_season(delivering(1300))
  tab.type(slider, "800")
  for _ in 0..3 { tab.press("escape") }
  expect is_at_changeover(tab) and tab.is_focused(slider)
  tab.set_frame_rate(1)
  wait(70s)
  expect is_at_changeover(tab) and tab.value(slider) == "800"
  tab.click("Fly as Isla")
  expect needs_shown(tab) == ["200 g", "1,000 g", "1,000 g"]
  expect tab.texts(role(:timer)) == ["Bram can sit for 35 s"]
  tab.press("escape")
  expect tab.is_visible("Fly on")
}

// Presses and lets go of one key, which repeats for as long as it's held.
fn hold_key(tab: BrowserTab, key: Str, repeats: Int = 2) {
  tab.key_down(key)
  for _ in 0..repeats {
    wait(100ms)
    tab.key_repeat(key)
  }

  tab.key_up(key)
}

// Presses wherever the pointer is, even if that's no longer on the same thing.
fn click_again(tab: BrowserTab) {
  tab.pointer_down()
  tab.pointer_up()
}

// The parts of a changeover that can be clicked without going on, each of which moves the focus.
type Part = heading | dive_tab | picture | share | outside

fn click_part(tab: BrowserTab, part: Part) {
  match part {
    :heading => tab.click(css("h2"))
    :dive_tab => tab.click("Whole lake")
    :picture => tab.click(css(".side-view"))
    :share => tab.click(slider)
    :outside => {
      tab.point_at(css("dialog"), -20.0, 100.0)
      click_again(tab)
    }
  }
}

test "wherever the focus is, no key but Enter ends a changeover or makes its share final" {
  set_time_limit(240s)
  tab = open_season(delivering(1300))
  tab.set_frame_rate(1)
  before = saved_season(tab)
  click_part(tab, each(Part.all))
  for key in [
    "escape", "escape", "escape", "space", "backspace", "delete", "home", "end", "pageup",
    "pagedown", "left", "right", "up", "down", "w", "a", "s", "d", "x", "m", "tab", "escape",
  ] {
    hold_key(tab, key, repeats: 1)
    expect is_at_changeover(tab) and saved_season(tab) == before
  }

  // This is what a phone's Back button sends.
  tab.fire_event(css("dialog"), "cancel")
  tab.type(slider, "800")
  tab.click("Fly as Isla")
  expect needs_shown(tab) == ["200 g", "1,000 g", "1,000 g"]
}

test "Enter on Carry on, held or pressed twice, leaves the changeover open" {
  set_time_limit(120s)
  tab = open_season(delivering(1300))
  tab.reload()
  if each("held", "twice") == "held" {
    hold_key(tab, "enter", repeats: 20)
  } else {
    tab.press("enter")
    wait(100ms)
    tab.press("enter")
  }

  expect is_at_changeover(tab) and tab.value(slider) == "1300"
  wait(1s)
  tab.press("enter")
  expect tab.texts(css(".tally dd"))[0] == "Morning"
}
