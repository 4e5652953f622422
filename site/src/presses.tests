// Presses that the player didn't mean, or meant for the screen before.
import test_tabs { BrowserTab, css, role, wait }
import ./player { needs_shown, open_season }
import ./views/handover { delivering, slider }

with test_tabs

fn is_at_changeover(tab: BrowserTab) -> Bool { tab.is_visible(css(".side-view")) }

test "Escape leaves a changeover open at its share, and pauses the next shift" {
  set_time_limit(240s)
  tab = open_season(delivering(1300))
  tab.type(slider, "800")
  for _ in 0..3 { tab.press("escape") }
  expect is_at_changeover(tab)
  tab.set_frame_rate(1)
  wait(70s)
  expect is_at_changeover(tab) and tab.value(slider) == "800"
  tab.click("Fly as Isla")
  expect needs_shown(tab) == ["200 g", "1,000 g", "1,000 g"]
  expect tab.texts(role(:timer)) == ["Bram can sit for 35 s"]
  tab.press("escape")
  expect tab.is_visible("Fly on")
}
