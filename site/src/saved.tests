import test_tabs { BrowserTab, css, role, wait }
import ./rules/vector { xy }
import ./testing/pilot { dive_at, fly_to }
import ./testing/player {
  carry_on_with, fly_home_by_pointer, hold_at, open_lake, open_season, open_title,
  reload_and_carry_on, saved_season, season_key, wait_for_call,
}
import ./testing/seasons { delivering, fly_shift, season_after, second_dawn }

with test_tabs

fn whereabouts(tab: BrowserTab) -> List<Text> { tab.texts(css("#whereabouts")) }

test "a finished shift outlasts a reload, with its changeover, and one under way starts afresh" {
  set_time_limit(240s)
  tab = open_lake(is_assisted: true)
  hold_at(tab, xy(9.2, -1.0))
  tab.pointer_up()
  wait_for_call(tab, "Haul it home")
  tab.reload()
  expect whereabouts(tab) == ["Day 1, dawn"] and saved_season(tab) == Season(7)

  tab.click("Carry on")
  wait(300ms)
  hold_at(tab, xy(9.2, -1.0))
  tab.pointer_up()
  wait_for_call(tab, "Haul it home")
  fly_home_by_pointer(tab)
  changeover = tab.screen()
  tab.reload()
  expect whereabouts(tab) == ["Day 1, dawn, at the changeover"]
  tab.click("Carry on")
  expect tab.screen() == changeover and tab.is_visible("Bram brings home a 0.6 kg perch")

  tab.click("Fly as Isla")
  wait(3s)
  reload_and_carry_on(tab)
  expect tab.texts(role(:timer)) == ["Bram can sit for 36 s"]
  expect tab.texts(css(".tally dd"))[..2] == ["Morning", "0.6 kg"]
}

test "carrying on returns to a summary, or to the season's end" {
  set_time_limit(120s)
  tab = open_season(season_after([[], []]))
  tab.press("escape")
  expect whereabouts(tab) == ["Day 3, dusk, at the day's summary"]
  tab.click("Carry on")
  expect tab.texts(css("h2")) == ["All three chicks are lost"]
  tab.click("See the season")
  reload_and_carry_on(tab)
  expect tab.texts(css("h2")) == ["No chick fledges"]
}

test "a new season asks before it discards the old one" {
  set_time_limit(120s)
  tab = open_season(second_dawn())
  tab.reload()
  tab.click("New season")
  tab.click("Keep it")
  expect whereabouts(tab) == ["Day 2, dawn"] and saved_season(tab) == second_dawn()
  tab.click("New season")
  tab.click("Discard it")
  expect tab.texts(role(:timer)) == ["Isla can sit for 60 s"] and saved_season(tab) == Season(7)
}

// This was saved before a dropped fish had a second chance. One of the lake's two perch was still
// falling as the bird landed, and had been recorded as it was let go.
const saved_mid_fall: [u8] = embed "saved_mid_fall.json"

test "an older save with a fish in mid-fall carries on, and that fish is recorded once" {
  set_time_limit(120s)
  tab = open_title()
  tab.store(:local, season_key, saved_mid_fall.utf8_lossy())
  reload_and_carry_on(tab)
  expect tab.texts(css(".eyebrow")) == ["Dawn · 1 dive · dropped a 0.6 kg perch"]
  tab.click("Fly as Isla")
  morning = saved_season(tab).today
  expect morning.entries().size == 1 and morning.shift.lake.fish.map(fish => fish.grams) == [500]
}

// A season whose record has a fish that's still in the lake.
fn forged_season() -> Text {
  json.encode(delivering(1300)).replace(`"is_caught":true`, `"is_caught":false`)
}

test "with no season that can be read, the settings and the best day are still kept" {
  set_time_limit(240s)
  whole = json.encode(second_dawn())
  text: Text? = each(
    none,
    "{whole.first_bytes(whole.size / 2)}",
    whole.replace(`"number":2`, `"number":3`),
    whole.replace(`"parents_ate":0`, `"parents_ate":100`),
    forged_season(),
  )
  tab = open_title()
  tab.store(:local, "ospreys-shift", `{"is_assisted":true,"is_muted":true,"best_grams":4200}`)
  tab.store(:local, season_key, text)
  tab.reload()
  expect not tab.is_visible("Carry on") and tab.is_checked("Time feet and strike for me")
  tab.click("Take the dawn shift")
  expect tab.attribute("Mute", "aria-pressed") == "true" and saved_season(tab) == Season(7)

  carry_on_with(tab, season_after([]))
  expect tab.texts(css("dd")).last() == "4.2 kg"
}

test "a tab that falls behind another goes back to the title, and can't undo its shift" {
  set_time_limit(120s)
  (first, second) = (open_season(delivering(1300)), open_title())
  second.click("Carry on")
  second.click("Fly as Isla")
  wait(300ms)
  expect whereabouts(first) == ["Day 2, morning"] and not first.is_visible("Fly as Isla")
  expect saved_season(first).today.grams() == 1300 and second.count(role(:timer)) == 1
}

test "a browser that can't save still plays the season" {
  set_time_limit(120s)
  tab = open_season(season_after([]))
  tab.set_storage_full(true)
  tab.click("On to day 2")
  expect tab.texts(role(:timer)) == ["Isla can sit for 60 s"]
}

// Day 2 at its last changeover, with as many dives as there's time for in each shift.
fn crowded_day() -> Season {
  var played = second_dawn()
  for _ in 0..5 {
    played.go_on(0)
    fly_to(edit played.shift(), xy(7.0, 2.0))
    while played.shift().nest.chill < 6.0 {
      played.shift().advance(0.01, xy(0.0, 1.0))
      if played.shift().can_aim() {
        dive_at(edit played.shift(), xy(7.0, -0.3), feet_height: -1.0)
      }
    }

    fly_shift(edit played, 0)
  }

  played
}

test "a day that's crowded with dives fits in the browser's storage, and can be carried on" {
  set_time_limit(240s)
  played = crowded_day()
  dives = played.today.shifts().sum(shift => shift.dives.size)
  expect dives > 150 and json.encode(played).size < 1_000_000
  tab = open_season(played)
  tab.click("See the day's catch")
  reload_and_carry_on(tab)
  expect tab.texts(css("dd"))[1] == "{dives}"
}
