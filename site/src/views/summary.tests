import test_tabs { BrowserTab, css, wait }
import ../rules/day { Day }
import ../rules/season { Season }
import ../rules/vector { xy }
import ../testing/pilot { fly_home, wait_until }
import ../testing/player { fly_home_by_pointer, hold_at, open_lake, open_season, wait_for_call }
import ../testing/seasons { fly_day, season_after }

with test_tabs

// `twin` is the same day, played without a page, which tells the test where the nearest perch is.
fn dive_at_nearest(tab: BrowserTab, twin: Day) {
  perch = twin.shift.lake.fish[0]
  hold_at(tab, perch.position + xy(perch.facing * 0.3, 0.0))
  tab.pointer_up()
}

test "a whole day ends with each catch listed once, and the best day is kept" {
  set_time_limit(480s)
  tab = open_lake(is_assisted: true)
  var twin = Day(7)
  for turn, button in [
    "Fly as Isla",
    "Fly as Bram",
    "Fly as Isla",
    "Fly as Bram",
    "See the day's catch",
  ] {
    dive_at_nearest(tab, twin)

    // At dusk the sun is behind the nest, so the bird's shadow gets there first.
    wait_for_call(tab, if twin.shift.hour == :dusk { "It bolted" } else { "Haul it home" })
    if turn == 1 {
      for _ in 0..2 { tab.press("x") }
    }

    fly_home_by_pointer(tab)
    tab.click(button)
    wait(300ms)
    fly_home(edit twin.shift)
    twin.change_over(0)
  }

  expect tab.texts(css("td")).chunks(3).map(cells => cells.join(" | ")) == [
    "0.6 kg perch | Bram, dawn | delivered",
    "0.5 kg perch | Isla, morning | dropped",
    "0.5 kg perch | Bram, noon | delivered",
    "0.5 kg perch | Isla, afternoon | delivered",
  ]
  expect tab.texts(css("h2")) == ["All three eggs hatch"]
  expect tab.texts(css("dd")) == ["1.6 kg", "5", "1.6 kg"]
  expect tab.texts(css("h2 + p"))[0].starts_with("A lean day.")

  expect tab.texts(css(".fortunes li"))
    == ["Ash", "Birch", "Cedar"].map(name => "{name} Hatched. Needs 1,000 g tomorrow.")

  tab.click("On to day 2")
  expect tab.texts(css("dd"))[..2] == ["Dawn", "0.0 kg"]
  tab.reload()
  tab.click("New season")
  tab.click("Discard it")
  wait(300ms)
  fly_home_by_pointer(tab)
  tab.click("Fly as Isla")
  wait(61s)
  expect tab.texts(css("h2")) == ["The eggs have gone cold"]
  tab.click("See the day's catch")
  expect tab.is_visible("No egg will hatch") and tab.is_visible("No fish were caught.")
  expect tab.texts(css("dd")) == ["0.0 kg", "0", "1.6 kg"]
  tab.click("See the season")
  expect tab.texts(css("h2")) == ["No chick fledges"]
  expect tab.texts(css("dd")) == ["0.0 kg", "0 g", "0 g", "0 fledged, 0.0 kg", "1.6 kg"]
  tab.click("Fly another season")
  expect tab.texts(css(".tally dd"))[..2] == ["Dawn", "0.0 kg"]
}

test "a feeding day's summary tells how each chick fared, and what it needs tomorrow" {
  set_time_limit(240s)
  (season, news, youngest, button) = each(
    (
      season_after([[1200, 1200]]),
      "One chick is weak",
      "Ate 400 of 1,000 g, and is weak. Needs 2,100 g tomorrow.",
      "On to day 3",
    ),
    (
      season_after([[1200, 1200], [1700, 1700, 1700]]),
      "Every chick is fed",
      "Ate 2,100 of 2,100 g, and is well again. Needs 2,000 g tomorrow.",
      "On to day 4",
    ),
    (
      season_after([[1200, 1200], [1700, 1700, 1600]]),
      "One chick is lost",
      "Ate 2,000 of 2,100 g, was short again, and is lost.",
      "On to day 4",
    ),
    (
      season_after([[1500, 1500], [1500, 1500, 1500], [1700, 1700, 1700, 900]]),
      "Every chick is fed",
      "Ate 2,000 of 2,000 g, and is well. Ready to fledge.",
      "See the season",
    ),
  )
  tab = open_season(season)
  expect tab.texts(css("h2")) == ["{news}"] and tab.is_visible(button)
  expect tab.texts(css(".fortunes li")).last() == "Cedar {youngest}"
}

test "after a day 1 with an egg lost and nothing delivered, two chicks hatch and nobody ate" {
  set_time_limit(120s)
  var season = Season(55)
  wait_until(edit season.shift(), shift => shift.nest.young == 2)
  fly_day(edit season)
  tab = open_season(season)
  expect tab.texts(css("h2, h2 + p"))
    == ["Two eggs hatch", "Nobody ate today. Aim well below the fish that you see."]
  expect tab.texts(css(".fortunes strong")) == ["Ash", "Birch"]
}

test "day 1's advice goes by the weight that was delivered" {
  (grams, start) = each(
    (400, "A lean day."),
    (3400, "A lean day."),
    (3500, "A good day's fishing."),
    (7900, "A good day's fishing."),
    (8000, "A feast."),
  )
  expect praise(grams).starts_with(start)
}

test "chicks that are short only on day 4 are weak, and don't fledge" {
  set_time_limit(120s)
  tab = open_season(season_after([[1500, 1500], [1500, 1500, 1500], [1700, 400]]))
  expect tab.texts(css("h2")) == ["Two chicks are weak"]
  expect tab.texts(css(".fortunes li")) == [
    "Ash Ate 2,000 of 2,000 g, and is well. Ready to fledge.",
    "Birch Ate 100 of 2,000 g, and is weak. It won't fledge.",
    "Cedar Ate 0 of 2,000 g, and is weak. It won't fledge.",
  ]
  tab.click("See the season")
  expect tab.texts(css("h2")) == ["One chick fledges"]
}
