import json
import test_tabs { BrowserTab, css, wait }
import ../rules/season { Season }
import ../testing/player { open_season, reload_and_carry_on }
import ../testing/seasons { season_after }

with test_tabs

// The pilot brings home eight pike and a trout, of 16.8 kg in all.
fn ending_with(last_share: Size) -> Season {
  season_after([[1500, 1500], [1500, 1500, 1500], [1700, 1700, 1700, last_share]])
}

// This watches a spot of bright sky for a whole circuit of 9 s. The picture fits 9 by 3.8 m.
fn sees_bird_pass(tab: BrowserTab) -> Bool {
  box = tab.bounding_box(css(".portrait"))
  meter = min(box.width / 9.0, box.height / 3.8)
  for _ in 0..90 {
    wait(100ms)
    color = tab.color_at(css(".portrait"), box.width / 2.0 + 1.1 * meter, box.height / 2.0 - meter)
    if color.r < 110 and color.b < 80 { return true }
  }

  false
}

test "the season's end has the fledglings flying, every catch by day, and who ate what" {
  set_time_limit(240s)
  tab = open_season(ending_with(800), width: 360, height: 740)
  tab.click("See the season")
  expect tab.texts(css("h2")) == ["Two chicks fledge"]
  expect tab.texts(css("dd"))[..4] == ["16.8 kg", "13,400 g", "3,400 g", "2 fledged, 16.8 kg"]
  expect tab.texts(css("td")).chunks(4).map(cells => cells.join(" | ")) == [
    "2 | 2.2 kg pike | Bram, dawn | delivered",
    "2 | 2.0 kg pike | Isla, morning | delivered",
    "3 | 1.9 kg pike | Bram, dawn | delivered",
    "3 | 1.8 kg pike | Isla, morning | delivered",
    "3 | 1.8 kg pike | Bram, noon | delivered",
    "4 | 2.1 kg pike | Bram, dawn | delivered",
    "4 | 2.0 kg pike | Isla, morning | delivered",
    "4 | 1.7 kg pike | Bram, noon | delivered",
    "4 | 1.3 kg trout | Isla, afternoon | delivered",
  ]
  expect tab.bounding_boxes(css("td")).all(box => box.x + box.width <= 340.0)
  expect sees_bird_pass(tab)
}

test "with none fledged, no bird flies" {
  set_time_limit(120s)
  tab = open_season(season_after([[], []]))
  tab.click("See the season")
  expect not sees_bird_pass(tab)
}

test "the best season has the most fledged, and then the most grams delivered" {
  set_time_limit(240s)
  (fledged, grams, best) = each(
    (1, 30_000, "2 fledged, 16.8 kg"),
    (2, 16_700, "2 fledged, 16.8 kg"),
    (2, 16_900, "2 fledged, 16.9 kg"),
    (3, 13_500, "3 fledged, 13.5 kg"),
  )
  tab = open_season(ending_with(800))
  settings = json.fill(`{"best_grams":9000,"best_season":{"fledged":?,"grams":?}}`, fledged, grams)
  tab.store(:local, "ospreys-shift", settings)
  tab.click("See the season")
  reload_and_carry_on(tab)
  expect tab.texts(css("dd"))[3..] == ["{best}", "9.0 kg"]
}
