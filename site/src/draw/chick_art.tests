import test_tabs { BrowserTab, TestColor }
import ../testing/player { color_at, open_season }
import ../testing/seasons { dawn_after, season_after, second_dawn, second_day_after }

fn looks(season: Season) -> List<(Bool, Bool)> {
  (nestlings(season) else []).map(chick => (chick.is_begging, chick.is_drooping))
}

test "hungry chicks beg, weak ones droop, and those that are lost or flown aren't in the nest" {
  expect nestlings(Season(7)) is none
  expect looks(season_after([])) == List.filled(3, (false, false))
  expect looks(season_after([[1200, 1200]])) == [(false, false), (false, false), (true, true)]
  expect looks(season_after([[1200, 1200], [1700, 1700, 1600]])) == List.filled(2, (false, false))
  var season = season_after([[1500, 1500], [1500, 1500, 1500], [1700, 1700, 1700]])
  season.go_on(0)
  expect looks(season) == [(true, true)]
}

// How far above the nest the top of the middle chick's head is.
fn height_of_head(tab: BrowserTab) -> F64 {
  for step in reverse 0..50 {
    height = F64(step) * 0.02
    color = color_at(tab, nest_position + xy(0.06, height))
    if color == TestColor { r: 0xf0, g: 0xe6, b: 0xd2, a: 255 } { return height }
  }

  0.0
}

// At a size of 1, a head's top is 0.35 m up at rest, 0.43 m when it begs, and 0.23 m when it
// droops.
test "a chick is painted taller each day, stretching up when hungry and sunk when weak"
    with test_tabs {
  set_time_limit(240s)
  (season, height) = each(
    (second_day_after([(2200, 2200)]), 0.35 * 1.25),
    (second_dawn(), 0.43 * 1.25),
    (dawn_after([[1500, 1500]]), 0.43 * 1.6),
    (dawn_after([[1500, 1500], [1500, 1500, 1500]]), 0.43 * 1.95),
    (dawn_after([[]]), 0.23 * 1.6),
  )
  expect height_of_head(open_season(season)).is_near(height - 0.02, 0.045)
}
