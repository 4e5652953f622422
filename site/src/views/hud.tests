import test_tabs { css, role, wait }
import ../player { call, needs_shown, open_lake, open_season, speaks_of_eggs }
import ../rules/season { fly_shift, season_after, second_dawn }

with test_tabs

test "day 1's gauges give the day and the eggs, and no needs" {
  tab = open_lake()
  expect tab.texts(css(".tally dt"))[0] == "Day 1, shift 1 of 5"
  expect speaks_of_eggs(tab) and needs_shown(tab).is_empty()
}

test "a feeding day's gauges give the day and each chick's need, and fit a phone" {
  set_time_limit(120s)
  var season = season_after([[]])
  season.go_on(0)
  trout = season.shift().lake.fish[2].grams
  fly_shift(edit season, trout)
  season.go_on(700)
  tab = open_season(season, width: 360, height: 740)
  expect tab.texts(css(".tally dt"))[0] == "Day 3, shift 2 of 5"
  expect tab.texts(css(".needs small"))
    == ["Weak Ash needs", "Weak Birch needs", "Weak Cedar needs"]
  expect needs_shown(tab) == ["1,800 g", "2,500 g", "2,500 g"]
  for box in tab.bounding_boxes(css(".panel, .needs li")) {
    expect 0.0 <= box.x and box.x + box.width <= 360.0
  }
}

// The mate sits for 30 s after an empty shift, and the three chicks last 30 s more.
test "an uncovered nest loses its chicks youngest first, with never a word of eggs" {
  set_time_limit(480s)
  var season = second_dawn()
  fly_shift(edit season, 0)
  tab = open_season(season)
  expect not speaks_of_eggs(tab)
  tab.click("Fly as Isla")
  wait(32s)
  expect tab.texts(role(:timer)) == ["Bram has left! A chick is lost in 8 s"]
  expect call(tab) == "The chicks need you" and not speaks_of_eggs(tab)
  wait(13s)
  expect tab.texts(css(".needs small")) == ["Ash needs", "Birch needs"]
  tab.press("escape")
  expect not speaks_of_eggs(tab)
  tab.click("Fly on")
  wait(14700ms)
  tab.press("space")
  wait(3s)
  expect tab.texts(css("h2, h3")) == ["The chicks are lost to the cold", "Cut short"]
  expect tab.count(css(".side-view")) == 1 and not speaks_of_eggs(tab)

  tab.click("See the day's catch")
  expect tab.texts(css(".fortunes li"))
    == ["Ash", "Birch", "Cedar"].map(name => "{name} Ate 0 of 1,000 g, and was lost to the cold.")
  expect not speaks_of_eggs(tab)
  tab.click("See the season")
  expect tab.texts(css("h2")) == ["No chick fledges"] and not speaks_of_eggs(tab)
  tab.reload()
  expect tab.is_visible("Carry on") and not speaks_of_eggs(tab)
}
