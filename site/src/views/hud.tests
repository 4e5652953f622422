import test_tabs { css, role, wait }
import ../rules/nest { Nest }
import ../rules/shift { Shift, put_bird_at }
import ../rules/vector { xy }
import ../testing/pilot { dive_at, fly_with_fish, miss_fish, take_fish }
import ../testing/player {
  call, fly_home_by_pointer, hold_at, needs_shown, open_lake, open_season, open_shift,
  speaks_of_eggs, wait_for_call,
}
import ../testing/seasons { dawn_after, delivering, fly_shift, with_empty_lake }
import ../testing/shifts { drop_on_time, fish_at, short_of_pike, with_stunned }

with test_tabs

test "day 1's gauges give the day and the eggs, and no needs" {
  tab = open_lake()
  expect tab.texts(css(".tally dt"))[0] == "Day 1, shift 1 of 5"
  expect speaks_of_eggs(tab) and needs_shown(tab).is_empty()
}

test "a feeding day's gauges give the day and each chick's need, and fit a phone" {
  set_time_limit(120s)
  var season = dawn_after([[]])
  trout = season.shift().lake.fish[2].grams
  fly_shift(edit season, trout)
  season.go_on(700)
  tab = open_season(season, width: 360, height: 740)
  expect tab.texts(css(".tally dt"))[0] == "Day 3, shift 2 of 5"
  expect tab.texts(css(".needs small"))
    == ["Weak Ash needs", "Weak Birch needs", "Weak Cedar needs"]
  expect needs_shown(tab) == ["1,800 g", "2,500 g", "2,500 g"]
  for box in tab.bounding_boxes(css(".panel, .needs li")) {
    expect 0.0 <= box.x and box.x + box.width <= 360.0
  }
}

// The mate sits for 30 s after an empty shift, and the three chicks last 30 s more.
test "an uncovered nest loses its chicks youngest first, with never a word of eggs" {
  set_time_limit(480s)
  tab = open_season(delivering(0))
  expect not speaks_of_eggs(tab)
  tab.click("Fly as Isla")
  wait(32s)
  expect tab.texts(role(:timer)) == ["Bram has left! A chick is lost in 8 s"]
  expect call(tab) == "The chicks need you" and not speaks_of_eggs(tab)
  wait(13s)
  expect tab.texts(css(".needs small")) == ["Ash needs", "Birch needs"]
  tab.press("escape")
  expect not speaks_of_eggs(tab)
  tab.click("Fly on")
  wait(14700ms)
  tab.press("space")
  wait(3s)
  expect tab.texts(css("h2, h3")) == ["The chicks are lost to the cold", "Cut short"]
  expect tab.count(css(".side-view")) == 1 and not speaks_of_eggs(tab)

  tab.click("See the day's catch")
  expect tab.texts(css(".fortunes li"))
    == ["Ash", "Birch", "Cedar"].map(name => "{name} Ate 0 of 1,000 g, and was lost to the cold.")
  expect not speaks_of_eggs(tab)
  tab.click("See the season")
  expect tab.texts(css("h2")) == ["No chick fledges"] and not speaks_of_eggs(tab)
  tab.reload()
  expect tab.is_visible("Carry on") and not speaks_of_eggs(tab)
}

test "the prompt names a stunned trout and counts its seconds, but not during a hover" {
  set_time_limit(240s)
  tab = open_shift(with_stunned(:trout), at_second: 22.5)
  expect call(tab) == "Stunned trout: 8 s"
  tab.key_down("space")
  expect call(tab) == "Aim below it"
  tab.press("x")
  tab.key_up("space")
  wait(7400ms)
  expect call(tab) == "Stunned trout: 1 s"
  wait(300ms)
  expect call(tab) == "The lake is empty"
}

test "of two stunned fish the prompt names the one with less time, which a pause stops" {
  set_time_limit(240s)
  var shift = Shift(:dawn, Nest {}, [fish_at(:trout, 22.0, 1.5), fish_at(:perch, 10.0, 1.0)])
  drop_on_time(edit shift, 1, 12.0, 10.0)
  drop_on_time(edit shift, 0, 20.0, 17.0)
  tab = open_shift(shift, at_second: 18.5)
  expect call(tab) == "Stunned perch: 2 s"
  tab.press("escape")
  expect tab.has_text(css(".tips"), "lies stunned for 10 seconds")
  tab.set_frame_rate(1)
  wait(1m)
  tab.set_frame_rate(10)
  wait(1s)
  tab.click("Fly on")
  expect call(tab) == "Stunned perch: 2 s"
  wait(3s)
  expect call(tab) == "Stunned trout: 6 s"
}

test "a warning about the nest comes before a stunned fish" {
  set_time_limit(120s)
  var shift = Shift(:dawn, Nest { patience: 30.0 }, [fish_at(:perch, 10.0, 1.0)])
  drop_on_time(edit shift, 0, 12.0, 17.0)
  tab = open_shift(shift, at_second: 19.5)
  expect call(tab) == "Stunned perch: 8 s"
  wait(1s)
  expect call(tab) == "The eggs need you"
}

test "the verdict on a miss stays beside the stunned fish's seconds" {
  set_time_limit(120s)
  var shift = with_stunned(:trout)
  dive_at(edit shift, xy(12.0, -1.2))
  tab = open_shift(shift, at_second: 23.5)
  expect call(tab) == "Stunned trout: 7 s"
  expect tab.texts(css(".coach span"))
    == ["Too deep. Your talons had gone past it when they closed."]
}

test "a perch that's dropped, dived at again and brought home is listed only as delivered" {
  set_time_limit(240s)
  tab = open_lake(is_assisted: true)
  hold_at(tab, xy(9.2, -1.0))
  tab.pointer_up()
  wait_for_call(tab, "It's thrashing!")
  tab.press("x")
  wait_for_call(tab, "Stunned perch: 10 s")
  wait_for_call(tab, "Stunned perch: 8 s")
  tab.key_down("space")
  tab.key_down("up")
  wait(400ms)
  for key in ["up", "space"] { tab.key_up(key) }
  wait_for_call(tab, "Haul it home")
  expect tab.texts(css(".grip strong")) == ["0.6 kg perch"]
  fly_home_by_pointer(tab)
  expect tab.texts(css(".eyebrow, h2")) == ["Dawn · 2 dives", "Bram brings home a 0.6 kg perch"]
}

test "the advice for a dive that fell short speaks of the feet only if the player times them" {
  set_time_limit(120s)
  shift = short_of_pike()
  tab = open_shift(shift, at_second: shift.seconds() + 0.3)
  (is_assisted, advice) = each(
    (true, "You ran out of speed. Fold from higher up."),
    (false, "You ran out of speed. Fold from higher up, or swing your feet later."),
  )
  if not is_assisted {
    for button in ["Pause", "Time feet and strike for me", "Fly on"] { tab.click(button) }
  }

  expect tab.texts(css(".coach > *")) == ["Fell short", "{advice}"]
  tab.key_down("left")
  wait(2500ms)
  tab.key_up("left")
  fly_home_by_pointer(tab)
  expect tab.texts(css(".findings > :is(h3, p)")) == ["Fell short", "{advice}"]
}

test "a lake that has been fished empty says so, until the nest needs its warning" {
  set_time_limit(240s)
  tab = open_season(with_empty_lake())
  expect tab.texts(css(".coach > *")) == ["The lake is empty", "Fly back to the nest."]
  tab.press("up")
  expect tab.texts(css(".coach > *")) == ["The lake is empty", "Fly back to the nest."]
  tab.press("space")
  wait_for_call(tab, "Empty water")
  wait_for_call(tab, "The lake is empty")
  wait_for_call(tab, "The chicks need you")
}

// A perch tenses 2.2 s after it's caught, and the page takes 0.3 s to open.
test "a limp perch is hauled home until it's 3 m from the shore, and a tense one comes first" {
  set_time_limit(240s)
  (x, wanted) = each((3.1, "Haul it home"), (2.9, "Land on the nest"))
  patience = each(60.0, 10.0)
  var shift = Shift(:dawn, Nest { patience }, [fish_at(:perch, 14.0, 1.0)])
  take_fish(edit shift, 0)
  fly_with_fish(edit shift, shift.seconds() + 1.7 - shift.grip.seconds)
  put_bird_at(edit shift, xy(x, 5.5))
  tab = open_shift(shift)
  expect call(tab) == wanted and tab.count(css(".coach.urgent")) == 0
  wait(400ms)
  expect call(tab) == "It's thrashing!" and tab.count(css(".coach.urgent")) == 1
  expect tab.count(css(".nest-gauge.urgent")) == if patience == 10.0 { 1 } else { 0 }
  expect tab.texts(role(:timer))[0].starts_with("Isla can sit for")
}

test "the verdict on a miss is shown until 6 seconds after the fold" {
  set_time_limit(120s)
  (since_fold, wanted) = each((5.9, "Too shallow"), (6.1, "Find a fish"))
  var shift = Shift(:dawn, Nest {}, [fish_at(:perch, 10.0, 1.0)])
  miss_fish(edit shift, 0)
  tab = open_shift(shift, at_second: shift.dives[0].launch.surface.seconds + since_fold)
  expect call(tab) == wanted
}
