import test_tabs { becomes_true, css, open_tab, role, wait }
import ../rules/vector { xy }
import ../testing/player { call, fly_home_by_pointer, hold_at, open_lake, wait_for_call }

with test_tabs

test "the clock waits for the player, who can start with Space" {
  tab = open_tab("/")
  wait(2s)
  tab.press("space")
  expect tab.texts(role(:timer)) == ["Isla can sit for 60 s"] and call(tab) == "Find a fish"
}

test "a pause stops the clock, and calls off a hover" {
  tab = open_lake()
  tab.key_down("space")
  expect call(tab) == "Aim below it"
  tab.press("escape")
  wait(5s)
  tab.click("Fly on")
  tab.key_up("space")
  expect tab.texts(role(:timer)) == ["Isla can sit for 60 s"] and call(tab) == "Find a fish"
}

test "leaving the tab pauses the game" {
  tab = open_lake()
  tab.hide()
  tab.show()
  expect tab.is_visible("Fly on")
}

test "Space still dives after the pause button has been used" {
  tab = open_lake()
  tab.click("Pause")
  tab.press("escape")
  tab.press("space")
  expect call(tab) == "Feet forward!" and not tab.is_visible("Fly on")
}

test "a touch that's interrupted starts no dive" {
  tab = open_lake()
  tab.finger_down(css(".lake"), 500.0, 560.0)
  expect call(tab) == "Aim below it"
  tab.cancel_touch()
  expect call(tab) == "Find a fish"
}

test "with help, aiming is all that a catch takes, and the choice is remembered" {
  tab = open_lake(is_assisted: true)
  hold_at(tab, xy(9.2, -1.0))
  tab.pointer_up()
  wait_for_call(tab, "Haul it home")
  tab.reload()
  expect tab.is_checked("Time feet and strike for me")
}

test "M mutes the sound, and it stays muted on the next visit" {
  tab = open_lake()
  expect tab.attribute("Mute", "aria-pressed") == "false"
  tab.press("m")
  tab.reload()
  tab.click("Carry on")
  expect tab.attribute("Mute", "aria-pressed") == "true"
}

test "with help, talons that stop just above the mark still catch the perch that's in reach" {
  set_time_limit(120s)
  tab = open_lake(is_assisted: true)

  // At 10 frames a second the steering lags, and leaves the bird 15 cm short of its place.
  tab.set_frame_rate(20)
  tab.point_at(css(".lake"), 576.0, 354.0)
  tab.pointer_down()
  wait(3s)
  tab.pointer_up()
  tab.point_at(css(".lake"), 828.0, 505.0)
  tab.pointer_down()
  tab.pointer_up()
  expect becomes_true(15s, () => call(tab) != "Diving…")
  expect call(tab) == "Haul it home" and tab.texts(css(".grip strong")) == ["0.6 kg perch"]
  fly_home_by_pointer(tab)
  expect tab.texts(css(".findings dd"))[1] == "1.01 m deep"
  expect tab.texts(css(".findings dd"))[3] == "0.97 m deep"
}
