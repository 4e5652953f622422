import test_tabs { BrowserTab, css, role, wait }
import ../rules/vector { xy }
import ../testing/pilot { fly_with_fish, id_of, take_fish }
import ../testing/player {
  fly_home_by_pointer, hold_at, needs_shown, open_season, reload_and_carry_on, saved_season, slider,
  wait_for_call,
}
import ../testing/seasons { delivering, fly_shift, second_day_after }

with test_tabs

fn words(tab: BrowserTab) -> List<Text> { tab.texts(css("dialog footer p, .sharing span")) }

fn says_sitting(tab: BrowserTab, start: Str) -> Bool {
  words(tab).last() == "{start}. Each 100 g adds a second."
}

test "the share starts at the whole trout, and the screen follows it as it's lowered by keys" {
  set_time_limit(120s)
  tab = open_season(delivering(1300))
  expect tab.value(slider) == "1300" and words(tab)[0] == "The chicks' share: 1,300 g"
  expect needs_shown(tab) == ["0 g", "700 g", "1,000 g"]
  expect says_sitting(tab, "Bram eats 0 g, and can sit for 30 s")

  // An arrow that was flying the bird a moment ago changes nothing.
  tab.press("left")
  expect tab.value(slider) == "1300"
  for _ in 0..6 {
    if not tab.is_focused(slider) { tab.press("tab") }
  }

  for _ in 0..5 { tab.press("left") }
  expect words(tab)[0] == "The chicks' share: 800 g"
  expect needs_shown(tab) == ["200 g", "1,000 g", "1,000 g"]
  expect says_sitting(tab, "Bram eats 500 g, and can sit for 35 s")
  tab.press("enter")
  expect tab.texts(role(:timer)) == ["Bram can sit for 35 s"]
  expect needs_shown(tab) == ["200 g", "1,000 g", "1,000 g"]
}

test "a pointer can lower the share to nothing" {
  set_time_limit(120s)
  tab = open_season(delivering(1300))
  box = tab.bounding_box(slider)
  tab.point_at(slider, box.width - 6.0, box.height / 2.0)
  tab.pointer_down()
  tab.point_at(slider, 1.0, box.height / 2.0)
  tab.pointer_up()
  tab.click("Fly as Isla")
  expect tab.texts(role(:timer)) == ["Bram can sit for 43 s"]
  expect needs_shown(tab) == ["1,000 g", "1,000 g", "1,000 g"]
}

const hungry_at_noon: List<(Int, Size)> = [(1300, 1300), (2200, 1300)]

test "the share can't be raised beyond what the chicks need" {
  set_time_limit(120s)
  tab = open_season(delivering(2000, after: hungry_at_noon))
  tab.press_in(slider, "right")
  expect tab.value(slider) == "400" and needs_shown(tab) == ["0 g", "0 g", "0 g"]
  expect says_sitting(tab, "Bram eats 1,600 g, and can sit for 46 s")
}

test "there's no share to choose of a dropped fish, for full chicks, or at dusk" {
  set_time_limit(120s)
  var dropped = second_day_after(hungry_at_noon)
  take_fish(edit dropped.shift(), id_of(dropped.shift(), 2000))
  dropped.shift().let_go()
  fly_shift(edit dropped, 0)
  (season, wanted, last_need) = each(
    (
      dropped,
      [
        "There's nothing to share.",
        "Bram eats 0 g, and can sit for 30 s. Each 100 g adds a second.",
      ],
      "400 g",
    ),
    (
      delivering(600, after: hungry_at_noon + [(2000, 400)]),
      ["The chicks are full.", "Isla eats 600 g, and can sit for 36 s. Each 100 g adds a second."],
      "0 g",
    ),
    (
      delivering(600, after: hungry_at_noon + [(0, 0), (0, 0)]),
      ["At dusk the chicks get all that they can eat, which is 400 g.", "Bram eats 200 g."],
      "0 g",
    ),
  )
  tab = open_season(season)
  expect words(tab).join("|") == wanted.join("|") and tab.count(css("input")) == 0
  expect needs_shown(tab) == ["0 g", "0 g", "{last_need}"]
}

test "a chick that the shift has lost is named, and has no part in the sharing" {
  set_time_limit(120s)
  var season = second_day_after([(0, 0)])
  take_fish(edit season.shift(), 2)
  fly_with_fish(edit season.shift(), 41.0)
  fly_shift(edit season, 0)
  tab = open_season(season)
  expect tab.texts(css(".eyebrow")) == ["Morning · 1 dive · lost Cedar"]
  expect needs_shown(tab) == ["0 g", "700 g"]
}

test "a reload neither makes a share final nor serves it twice" {
  set_time_limit(240s)
  tab = open_season(delivering(1300))
  (before, findings) = (saved_season(tab), tab.texts(css(".findings dd")))
  tab.type(slider, "800")
  reload_and_carry_on(tab)
  expect tab.value(slider) == "1300" and saved_season(tab) == before
  expect findings.size == 4 and tab.texts(css(".findings dd")) == findings

  tab.type(slider, "800")
  tab.click("Fly as Isla")
  wait(300ms)
  perch = saved_season(tab).today.shift.lake.fish[0]
  hold_at(tab, perch.position + xy(perch.facing * 0.3, 0.0))
  tab.pointer_up()
  wait_for_call(tab, "Haul it home")
  reload_and_carry_on(tab)
  expect tab.texts(role(:timer)) == ["Bram can sit for 35 s"] and tab.count(css(".grip")) == 0
  expect needs_shown(tab) == ["200 g", "1,000 g", "1,000 g"]

  fly_home_by_pointer(tab)
  expect saved_season(tab).today.shift.lake.fish.map(fish => Int(fish.grams))
    == [600, 500, 600, 1000, 2000, 900, 400, 2200, 900, 2000]
  for button in ["Fly as Bram", "Fly as Isla", "Fly as Bram"] {
    tab.click(button)
    wait(300ms)
    fly_home_by_pointer(tab)
  }

  tab.click("See the day's catch")
  reload_and_carry_on(tab)
  expect tab.texts(css("td")) == ["1.3 kg trout", "Bram, dawn", "delivered"]
  expect tab.texts(css("dd")) == ["1.3 kg", "1", "1.3 kg"]
  expect tab.texts(css(".fortunes li"))[0]
    == "Ash Ate 800 of 1,000 g, and is weak. Needs 1,700 g tomorrow."
}
