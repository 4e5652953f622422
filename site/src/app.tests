import test_tabs { wait }
import ./player { color_at, hold_at, open_lake }
import ./rules/day { Day }
import ./rules/pilot { wait_until }
import ./rules/vector { xy }

with test_tabs

test "a fish is painted where it appears, and not where it is" {
  tab = open_lake()
  wait(1s)
  var shift = Day(7).shift
  wait_until(edit shift, now => now.seconds() >= 1.0)
  expect color_at(tab, shift.glimpses()[2].image).r > 130
  expect color_at(tab, shift.lake.fish[2].position).r < 90
}

test "holding the water paints the mark under the pointer" {
  tab = open_lake()
  expect color_at(tab, xy(4.0, -1.5)).r < 90
  hold_at(tab, xy(4.0, -1.5))
  wait(300ms)
  expect color_at(tab, xy(4.0, -1.5)).r > 200
}
