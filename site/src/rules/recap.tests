import ./nest { Nest }
import ./pilot { catch_fish, dive_at, fish_at, fly_home, fly_to }
import ./species { Species }
import ./vector { xy }

fn three_fish() -> Shift {
  Shift(:dawn, Nest {}, [
    fish_at(:pike, 32.0, 2.0), fish_at(:perch, 10.0, 1.0), fish_at(:trout, 24.0, 1.5),
  ])
}

fn kinds(fish: [Fish]) -> List<Species> { fish.map(one => one.species) }

test "a dive into empty water shows the nearest fish, and not the first" {
  var shift = three_fish()
  fly_to(edit shift, xy(20.0, 5.0))
  trout = shift.lake.fish[2]
  dive_at(edit shift, xy(20.0, -1.0))
  expect shift.dives[0].verdict == :no_fish and featured_fish(shift.dives[0]) == trout
}

test "a fish that has been caught is shown where it was dived at, and never swimming on" {
  var shift = three_fish()
  catch_fish(edit shift, 1)
  shift.let_go()
  fly_to(edit shift, xy(11.0, 5.0))
  dive_at(edit shift, xy(11.0, -1.0))
  fly_home(edit shift)
  expect shift.dives.map(dive => dive.verdict) == [:caught, :no_fish]
  expect kinds(whole_shift(shift)) == [:perch, :trout, :pike]
  expect whole_shift(shift)[0] == shift.dives[0].launch.fish[1]
}
