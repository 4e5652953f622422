import ../testing/pilot { catch_fish, dive_at, fly_home, fly_to, miss_fish, wait_until }
import ../testing/shifts { fish_at, four_misses_at_one_perch }
import ./day { Day }
import ./nest { Nest }
import ./species { Species }
import ./vector { xy }

fn three_fish() -> Shift {
  Shift(:dawn, Nest {}, [
    fish_at(:pike, 32.0, 2.0), fish_at(:perch, 10.0, 1.0), fish_at(:trout, 24.0, 1.5),
  ])
}

fn kinds(fish: [Fish]) -> List<Species> { fish.map(one => one.species) }

test "a dive into empty water shows the nearest fish, and not the first" {
  var shift = three_fish()
  fly_to(edit shift, xy(20.0, 5.0))
  trout = shift.lake.fish[2]
  dive_at(edit shift, xy(20.0, -1.0))
  expect shift.dives[0].verdict == :no_fish and featured_fish(shift.dives[0]) == trout
}

test "a fish that has been caught is shown where it was dived at, and never swimming on" {
  var shift = three_fish()
  catch_fish(edit shift, 1)
  shift.let_go()
  wait_until(edit shift, now => not now.lake.ledger.entries.is_empty())
  fly_to(edit shift, xy(11.0, 5.0))
  dive_at(edit shift, xy(11.0, -1.0))
  fly_home(edit shift)
  expect shift.dives.map(dive => dive.verdict) == [:caught, :no_fish]
  expect kinds(whole_shift(shift)) == [:pike, :perch, :trout]
  expect whole_shift(shift)[1] == shift.dives[0].launch.fish[1]
}

test "a perch that's dived at four times is shown once, where it was at the fourth fold" {
  shift = four_misses_at_one_perch()
  expect whole_shift(shift) == [shift.dives[3].launch.fish[0]]
  expect imaged(shift.dives).map(quarry => some(quarry)) == [shift.dives[3].quarry]
  places = shift.dives.map(dive => dive.launch.fish[0].position)
  expect rings(shift.dives) == [0, 1, 2].map(at => Ring { place: places[at], next: places[at + 1] })
}

// Fish 3 is a perch, and fish 6 is a trout.
fn perch_caught_at_second_try() -> Shift {
  var shift = Day(7).shift
  miss_fish(edit shift, 3)
  miss_fish(edit shift, 6)
  catch_fish(edit shift, 3)
  fly_home(edit shift)
  expect shift.dives.map(dive => dive.quarry?.id) == [3, 6, 3]
  expect shift.lake.ledger.entries.map(entry => (entry.fish.id, entry.fate)) == [(3, :delivered)]
  shift
}

test "a full lake is shown with its 11 fish, though one was missed and then caught" {
  shift = perch_caught_at_second_try()
  expect whole_shift(shift).size == 11
  (first, third) = (shift.dives[0].launch.fish[3], shift.dives[2].launch.fish[3])
  expect whole_shift(shift)[3] == third
  expect whole_shift(shift)[6] == shift.dives[1].launch.fish[6]
  expect rings(shift.dives) == [Ring { place: first.position, next: third.position }]
  expect imaged(shift.dives).map(quarry => quarry.id) == [6, 3]
}

test "a fish has no pale image if the latest dive was only nearest to it" {
  var shift = Shift(:dawn, Nest {}, [fish_at(:perch, 14.0, 1.0)])
  miss_fish(edit shift, 0)
  fly_to(edit shift, xy(30.0, 5.0))
  dive_at(edit shift, xy(30.0, -1.0))
  expect shift.dives.map(dive => dive.verdict) == [:above, :no_fish]
  expect whole_shift(shift) == shift.dives[1].launch.fish and imaged(shift.dives).is_empty()
  expect rings(shift.dives).map(ring => ring.place) == [shift.dives[0].launch.fish[0].position]
}
