import ../testing/generated { FishId }
import ../testing/pilot {
  bring_home, catch_again, catch_fish, fly_home, fly_with_fish, id_of, miss_fish, take_fish,
  wait_until,
}
import ../testing/seasons { needs }
import ../testing/shifts { drop_at }
import ./recap { whole_shift }
import ./vector { xy }

test "a good pilot can bring home a fish of each kind at every hour" {
  id = each(0, 4, 10)
  var day = Day(7), grams = 0
  for hour in Hour.all {
    expect day.shift.hour == hour
    grams += day.shift.lake.fish[id].grams
    for _ in 0..3 {
      if day.shift.lake.ledger.held is none { catch_fish(edit day.shift, id) }
    }

    fly_home(edit day.shift)
    expect day.grams() == grams
    day.change_over(0)
  }

  expect day.entries().size == 5 and day.shift.nest.young == 3 and day.next_hour() is none
}

test "a changeover waits for the bird, happens once, and brings no egg back" {
  var day = Day(7)
  day.change_over(0)
  wait_until(edit day.shift, shift => shift.nest.young == 2)
  fly_home(edit day.shift)
  day.change_over(0)
  day.change_over(0)
  expect day.shift.hour == :morning and day.shift.nest == Nest { young: 2, patience: 30.0 }
}

test "the day ends with the last egg" {
  var day = Day(7)
  wait_until(edit day.shift, shift => shift.is_over)
  day.change_over(0)
  expect day.shift.hour == :dawn and day.next_hour() is none
}

// On day 2, lake 55 has perch of 600, 500, 600 and 400 g, trout of 1,300, 1,000, 900 and 900 g, and
// pike of 2,000, 2,200 and 2,000 g.
fn second_day() -> Day { Day.feeding(55, 2, Brood()) }

fn deliver(edit day: Day, grams: Int) { bring_home(edit day.shift, id_of(day.shift, grams)) }

fn weights(day: Day) -> List<Int> { day.shift.lake.fish.map(fish => Int(fish.grams)) }

test "the share decides both what the chicks still need, and how long the bird sits" {
  var day = second_day()
  expect needs(day.brood) == [1000, 1000, 1000] and day.shift.nest.patience == 60.0
  deliver(edit day, 1300)
  expect day.largest_share() == 1300
  expect needs(day.brood_after(1300)) == [0, 700, 1000] and day.next_patience(1300) == 30.0
  day.change_over(800)
  expect needs(day.brood) == [200, 1000, 1000] and day.shift.nest.patience == 35.0
}

test "the bird eats what the chicks can't, and a dropped fish feeds nobody" {
  (is_dropped, share, left, patience) = each((false, 400, 0, 46.0), (true, 0, 400, 30.0))
  var day = second_day()
  for grams in [1300, 2200] {
    deliver(edit day, grams)
    day.change_over(1300)
  }

  expect day.shift.hour == :noon and needs(day.brood) == [0, 0, 400]
  take_fish(edit day.shift, id_of(day.shift, 2000))
  if is_dropped { day.shift.let_go() }
  fly_home(edit day.shift)
  expect day.largest_share() == share
  day.change_over(2000)
  expect needs(day.brood) == [0, 0, left] and day.shift.nest.patience == patience
}

fn after_dropping_pike_and_delivering_perch(take dawn: Day) -> Day {
  var day = dawn
  take_fish(edit day.shift, 5)
  day.shift.let_go()
  bring_home(edit day.shift, 0)
  day.change_over(0)
  day
}

test "a caught fish is gone until the next dawn, but day 1 is stocked for every shift" {
  morning = after_dropping_pike_and_delivering_perch(second_day())
  expect weights(morning) == [500, 1300, 600, 1000, 900, 400, 2200, 900, 2000]
  expect whole_shift(morning.shift).size == 9
  expect weights(Day.feeding(55, 3, morning.brood)).size == 11
  expect weights(after_dropping_pike_and_delivering_perch(Day(55))).size == 11
}

test "a dropped pike feeds nobody and isn't there in the morning, gone or still stunned" {
  is_gone = each(true, false)
  var day = second_day()
  take_fish(edit day.shift, 5)
  drop_at(edit day.shift, if is_gone { 21.0 } else { 4.0 })
  if is_gone {
    wait_until(edit day.shift, shift => not shift.lake.fish[5].is_stunned())
  }

  take_fish(edit day.shift, 0)
  expect day.shift.lake.fish[5].is_stunned() != is_gone
  fly_home(edit day.shift)
  expect day.entries().map(entry => (entry.fish.grams, entry.fate))
    == [(2000, :dropped), (600, :delivered)]
  expect day.largest_share() == 600
  day.change_over(2600)
  expect needs(day.brood) == [400, 1000, 1000]
  expect weights(day) == [500, 1300, 600, 1000, 900, 400, 2200, 900, 2000]
}

test "a pike that's caught again feeds the chicks once" {
  var day = second_day()
  take_fish(edit day.shift, 5)
  drop_at(edit day.shift, 21.0)
  catch_again(edit day.shift, 5)
  fly_home(edit day.shift)
  day.change_over(3000)
  expect day.entries().size == 1 and needs(day.brood) == [0, 0, 1000] and weights(day).size == 10
}

test "a fish that was scared off begins the next shift calm, in its usual water" {
  var day = second_day()
  homes = day.shift.lake.fish.map(fish => fish.home)
  miss_fish(edit day.shift, 0)
  fly_home(edit day.shift)
  expect day.shift.lake.fish.map(fish => fish.position) != homes
  day.change_over(0)
  expect day.shift.lake.fish.map(fish => fish.position) == homes
  expect not day.shift.lake.fish.any(fish => fish.is_fleeing())
}

test "a lake is always stocked in the same way, but differently on each day" (seed: u32) {
  dawns = [Day(seed)] + [2, 3, 4].map(number => Day.feeding(seed, number, Brood()))
  expect Day.feeding(seed, 3, Brood()) == dawns[2]
  for day in dawns {
    expect dawns.count(other => other.shift.lake.fish == day.shift.lake.fish) == 1
  }
}

// These figures were taken before a dropped fish had a second chance. Each is the grams so far, the
// length of the shift, and the sum of every swimming fish's distance and depth.
test "a day on which no fish is dropped plays as it always has" {
  var day = second_day()
  for (id, grams, seconds, spread) in [
    (0, 600, 14.66, 244.812996), (3, 1600, 15.46, 210.520212), (6, 3800, 24.68, 179.020858),
    (2, 4400, 13.51, 162.065069), (1, 5700, 13.55, 154.173678),
  ] {
    miss_fish(edit day.shift, id + 1)
    bring_home(edit day.shift, id)
    swimming = day.shift.lake.fish.filter(fish => not fish.is_caught)
    expect day.grams() == grams and day.shift.seconds().is_near(seconds, 1e-6)
    expect swimming.sum(fish => fish.position.x - fish.position.y).is_near(spread, 1e-6)
    day.change_over(0)
  }
}

// The mate can sit for 30 s, and the bird has a 1,300 g trout.
fn out_with_trout_until(seconds: F64) -> Day {
  var day = second_day()
  fly_home(edit day.shift)
  day.change_over(0)
  take_fish(edit day.shift, 2)
  fly_with_fish(edit day.shift, seconds)
  day
}

test "a bird that's home at 45 s has lost the youngest, and its fish goes to the other two" {
  var day = out_with_trout_until(41.0)
  fly_home(edit day.shift)
  expect day.shift.seconds().is_near(45.0, 2.0)
  day.change_over(1300)
  expect needs(day.brood) == [0, 700] and day.brood.chilled.map(chick => chick.name) == [:cedar]
  expect day.shift.nest.young == 2
}

test "a bird that's still out at 60 s has lost all three chicks, and its fish" {
  day = out_with_trout_until(61.0)
  expect day.shift.is_over and day.shift.seconds().is_near(60.0, 0.02) and day.next_hour() is none
  expect day.entries().map(entry => entry.fate) == [:dropped] and day.brood_now().chicks.is_empty()
}

type Axis = Int where -1 <= it <= 1

type Move =
  | steer(Axis, Axis, u8)
  | aim(i8, i8)
  | fold
  | feet
  | strike
  | let_go
  | hunt(FishId)
  | retrieve
  | home
  | swap

test "whatever the player does, the catches and the records match" (seed: u32, moves: List<Move>) {
  set_time_limit(120s)
  var day = Day(seed)
  for move in moves { make_move(edit day, move) }
  fly_home(edit day.shift)
  for shift in day.shifts() {
    catches = shift.dives.filter(dive => dive.verdict == :caught).filter_map(dive => dive.quarry)
    first_catches = catches.filter(quarry => not quarry.at_launch.is_caught)
    expect shift.lake.ledger.entries.map(entry => (entry.fish.id, entry.fish.grams)).sorted()
      == first_catches.map(quarry => (quarry.id, quarry.at_launch.grams)).sorted()
  }

  expect json.try_decode<Day>(json.encode(day)) == day
}

fn make_move(edit day: Day, move: Move) {
  match move {
    :steer(x, y, steps) => for _ in 0..steps { day.shift.advance(0.016, xy(F64(x), F64(y))) }
    :aim(x, y) => day.shift.aim(xy(F64(x), F64(y)))
    :fold => day.shift.fold()
    :feet => day.shift.swing_feet()
    :strike => day.shift.strike()
    :let_go => day.shift.let_go()
    :hunt(id) => catch_fish(edit day.shift, id)
    :retrieve => {
      day.shift.let_go()
      wait_until(edit day.shift, shift => not shift.lake.fish.any(fish => fish.is_falling()))
      if day.shift.lake.fish.find_where(fish => fish.is_stunned()) is some(id) {
        catch_again(edit day.shift, id)
      }
    }
    :home => fly_home(edit day.shift)
    :swap => day.change_over(0)
  }
}
