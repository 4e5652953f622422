import ./pilot { catch_fish, fly_home, wait_until }
import ./vector { xy }

test "a good pilot can bring home a fish of each kind at every hour" {
  id = each(0, 4, 10)
  var day = Day(7), grams = 0
  for hour in Hour.all {
    expect day.shift.hour == hour
    grams += day.shift.lake.fish[id].grams
    for _ in 0..3 {
      if day.shift.lake.ledger.held is none { catch_fish(edit day.shift, id) }
    }

    fly_home(edit day.shift)
    expect day.grams() == grams
    day.change_over()
  }

  expect day.entries().size == 5 and day.shift.nest.young == 3 and day.next_hour() is none
}

test "a changeover waits for the bird, happens once, and brings no egg back" {
  var day = Day(7)
  day.change_over()
  wait_until(edit day.shift, shift => shift.nest.young == 2)
  fly_home(edit day.shift)
  day.change_over()
  day.change_over()
  expect day.shift.hour == :morning and day.shift.nest == Nest { young: 2, patience: 30.0 }
}

test "the day ends with the last egg" {
  var day = Day(7)
  wait_until(edit day.shift, shift => shift.is_over)
  day.change_over()
  expect day.shift.hour == :dawn and day.next_hour() is none
}

type Axis = Int where -1 <= it <= 1
type FishId = Int where 0 <= it <= 10

type Move =
  | steer(Axis, Axis, u8)
  | aim(i8, i8)
  | fold
  | feet
  | strike
  | let_go
  | hunt(FishId)
  | home
  | swap

test "whatever the player does, the catches and the records match" (seed: u32, moves: List<Move>) {
  set_time_limit(120s)
  var day = Day(seed)
  for move in moves { make_move(edit day, move) }
  fly_home(edit day.shift)
  catches = day.shifts().sum(shift => shift.dives.count(dive => dive.verdict == :caught))
  expect day.entries().size == catches
}

fn make_move(edit day: Day, move: Move) {
  match move {
    :steer(x, y, steps) => for _ in 0..steps { day.shift.advance(0.016, xy(F64(x), F64(y))) }
    :aim(x, y) => day.shift.aim(xy(F64(x), F64(y)))
    :fold => day.shift.fold()
    :feet => day.shift.swing_feet()
    :strike => day.shift.strike()
    :let_go => day.shift.let_go()
    :hunt(id) => catch_fish(edit day.shift, id)
    :home => fly_home(edit day.shift)
    :swap => day.change_over()
  }
}
