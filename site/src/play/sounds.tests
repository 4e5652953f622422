import ../rules/nest { Nest, nest_position }
import ../rules/shift { put_bird_at }
import ../rules/vector { Vector, xy }
import ../testing/pilot { fly_to, steer_to, wait_until }
import ../testing/shifts { fish_at }

// What's heard as the shift moves on by one step.
fn sounds_of_step(edit shift: Shift, steer: Vector = Vector {}) -> List<Sound> {
  before = Beat(shift)
  shift.advance(0.01, steer)
  sounds_between(before, Beat(shift))
}

test "a belly flop is one rush and one splash, and a restless mate calls" {
  var shift = Shift(:dawn, Nest { patience: 13.0 }, []), heard = List<Sound>()
  before = Beat(shift)
  shift.aim(xy(5.0, -1.0))
  shift.fold()
  heard.extend(sounds_between(before, Beat(shift)))
  for _ in 0..400 { heard.extend(sounds_of_step(edit shift)) }
  expect heard == [:stoop, :splash, :call]
}

test "a perch that's brought home with one struggle is a grab, a thrash and a homecoming" {
  var shift = Shift(:dawn, Nest {}, [fish_at(:perch, 10.0, 1.0)])
  fly_to(edit shift, xy(7.0, 5.0))
  shift.aim(shift.lake.fish[0].position + xy(0.3, 0.0))
  shift.fold()
  wait_until(edit shift, now => now.bird.position.y <= 1.0)
  shift.swing_feet()
  wait_until(edit shift, now => now.bird.position.y <= -1.0)
  before = Beat(shift)
  shift.strike()
  var heard = sounds_between(before, Beat(shift))
  while not shift.is_over {
    homeward = steer_to(shift, nest_position)
    heard.extend(sounds_of_step(edit shift, steer: homeward))
  }

  expect shift.lake.ledger.entries.map(entry => entry.fate) == [:delivered]
  expect heard.filter(sound => sound != :wingbeat) == [:grab, :thrash, :homecoming]
}

test "a shift that ends with the loss of the last egg has no homecoming, even at the nest" {
  var shift = Shift(:dawn, Nest { young: 1, patience: 0.0, chill: 9.995 }, [])
  if each(true, false) { put_bird_at(edit shift, nest_position) }
  heard = sounds_of_step(edit shift)
  expect shift.is_over and shift.nest.young == 0 and not heard.has(:homecoming)
}
