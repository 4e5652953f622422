import ../rules/nest { Nest }
import ../rules/vector { Vector, xy }

test "a belly flop is one rush and one splash, and a restless mate calls" {
  var shift = Shift(:dawn, Nest { patience: 13.0 }, []), heard = List<Sound>()
  var before = Beat(shift)
  shift.aim(xy(5.0, -1.0))
  shift.fold()
  for _ in 0..400 {
    shift.advance(0.01, Vector {})
    heard.extend(sounds_between(before, Beat(shift)))
    before = Beat(shift)
  }

  expect heard == [:stoop, :splash, :call]
}
