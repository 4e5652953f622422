// The scene behind the title, in which the bird drifts to and fro over a trout.
import ../rules/fish { Fish }
import ../rules/nest { Nest }
import ../rules/shift { Shift }
import ../rules/species { Species }
import ../rules/vector { Vector, xy }

fn swimmer(species: Species, home: Vector, heading: F64) -> Fish {
  Fish { species, grams: species.lightest, home, position: home, heading, facing: heading }
}

pub fn new_preview() -> Shift {
  fish = [
    swimmer(:trout, xy(6.0, -1.9), 1.0), swimmer(:pike, xy(13.0, -2.1), -1.0),
    swimmer(:perch, xy(14.0, -1.0), 1.0),
  ]
  Shift(:dawn, Nest { patience: F64.infinity() }, fish)
}

pub fn advance_preview(edit shift: Shift, seconds: F64) {
  goal = xy(4.8 + 2.0 * (shift.seconds() * 0.6).sin(), 3.9)
  shift.advance(seconds, (goal - shift.bird.position).limited_to(0.4))
}

test "the preview can be left running" {
  var shift = new_preview()
  for _ in 0..3000 { advance_preview(edit shift, 0.125) }
  expect not shift.is_over and shift.nest.is_covered()
}

test "the trout in the preview turns at the shore, and swims out again" {
  var shift = new_preview(), farthest = 0.0
  for _ in 0..160 { advance_preview(edit shift, 0.125) }
  for _ in 0..160 {
    advance_preview(edit shift, 0.125)
    farthest = max(farthest, shift.lake.fish[0].position.x)
  }

  expect farthest > 8.0
}
