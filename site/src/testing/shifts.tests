// Shifts that the tests start from, and the fish to stock one with.
import ../rules/fish { Fish }
import ../rules/nest { Nest }
import ../rules/shift { Shift, put_bird_at }
import ../rules/species { Grams, Species }
import ../rules/vector { xy }
import ./pilot {
  catch_fish, dive_at, dive_with_help, fly_home, fly_to, fly_with_fish, miss_fish, take_fish,
  wait_until,
}

// It's the heaviest of its kind, unless it's given `grams`.
pub fn fish_at(species: Species, x: F64, depth: F64, grams: Grams? = none) -> Fish {
  Fish { species, grams: grams else species.heaviest, home: xy(x, -depth), position: xy(x, -depth) }
}

// The bird has just caught the lake's only fish, 30 m out.
pub fn holding(species: Species) -> Shift {
  var shift = Shift(:dawn, Nest {}, [fish_at(species, 30.0, species.deepest)])
  catch_fish(edit shift, 0)
  expect shift.lake.ledger.held?.species == species
  shift
}

// Lets the fish in the talons fall straight down from 5.5 m, and waits until it has come down.
pub fn drop_at(edit shift: Shift, x: F64) {
  put_bird_at(edit shift, xy(x, 5.5))
  shift.let_go()
  wait_until(edit shift, now => not now.lake.fish.any(fish => fish.is_falling()))
}

// Catches a fish, and has it come down at `x`, `seconds` into the shift.
pub fn drop_on_time(edit shift: Shift, id: Int, x: F64, seconds: F64) {
  take_fish(edit shift, id)
  fly_with_fish(edit shift, seconds - 1.005)
  drop_at(edit shift, x)
  expect shift.seconds().is_near(seconds, 0.011)
}

// The lake's only fish has just come down 12 m from the near shore, 20 s into a dawn shift.
pub fn with_stunned(species: Species) -> Shift {
  var shift = Shift(:dawn, Nest {}, [fish_at(species, 14.0, species.deepest)])
  drop_on_time(edit shift, 0, 12.0, 20.0)
  shift
}

// The bird lets a perch go from 5 m up and folds at once. Its early feet let the perch land first.
pub fn after_falling_perch(depth: F64) -> Shift {
  var shift = Shift(:dawn, Nest {}, [fish_at(:perch, 14.0, 1.0)])
  take_fish(edit shift, 0)
  fly_to(edit shift, xy(12.0, 5.0))
  shift.let_go()
  dive_at(edit shift, xy(shift.bird.position.x, -depth), feet_height: 4.0)
  shift
}

pub fn four_misses_at_one_perch() -> Shift {
  var shift = Shift(:dawn, Nest {}, [fish_at(:perch, 14.0, 1.0)])
  for _ in 0..4 { miss_fish(edit shift, 0) }
  fly_home(edit shift)
  expect shift.dives.map(dive => dive.quarry?.id) == [0, 0, 0, 0]
  expect shift.lake.ledger.entries.is_empty()
  shift
}

// The bird hovers `height` meters over the lake's only fish.
pub fn above_fish(species: Species, depth: F64, height: F64) -> Shift {
  var shift = Shift(:dawn, Nest {}, [fish_at(species, 14.0, depth)])
  for _ in 0..3 {
    fly_to(edit shift, xy(shift.lake.fish[0].position.x, height))
  }

  shift
}

pub fn short_of_pike() -> Shift {
  shift = above_fish(:pike, 2.3, 2.0)
  dive_with_help(shift, shift.lake.fish[0].position)
}
