// README.md's first catch, followed step by step. A newcomer takes a while to aim, and the fish
// swim on.
import test_tabs { css, wait }
import ./rules/day { Day }
import ./rules/shift { Shift }
import ./rules/species { Species }
import ./rules/vector { Vector, xy }
import ./testing/pilot { dive_with_help, run_clock_to }
import ./testing/player { call, fly_home_by_pointer, hold_at, open_title, wait_for_call }

fn first_shift_at(seconds: F64) -> Shift {
  var shift = Day(7).shift
  run_clock_to(edit shift, seconds)
  shift
}

// Under the nose of the nearest fish, and half as deep again as it looks.
fn advised_mark(shift: Shift) -> Vector {
  seen = shift.glimpses().min_by(glimpse => glimpse.image.x) else panic("the lake has fish")
  xy(seen.image.x + seen.facing * seen.species.length / 2.0, seen.image.y * 1.5)
}

test "the advised mark catches a perch, however much of the first 45 seconds the aiming takes" {
  shift = first_shift_at(F64(each(1..=45)))
  expect dive_with_help(shift, advised_mark(shift)).lake.ledger.held?.species == Species.perch
}

// Two perch cross near the nest, and after 3 seconds the lighter one is the nearer.
test "README's steps bring home a first fish" with test_tabs {
  set_time_limit(120s)
  tab = open_title()
  tab.click("Time feet and strike for me")
  tab.click("Take the dawn shift")
  wait(2s)
  hold_at(tab, advised_mark(first_shift_at(3.0)))
  wait(1s)
  expect call(tab) == "Aim below it"
  tab.pointer_up()
  wait_for_call(tab, "Haul it home")
  fly_home_by_pointer(tab)
  expect tab.texts(css("h2, h3")) == ["Bram brings home a 0.4 kg perch", "Caught"]
}
