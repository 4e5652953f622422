import ../testing/pilot { dive_at, fly_to, run_clock_to, wait_until }
import ../testing/shifts { after_falling_perch, fish_at, with_stunned }
import ./hours { Hour }
import ./nest { Nest }
import ./shift { Shift }

// The trout has swum to about x = 11 by the time that the bird is in place.
fn over_trout(hour: Hour, x: F64) -> Shift {
  var shift = Shift(hour, Nest {}, [fish_at(:trout, 10.0, 1.5)])
  fly_to(edit shift, xy(x, 4.5))
  shift
}

fn true_place(shift: Shift) -> Vector { shift.lake.fish[0].position + xy(0.3, 0.0) }
fn verdicts(shift: Shift) -> List<Verdict> { shift.dives.map(dive => dive.verdict) }

test "a strike at the image closes above the fish" {
  var shift = over_trout(:dawn, 11.0)
  image = shift.glimpses()[0].image
  dive_at(edit shift, image)
  expect verdicts(shift) == [:above] and shift.lake.ledger.held is none
  quarry = shift.dives[0].quarry else panic("the dive has no quarry")
  expect quarry.image == image and quarry.at_launch.position.y == -1.5
}

test "a strike catches at the true place, and is told how it missed anywhere else" {
  (error, verdict) = each(
    (xy(0.0, 0.0), Verdict.caught),
    (xy(0.0, -0.5), Verdict.below),
    (xy(-1.0, 0.0), Verdict.wide),
    (xy(5.0, 0.0), Verdict.no_fish),
  )
  var shift = over_trout(:dawn, 11.0)
  dive_at(edit shift, true_place(shift) + error)
  expect verdicts(shift) == [verdict]
  expect (shift.lake.ledger.held is not none) == (verdict == :caught)
}

test "a strike that comes too early misses, even with the mark right on the fish" {
  var shift = over_trout(:dawn, 11.0)
  shift.aim(true_place(shift))
  shift.fold()
  wait_until(edit shift, now => now.bird.position.y < 1.0)
  shift.swing_feet()
  wait_until(edit shift, now => now.bird.position.y < -1.0)
  shift.strike()
  expect verdicts(shift) == [:above] and shift.lake.ledger.held is none
}

test "at noon the shadow gives away a dive from overhead, but not a slanting one" {
  var overhead = over_trout(:noon, 11.0), slanting = over_trout(:noon, 7.0)
  dive_at(edit overhead, true_place(overhead))
  dive_at(edit slanting, true_place(slanting))
  expect verdicts(overhead) == [:spooked(:shadow)] and verdicts(slanting) == [:caught]
}

test "feet that come forward too early stop the plunge short, and too late is a belly flop" {
  var early = over_trout(:dawn, 11.0), late = over_trout(:dawn, 11.0)
  dive_at(edit early, true_place(early), feet_height: 4.0)
  dive_at(edit late, true_place(late), feet_height: -1.0)
  expect verdicts(early) == [:fell_short] and verdicts(late) == [:belly_flop]
}

// Talons that pass right by the trout bring their shadow with them.
test "talons can't close in the air, and catch nothing if they never close" {
  (error, verdict, cause) = each(
    (xy(-1.0, 0.0), Verdict.no_strike, Cause.splash),
    (xy(0.0, 0.0), Verdict.no_strike, Cause.shadow),
  )
  var shift = over_trout(:dawn, 11.0)
  shift.aim(true_place(shift) + error)
  shift.fold()
  wait_until(edit shift, now => now.bird.position.y < 1.0)
  shift.swing_feet()
  shift.strike()
  wait_until(edit shift, now => now.bird.motion == :flying)
  expect verdicts(shift) == [verdict] and shift.lake.ledger.held is none
  expect shift.lake.fish[0].fright?.cause == cause
}

// The bird hovers 5.4 m up, `short` meters short of the fish, and aims just ahead of it.
fn folding_at(hour: Hour, fish: Fish, short: F64) -> Shift {
  var shift = Shift(hour, Nest {}, [fish])
  for _ in 0..3 {
    fly_to(edit shift, xy(shift.lake.fish[0].position.x - short, 5.4))
  }

  shift.aim(true_place(shift))
  shift.fold()
  wait_until(edit shift, now => now.bird.position.y <= 1.0)
  shift.swing_feet()
  shift
}

fn finish_without_striking(edit shift: Shift) {
  wait_until(edit shift, now => now.bird.motion == :flying)
}

test "talons that pass within reach and never close are no strike, though the fish then bolts" {
  var shift = folding_at(:dawn, fish_at(:trout, 14.0, 1.5), 3.5)
  finish_without_striking(edit shift)
  expect verdicts(shift) == [:no_strike]
  expect shift.dives[0].quarry?.at_end.fright?.has_bolted() == true
}

test "a fish that's gone before the talons get there has bolted, though they never close" {
  var shift = folding_at(:noon, fish_at(:perch, 14.0, 0.9), 0.0)
  finish_without_striking(edit shift)
  expect verdicts(shift) == [:spooked(:shadow)]
}

test "a fish that was within reach has still bolted, if the talons close too late" {
  var shift = folding_at(:dawn, fish_at(:trout, 14.0, 1.5), 3.5)
  wait_until(edit shift, now => now.lake.fish[0].fright?.has_bolted() == true)
  expect shift.reached == [0]
  shift.strike()
  expect verdicts(shift) == [:spooked(:shadow)]
}

// The second dive is so slow that its shadow gets to the trout well before it could.
test "having been within reach in one dive counts for nothing in the next" {
  var shift = folding_at(:dawn, fish_at(:trout, 14.0, 1.5), 3.5)
  finish_without_striking(edit shift)
  for _ in 0..3 { fly_to(edit shift, xy(shift.lake.fish[0].position.x, 4.5)) }
  dive_at(edit shift, true_place(shift), feet_height: 4.0)
  expect verdicts(shift) == [:no_strike, :spooked(:shadow)]
}

test "only the fish that a dive was after makes it no strike, even when it's cut short" {
  (reached, finish, verdict) = each(
    (0, Finish.cut_short, Verdict.no_strike),
    (1, Finish.cut_short, Verdict.cut_short),
    (1, Finish.never_closed, Verdict.fell_short),
  )
  fish = [fish_at(:pike, 10.0, 2.0), fish_at(:perch, 10.0, 0.9)]
  from = xy(10.0, 5.0)
  launch = Launch { from, eye: from, mark: fish[0].position, surface: Surface {}, fish }
  expect Dive(launch, finish, xy(10.0, -1.0), fish, [reached]).verdict == verdict
}

test "a dive at a stunned fish is too late if that's gone on the way, and at nothing after that" {
  (fold_at, verdict) =
    each((28.0, Verdict.caught), (29.7, Verdict.too_late), (30.1, Verdict.no_fish))
  var shift = with_stunned(:trout)
  run_clock_to(edit shift, fold_at)
  dive_at(edit shift, xy(12.0, -0.5))
  expect verdicts(shift) == [:caught, verdict]
  if shift.dives[1].quarry is some(quarry) { expect quarry.at_end.position == xy(12.0, -0.5) }
}

// So slow a plunge is spent at 0.6 m.
test "a dive can be after a fish that's still falling, and records it in the air" {
  (depth, verdict) = each((0.5, Verdict.caught), (0.8, Verdict.no_strike))
  shift = after_falling_perch(depth)
  expect verdicts(shift) == [:caught, verdict]
  quarry = shift.dives[1].quarry else panic("the dive has no quarry")
  expect quarry.at_launch.position == shift.dives[1].launch.from
  expect quarry.image == quarry.at_launch.position and quarry.at_end.position.y == -0.5
}

test "a mark is kept in the water, and within the bird's slant" {
  expect reachable_mark(xy(20.0, 4.0), xy(21.0, 3.0)) == xy(21.0, -0.3)
  expect reachable_mark(xy(20.0, 4.0), xy(0.0, -1.0)) == xy(13.5, -1.0)
  expect reachable_mark(xy(3.0, 4.0), xy(-2.0, -1.0)) == xy(1.5, -1.0)
  expect reachable_mark(xy(38.0, 4.0), xy(41.0, -1.0)) == xy(39.0, -1.0)
}
