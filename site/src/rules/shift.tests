import ../testing/pilot {
  catch_again, dive_at, fly_home, fly_with_fish, run_clock_to, take_fish, wait_until,
}
import ../testing/shifts { drop_at, fish_at, holding, with_stunned }
import ./dive { Verdict }
import ./frights { Cause, Splash }
import ./species { Species }

// This is for other test files, which can't write a shift's fields.
pub fn put_bird_at(edit shift: Shift, place: Vector) { shift.bird = Osprey { position: place } }

fn fly(edit shift: Shift, seconds: F64, steer: Vector = Vector {}) {
  for _ in 0..(seconds * 50.0).to_int_clamped() { shift.advance(0.02, steer) }
}

test "flying back to the nest ends the shift, and stops its clock" {
  var shift = Shift(:dawn, Nest {}, [])
  fly(edit shift, 1.0)
  expect not shift.is_over
  fly(edit shift, 5.0, steer: xy(-1.0, -0.4))
  expect shift.is_over and shift.nest.young == 3 and shift.seconds() < 3.0
}

test "once the mate has left, an egg is lost every ten seconds" {
  var shift = Shift(:dawn, Nest { patience: 5.0 }, [])
  fly(edit shift, 4.5)
  expect shift.nest.is_covered()
  fly(edit shift, 10.0)
  expect not shift.nest.is_covered() and shift.nest.young == 3
  fly(edit shift, 1.0)
  expect shift.nest.young == 2 and not shift.is_over
  fly(edit shift, 20.0)
  expect shift.nest.young == 0 and shift.is_over
}

test "the afternoon's waves push an image sideways, much more than the dawn's" {
  expect widest_sway(:dawn) < 0.025 and widest_sway(:afternoon) > 0.06
}

fn widest_sway(hour: Hour) -> F64 {
  var shift = Shift(hour, Nest {}, [fish_at(:pike, 8.0, 2.0)]), widest = 0.0
  for _ in 0..50 {
    fly(edit shift, 0.1)
    widest = max(widest, (shift.glimpses()[0].image.x - shift.lake.fish[0].position.x).abs())
  }

  widest
}

fn fates(shift: Shift) -> List<Fate> { shift.lake.ledger.entries.map(entry => entry.fate) }

test "the biggest pike gets home if the bird glides whenever it thrashes" {
  var shift = holding(:pike)
  fly_home(edit shift)
  expect fates(shift) == [:delivered] and shift.seconds() < 30.0
}

test "beating through every struggle loses a pike, but not a perch" {
  var pike = holding(:pike), perch = holding(:perch)
  fly_home(edit pike, is_careful: false)
  fly_home(edit perch, is_careful: false)
  expect fates(pike) == [:dropped] and fates(perch) == [:delivered]
}

test "a fish that's left dragging in the water gets away" {
  var shift = holding(:pike)
  fly(edit shift, 12.0)
  expect shift.lake.ledger.held is none and shift.lake.fish[0].is_stunned()
  fly(edit shift, 10.0)
  expect fates(shift) == [:dropped]
}

test "a fish that's let go twice is recorded once, and splashes where it lands" {
  var shift = holding(:perch)
  fly(edit shift, 2.0, steer: xy(0.0, 1.0))
  shift.let_go()
  shift.let_go()
  expect fates(shift) == [] and shift.lake.splashes.is_empty()
  fly(edit shift, 1.2)
  expect not shift.lake.fish[0].is_falling() and shift.lake.splashes.size == 1
  fly_home(edit shift)
  expect fates(shift) == [:dropped]
}

test "a laden bird can't dive" {
  var shift = holding(:perch)
  fly(edit shift, 2.0, steer: xy(0.0, 1.0))
  shift.aim(xy(30.0, -1.0))
  expect shift.bird.motion == :flying
}

// The bird is flying home with a perch, and is a millimeter short of the nest's edge.
fn about_to_land() -> Shift {
  var shift = holding(:perch)
  shift.bird = Osprey { position: nest_position + xy(1.201, 0.0), velocity: xy(-3.0, 0.0) }
  shift
}

test "a fish is delivered at the edge of the nest, and not before" {
  var shift = about_to_land()
  shift.advance(0.0001, xy(-1.0, 0.0))
  expect fates(shift) == [] and not shift.is_over
  shift.advance(0.001, xy(-1.0, 0.0))
  expect fates(shift) == [:delivered] and shift.is_over
}

test "a fish that reaches the nest just as the grip gives out is delivered" {
  var shift = about_to_land()
  shift.grip = Grip { hold: 1e-6, seconds: 3.0 }
  expect shift.struggle() == Struggle.thrashing
  shift.advance(0.01, xy(-1.0, 0.0))
  expect fates(shift) == [:delivered]
}

test "a fish that reaches the nest just as the last egg is lost is delivered" {
  var shift = about_to_land()
  shift.nest = Nest { young: 1, patience: 0.0, chill: 9.999 }
  shift.advance(0.01, xy(-1.0, 0.0))
  expect fates(shift) == [:delivered] and shift.nest.young == 0
}

test "a fish that's still aloft when the last egg is lost counts as dropped" {
  var shift = holding(:perch)
  while not shift.is_over {
    expect shift.lake.ledger.held is not none
    shift.advance(0.02, if shift.struggle() == Struggle.limp { xy(0.0, 1.0) } else { Vector {} })
  }

  expect fates(shift) == [:dropped]
}

// Moves on until the water is disturbed, and returns the ring that has just begun.
fn next_splash(edit shift: Shift) -> Splash {
  wait_until(edit shift, now => not now.lake.splashes.is_empty())
  expect shift.lake.splashes.size == 1
  shift.lake.splashes[0]
}

// The bird starts at (2.8, 4.5), so this dive is at 45°, and enters 2 m short of its mark.
test "a dive splashes once, where the talons enter, and a belly flop carries farther" {
  (has_feet_forward, range) = each((true, 3.6), (false, 6.0))
  var shift = Shift(:dawn, Nest {}, [])
  shift.aim(xy(9.3, -2.0))
  shift.fold()
  if has_feet_forward { shift.swing_feet() }
  splash = next_splash(edit shift)
  expect splash.center.distance_to(xy(7.3, 0.0)) < 0.12
  expect splash.range == range and splash.radius == 0.0
  fly(edit shift, 1.0)
  expect shift.lake.splashes.map(ring => ring.center) == [splash.center]
}

// A perch is let go 5.5 m up, by a bird that's going at `speed`. It takes a second to fall.
fn dropping(x: F64, speed: F64) -> Shift {
  var shift = holding(:perch)
  fly(edit shift, 2.0, steer: xy(0.0, 1.0))
  shift.bird = Osprey { position: xy(x, 5.5), velocity: xy(speed, 0.0) }
  shift.let_go()
  shift
}

test "a dropped fish splashes where it falls, far from the bird" {
  var shift = dropping(20.0, -4.0)
  dropped_at = shift.seconds()
  splash = next_splash(edit shift)
  expect (shift.seconds() - dropped_at).is_near(1.0, 0.02)
  expect splash.center.distance_to(xy(16.0, 0.0)) < 0.12 and splash.range == 2.4
}

test "a fish that falls on either bank makes no splash" {
  (x, speed) = each((2.0, -4.0), (39.0, 4.0))
  var shift = dropping(x, speed)
  wait_until(edit shift, now => not now.lake.fish[0].is_falling())
  expect not shift.is_over and shift.lake.splashes.is_empty() and fates(shift) == [:dropped]
}

test "a fish that's still falling as the bird lands is recorded as dropped" {
  var shift = about_to_land()
  shift.let_go()
  shift.advance(0.01, xy(-1.0, 0.0))
  expect shift.is_over and fates(shift) == [:dropped]
}

// The bird starts 4.5 m up, and takes more than half a second to reach the water.
test "a dive that's cut short by the last egg is still recorded, where it had got to" {
  var shift =
    Shift(:dawn, Nest { young: 1, patience: 0.0, chill: 9.7 }, [fish_at(:perch, 9.0, 1.0)])
  shift.aim(xy(9.0, -1.0))
  shift.fold()
  fly(edit shift, 1.0)
  expect shift.is_over and shift.bird.position.y > 2.0
  expect shift.dives.map(dive => dive.end) == [shift.bird.position]
}

test "a hover that's let go after the last egg is lost starts no dive" {
  var shift = Shift(:dawn, Nest { young: 1, patience: 0.0, chill: 9.7 }, [])
  shift.aim(xy(9.0, -1.0))
  fly(edit shift, 1.0)
  shift.fold()
  expect shift.is_over and shift.launch is none and shift.dives.is_empty()
}

// The talons have just closed on a fish, at the bottom of a dive.
fn just_struck(species: Species) -> Shift {
  var shift = Shift(:dawn, Nest {}, [fish_at(species, 6.0, species.deepest)])
  shift.aim(xy(6.0 + species.pace, -species.deepest))
  shift.fold()
  wait_until(edit shift, now => now.bird.position.y < 0.5)
  shift.swing_feet()
  wait_until(edit shift, now => now.bird.position.y <= -species.deepest)
  shift.strike()
  expect shift.lake.ledger.held is not none
  shift
}

test "a fish that's let go deep under water makes no splash" {
  var shift = just_struck(:pike)
  shift.let_go()
  fly(edit shift, 0.1)
  expect fates(shift) == [:dropped] and shift.lake.splashes.map(splash => splash.range) == [3.6]
  expect not shift.lake.fish[0].is_in_water()
}

type Hundredths = Int where 0 <= it <= 250

test "a dropped fish splashes once, at the surface, if it was ever out of the water" (
  species: Species,
  held_for: Hundredths,
  is_climbing: Bool,
) {
  var shift = just_struck(species), splashes = List<Splash>()
  fly(edit shift, F64(held_for) / 100.0, steer: xy(0.0, if is_climbing { 1.0 } else { 0.0 }))
  is_out = shift.bird.position.y >= 0.0
  shift.let_go()
  for _ in 0..200 {
    shift.advance(0.01, Vector {})
    splashes.extend(shift.lake.splashes.filter(splash => splash.radius == 0.0))
  }

  expect splashes.all(splash => splash.center.y.is_near(0.0, 0.12))
  expect splashes.size == if is_out { 1 } else { 0 }
}

// What each of these calm fish flees from, a moment after the bird is put at `place`.
fn frights_from(hour: Hour, place: Vector, fish: [Fish]) -> List<Cause?> {
  var shift = Shift(hour, Nest {}, fish)
  shift.bird = Osprey { position: place, motion: if place.y < 0.0 { :surfacing } else { :flying } }
  shift.advance(0.01, Vector {})
  shift.lake.fish.map(one => one.fright?.cause)
}

test "a bird that's under water shades the fish below it, and not the fish above it" {
  expect frights_from(:noon, xy(10.0, -2.0), [fish_at(:perch, 10.0, 0.9)]) == [none]
  expect frights_from(:noon, xy(10.0, -1.0), [fish_at(:pike, 10.0, 2.2)]) == [Cause.shadow]
}

test "at dusk, the shadow of a bird that's under water starts at the bird" {
  pike = [fish_at(:pike, 10.2, 2.25), fish_at(:pike, 11.8, 2.25)]
  expect frights_from(:dusk, xy(10.0, -2.0), pike) == [Cause.shadow, none]
}

test "from 3 m up, the shadow reaches a perch but not a pike" {
  fish = [fish_at(:perch, 10.0, 1.0), fish_at(:pike, 10.0, 2.0)]
  expect frights_from(:noon, xy(10.0, 3.0), fish) == [Cause.shadow, none]
}

test "a dropped trout lies where it came down, 0.5 m deep, for 10 seconds" {
  var shift = with_stunned(:trout)
  for seconds in [20.0, 22.5, 29.9] {
    run_clock_to(edit shift, seconds)
    expect shift.lake.fish[0].position == xy(12.0, -0.5) and shift.glimpses().size == 1
    expect (shift.lake.fish[0].stun_left() else 0.0).is_near(30.0 - seconds, 0.02)
    expect fates(shift) == []
  }

  run_clock_to(edit shift, 30.1)
  expect shift.glimpses().is_empty() and fates(shift) == [:dropped]
}

test "a pike's splash scares a perch, but no shadow or splash moves the stunned pike" {
  var shift = Shift(:dawn, Nest {}, [fish_at(:pike, 30.0, 2.0), fish_at(:perch, 14.0, 0.9)])
  take_fish(edit shift, 0)
  x = shift.lake.fish[1].position.x + 1.0
  drop_at(edit shift, x)
  pike = shift.lake.fish[0]
  expect not shift.lake.fish[1].is_fleeing()
  fly(edit shift, 0.6)
  expect shift.lake.fish[1].fright?.cause == Cause.splash

  shift.bird = Osprey { position: xy(x + 3.4, 2.0) }
  expect shift.shadow().reaches(pike.position)
  fly(edit shift, 0.5)
  dive_at(edit shift, xy(x + 1.3, -1.0), feet_height: -1.0)
  wait_until(edit shift, now => now.lake.splashes.any(ring => ring.reaches(pike.position)))
  expect shift.dives.last()?.verdict == Verdict.belly_flop
  expect shift.lake.splashes[0].center.x.is_near(x + 2.0, 0.1)
  fly(edit shift, 2.0)
  expect shift.lake.fish[0].is_stunned() and not shift.lake.fish[0].is_fleeing()
  expect shift.lake.fish[0] == Fish { ..pike, plight: shift.lake.fish[0].plight }
}

test "a late strike through a stunned trout is too deep, and gives it no more time" {
  var shift = with_stunned(:trout)
  shift.aim(xy(12.0, -0.5))
  shift.fold()
  wait_until(edit shift, now => now.bird.position.y <= 1.0)
  shift.swing_feet()
  wait_until(edit shift, now => now.bird.position.y <= -1.2)
  shift.strike()
  expect shift.reached == [0] and shift.lake.ledger.held is none
  expect shift.dives.map(dive => dive.verdict) == [:caught, :below]
  run_clock_to(edit shift, 29.9)
  expect shift.lake.fish[0].is_stunned() and shift.lake.fish[0].position == xy(12.0, -0.5)
  run_clock_to(edit shift, 30.1)
  expect not shift.lake.fish[0].is_in_water()
}

test "a pike splashes near either shore, but lies stunned only 3 m or more from it" {
  (x, is_stunned) =
    each((2.9, false), (3.0, true), (3.1, true), (38.9, true), (39.0, true), (39.1, false))
  var shift = holding(:pike)
  fly(edit shift, 1.0, steer: xy(0.0, 1.0))
  drop_at(edit shift, x)
  expect shift.lake.splashes.map(splash => (splash.center.x, splash.range)) == [(x, 2.4)]
  expect fates(shift).is_empty() == is_stunned
  fly(edit shift, 1.0)
  expect shift.glimpses().size == if is_stunned { 1 } else { 0 }
  if is_stunned { expect shift.lake.fish[0].position == xy(x, -0.5) }
}

test "a pike that slips from the grip is caught again with a fresh one, and recorded once" {
  var shift = holding(:pike)
  pike = shift.lake.ledger.held else panic("it has just been caught")
  while shift.lake.ledger.held is not none { shift.advance(0.01, xy(-0.5, 0.3)) }
  wait_until(edit shift, now => now.lake.fish[0].is_stunned())
  expect shift.grip.hold <= 0.0
  catch_again(edit shift, 0)
  expect shift.lake.ledger.held == pike and shift.glimpses().is_empty()

  // The pike has dragged in the water for one step since the bird surfaced.
  expect shift.grip.hold.is_near(1.0 - 0.06 * 2.2 * 0.01, 1e-9)
  wait_until(edit shift, now => now.struggle() != Struggle.limp)
  expect shift.grip.seconds.is_near(2.2, 0.02)
  fly_home(edit shift)
  expect shift.lake.ledger.entries == [Entry { fish: pike, fate: :delivered }]
}

test "a fish that falls in again has another 10 seconds, and is recorded once" {
  var shift = with_stunned(:perch)
  catch_again(edit shift, 0)
  fly_with_fish(edit shift, 27.0)
  drop_at(edit shift, 15.0)
  run_clock_to(edit shift, 37.9)
  expect shift.lake.fish[0].is_stunned() and fates(shift) == []
  run_clock_to(edit shift, 38.1)
  expect fates(shift) == [:dropped]
  fly_home(edit shift)
  expect fates(shift) == [:dropped]
}

test "talons that close on a stunned fish's place catch it only during its 10 seconds" {
  (seconds, is_caught) = each((29.95, true), (30.05, false))
  var shift = with_stunned(:trout)
  run_clock_to(edit shift, seconds)
  expect (shift.lake.snatch(xy(12.0, -0.5)) is not none) == is_caught
}

test "a fish that's still stunned as the shift ends is recorded as dropped, however it ends" {
  var shift = with_stunned(:trout)
  if each(true, false) {
    shift.nest = Nest { ..shift.nest, young: 1, patience: 0.0, chill: 9.0 }
  }

  fly_home(edit shift)
  expect shift.seconds() < 25.0 and fates(shift) == [:dropped] and shift.glimpses().is_empty()
}
