// What may start a splash, for the claims in shift.stet. The ranges are spelled out
// again here, so that a slip in the code can't change them too.
import ./drop_rules { fallen }
import ./fish { Fish }
import ./frights { Splash }
import ./osprey { Motion }
import ./shift { Shift }
import ./vector { Vector }
import ./water { Surface, lake_length }

// A dive splashes where the talons meet the water, and a belly flop carries farther than a plunge.
pub spec fn is_entry_splash(
  splash: Splash,
  motion: Motion,
  talons: Vector,
  surface: Surface,
) -> Bool {
  range = if motion == :stooping { 6.0 } else { 3.6 }
  motion is :stooping | :reaching
    and surface.covers(talons)
    and identical(splash, Splash { center: talons, range, radius: 0.0 })
}

// A dropped fish splashes where it comes down. One that slips from the talons at the waterline does
// that in the same step.
pub spec fn is_drop_splash(splash: Splash, before: Shift, after: Shift, seconds: F64) -> Bool {
  has_slipped = before.lake.ledger.held is not none and after.grip.hold <= 0.0
  before.lake.fish.any(fish => is_landing_of(splash, fish, seconds))
    or (has_slipped
      and is_landing(splash, fallen(after.bird.position, after.bird.velocity, seconds)))
}

pub spec fn is_landing_of(splash: Splash, fish: Fish, seconds: F64) -> Bool {
  fish.plight is some(:falling(velocity))
    and is_landing(splash, fallen(fish.position, velocity, seconds))
}

pub spec fn is_landing(splash: Splash, place: Vector) -> Bool {
  place.y <= 0.0
    and 0.0 < place.x < lake_length
    and identical(splash, Splash { center: place, range: 2.4, radius: 0.0 })
}
