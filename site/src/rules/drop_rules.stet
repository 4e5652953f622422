// What becomes of a dropped fish, for the claims in lake.stet and shift.stet. The figures and the
// fall are spelled out again here, so that a slip in the code can't change them too.
import ./fish { Fish }
import ./osprey { gravity }
import ./vector { Vector, xy }

// Whether `after` is what `seconds` make of `before`, which has been dropped and isn't gone yet.
pub spec fn has_fallen_or_lain(before: Fish, after: Fish, seconds: F64) -> Bool {
  match before.plight {
    some(:falling(velocity)) => has_fallen_to(after, fallen(before.position, velocity, seconds))
    some(:stunned(left)) => identical(after.position, before.position)
      and if left - seconds > 0.0 {
        identical(after.stun_left(), some(left - seconds))
      } else {
        after.plight is none
      }
    none => identical(after, before)
  }
}

// It's stunned if it has come down 3 m or more from both shores, and gone if it's any nearer.
pub spec fn has_fallen_to(fish: Fish, place: Vector) -> Bool {
  if not (place.y <= 0.0) { return fish.is_falling() and identical(fish.position, place) }
  if not (3.0 <= place.x <= 39.0) { return fish.plight is none }
  identical(fish.position, xy(place.x, -0.5)) and identical(fish.stun_left(), some(10.0))
}

// Where a falling fish is after one step.
pub spec fn fallen(from: Vector, velocity: Vector, seconds: F64) -> Vector {
  from + xy(velocity.x, velocity.y - gravity * seconds) * seconds
}
