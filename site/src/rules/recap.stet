// Which fish a changeover shows. They're all at their true places.
import ./dive { Dive, Launch, Quarry }
import ./fish { Fish }
import ./shift { Shift }
import ./vector { Vector }

// The fish that a dive was after, or for a dive into empty water, the one nearest its mark.
fn featured_id(dive: Dive) -> Int? {
  if dive.quarry is some(quarry) { quarry.id } else { nearest_to_mark(dive.launch) }
}

fn nearest_to_mark(launch: Launch) -> Int? {
  claim if result is some(id) { 0 <= id < launch.fish.size and launch.fish[id].is_in_water() }
  claim (result is none) == launch.fish.all(fish => not fish.is_in_water())

  var nearest: Int? = none, least = 0.0
  for id, fish in launch.fish {
    gap = launch.mark.distance_to(fish.position)
    if fish.is_in_water() and (nearest is none or gap < least) {
      (nearest, least) = (some(id), gap)
    }
  }

  nearest
}

// That fish, as it was when the bird folded.
pub fn featured_fish(dive: Dive) -> Fish? {
  // A dive has a fish to show, unless the lake was empty.
  claim if dive.launch.fish.any(fish => fish.is_in_water()) { result is not none }
  claim if result is some(shown) { dive.launch.fish.any(fish => identical(fish, shown)) }

  featured_id(dive).map(id => dive.launch.fish[id])
}

// Each fish by its id, as it was at the latest dive that features it. The rest are as they were at
// the last dive, or at the end if there was none.
pub fn whole_shift(shift: Shift) -> List<Fish> {
  // Each of the lake's fish is shown just once, and where it really was.
  claim result.size == shift.lake.fish.size
  claim every index, dive in shift.dives {
    if featured_id(dive) is some(id) and not is_featured(shift.dives[index + 1..], id) {
      identical(result[id], dive.launch.fish[id])
    }
  }

  claim if shift.dives.last() is some(last) {
    every id, fish in last.launch.fish {
      is_featured(shift.dives, id) or identical(result[id], fish)
    }
  } else {
    identical(result, shift.lake.fish)
  }

  last = shift.dives.last() else return shift.lake.fish
  List.filled_by(shift.lake.fish.size, id => {
    latest = shift.dives.last_where(dive => featured_id(dive) == id) else last
    latest.launch.fish[id]
  })
}

// Where a dive's fish was at the fold, and where it was at the next dive that features it.
pub data Ring { place: Vector, next: Vector }

pub fn ring_of(dives: [Dive], index: Int) -> Ring? {
  // A dive leaves a ring exactly when a later one features the same fish.
  claim (result is not none)
    == (featured_id(dives[index]) is some(id) and is_featured(dives[index + 1..], id))
  claim if result is some(ring) {
    featured_fish(dives[index]) is some(fish) and identical(ring.place, fish.position)
  }

  // Rings are joined in order.
  claim if result is some(ring) and featured_id(dives[index]) is some(id) {
    any later in index + 1..dives.size {
      featured_id(dives[later]) == id
        and not is_featured(dives[index + 1..later], id)
        and identical(ring.next, dives[later].launch.fish[id].position)
    }
  }

  id = try featured_id(dives[index])
  next = try dives[index + 1..].first_where(dive => featured_id(dive) == id)
  Ring { place: dives[index].launch.fish[id].position, next: next.launch.fish[id].position }
}

pub fn rings(dives: [Dive]) -> List<Ring> {
  claim every index in 0..dives.size {
    if ring_of(dives, index) is some(ring) { result.any(one => identical(one, ring)) }
  }

  var found = List<Ring>()
  for index in 0..dives.size {
    if ring_of(dives, index) is some(ring) { found.push(ring) }
  }

  found
}

// No dive points at bare water. Where its fish was at the fold, there's either that fish or a ring.
pub proof fn leaves_a_mark(shift: Shift, index: Int) {
  require 0 <= index < shift.dives.size
  claim if featured_fish(shift.dives[index]) is some(fish) {
    whole_shift(shift).any(shown => identical(shown, fish))
      or rings(shift.dives).any(ring => identical(ring.place, fish.position))
  }
}

// The fish whose pale images are shown. Only the latest dive that features a fish can have one.
pub fn imaged(dives: [Dive]) -> List<Quarry> {
  // No fish has two.
  claim every later in 0..result.size {
    every earlier in 0..later { result[earlier].id != result[later].id }
  }

  var quarries = List<Quarry>()
  for index, dive in dives {
    invariant every quarry in quarries { not is_featured(dives[index..], quarry.id) }

    if dive.quarry is some(quarry) and ring_of(dives, index) is none { quarries.push(quarry) }
  }

  quarries
}

spec fn is_featured(dives: [Dive], id: Int) -> Bool { dives.any(dive => featured_id(dive) == id) }
