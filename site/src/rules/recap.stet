// Which fish a changeover shows. They're all at their true places.
import ./dive { Dive, Launch }
import ./fish { Fish }
import ./shift { Shift }

// The fish that a dive was after, or for a dive into empty water, the one nearest its mark.
fn featured_id(dive: Dive) -> Int? {
  if dive.quarry is some(quarry) { quarry.id } else { nearest_to_mark(dive.launch) }
}

fn nearest_to_mark(launch: Launch) -> Int? {
  claim if result is some(id) { 0 <= id < launch.fish.size and not launch.fish[id].is_caught }
  claim (result is none) == launch.fish.all(fish => fish.is_caught)

  var nearest: Int? = none, least = 0.0
  for id, fish in launch.fish {
    gap = launch.mark.distance_to(fish.position)
    if not fish.is_caught and (nearest is none or gap < least) {
      (nearest, least) = (some(id), gap)
    }
  }

  nearest
}

// That fish, as it was when the bird folded.
pub fn featured_fish(dive: Dive) -> Fish? {
  // A dive has a fish to show, unless the lake was empty.
  claim if dive.launch.fish.any(fish => not fish.is_caught) { result is not none }
  claim if result is some(shown) { dive.launch.fish.any(fish => identical(fish, shown)) }

  featured_id(dive).map(id => dive.launch.fish[id])
}

// Each dive's fish, and then the rest as they were at the last dive, or at the end if there was
// none.
pub fn whole_shift(shift: Shift) -> List<Fish> {
  // Each of the lake's fish is shown just once, and where it really was.
  claim result.size == shift.lake.fish.size
  claim every index, dive in shift.dives {
    if featured_id(dive) is some(id) and not is_featured(shift.dives[index + 1..], id) {
      identical(result[id], dive.launch.fish[id])
    }
  }

  claim if shift.dives.last() is some(last) {
    every id, fish in last.launch.fish {
      is_featured(shift.dives, id) or identical(result[id], fish)
    }
  } else {
    identical(result, shift.lake.fish)
  }

  last = shift.dives.last() else return shift.lake.fish
  var shown = shift.dives.filter_map(featured_fish)
  for id, fish in last.launch.fish {
    if not shift.dives.any(dive => featured_id(dive) == id) { shown.push(fish) }
  }

  shown
}

spec fn is_featured(dives: [Dive], id: Int) -> Bool { dives.any(dive => featured_id(dive) == id) }
