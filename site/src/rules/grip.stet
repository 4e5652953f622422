// The struggle with a caught fish. It thrashes in bursts, and each wingbeat during one works it
// looser, so the bird has to choose between its height and its hold.

// `hold` runs down from 1, and the fish is lost at 0.
pub data Grip { hold: F64 = 1.0, seconds: F64 = 0.0 }

// A fish tenses just before it thrashes, which gives the player time to stop beating.
pub type Struggle = limp | tensing | thrashing

// The rests between bursts are uneven, so that the fish has to be watched.
const rests = [2.2, 1.5, 2.7, 1.8]
const tensing_seconds = 0.55
const thrashing_seconds = 0.8
const burst_seconds = tensing_seconds + thrashing_seconds

// These are the hold that's lost in a second, for each kilogram of fish.
const thrashing_strain = 0.36
const dragging_strain = 0.06

pub fn Grip.struggle(self) -> Struggle {
  var left = @seconds.floor_mod(rests.sum(rest => rest + burst_seconds))
  for rest in rests {
    if left < rest { return :limp }
    if left < rest + tensing_seconds { return :tensing }
    if left < rest + burst_seconds { return :thrashing }
    left -= rest + burst_seconds
  }

  :limp
}

pub fn Grip.advance(edit self, seconds: F64, load: F64, is_beating: Bool, is_dragging: Bool) {
  // A bird that glides clear of the water never loses any of its hold.
  claim if not is_beating and not is_dragging { identical(@hold, old @hold) }

  if is_beating and @struggle() == :thrashing { @hold -= thrashing_strain * load * seconds }
  if is_dragging { @hold -= dragging_strain * load * seconds }
  @seconds += seconds
}
