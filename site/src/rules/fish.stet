// One fish. It knows where it really is, and nothing about where it appears to be.
import ./frights { Cause, Shadow, Splash, is_reached }
import ./osprey { gravity }
import ./species { Grams, Species }
import ./vector { Vector, xy }
import ./water { lake_length }

pub data Fright { cause: Cause, from_x: F64, seconds: F64 = 0.0 }

// What's happening to a fish that has been dropped, and isn't gone yet.
pub type Plight = falling(velocity: Vector) | stunned(seconds_left: F64)

pub data Fish {
  species: Species,
  grams: Grams,
  home: Vector,
  position: Vector,
  // `heading` is -1 or 1, and `facing` swings round to it as the fish turns.
  heading: F64 = 1.0,
  facing: F64 = 1.0,
  fright: Fright? = none,
  // A fish that has once been caught never swims again, even if it's dropped.
  is_caught: Bool = false,
  plight: Plight? = none,
}

const patrol_range = 2.2
const flinch_seconds = 0.2
const fright_seconds = 2.0
const bolt_speed = 4.8
const deepest_refuge = 2.55
const shore_margin = 5.5
const stun_seconds = 10.0
const stunned_depth = 0.5

// A fish that comes down nearer than this to a shore is gone at once.
const shallows_width = 3.0

pub fn Fright.has_bolted(self) -> Bool { @seconds >= flinch_seconds }

pub fn Fish.is_fleeing(self) -> Bool { @fright is not none }

pub fn Fish.is_falling(self) -> Bool { @plight is some(:falling(_)) }

// The seconds until it's gone, if it's lying stunned.
pub fn Fish.stun_left(self) -> F64? {
  if @plight is some(:stunned(seconds_left)) { seconds_left } else { none }
}

pub fn Fish.is_stunned(self) -> Bool { @stun_left() is not none }

// Whether it's there to be seen and caught.
pub fn Fish.is_in_water(self) -> Bool { not @is_caught or @is_stunned() }

// A fish keeps its kind and its weight, and if it has been caught it doesn't go free.
pub spec fn is_same_fish(before: Fish, after: Fish) -> Bool {
  after.species == before.species
    and after.grams == before.grams
    and if before.is_caught { after.is_caught }
}

pub fn Fish.advance(edit self, seconds: F64, shadow: Shadow, splashes: [Splash]) {
  // A calm fish takes flight if a shadow or a splash reaches it, and not otherwise.
  claim if not old @is_caught and not old @is_fleeing() {
    @is_fleeing() == is_reached(old @position, shadow, splashes)
  }

  claim if old @is_caught { identical(self, old self) }
  claim @is_caught == old @is_caught and @species == old @species and @grams == old @grams
  claim identical(@plight, old @plight)

  // What it's said to flee from is what reached it.
  claim if not old @is_fleeing() and @fright is some(fright) {
    match fright.cause {
      :shadow => shadow.reaches(old @position)
      :splash => splashes.any(splash => splash.reaches(old @position))
    }
  }

  if @is_caught { return }
  if @fright is some(fright) {
    @flee(seconds, fright)
  } else {
    @fright = fright_at(@position, shadow, splashes)
    if @fright is none { @patrol(seconds) }
  }

  @position.x = @position.x.clamp(shore_margin, lake_length - shore_margin)
}

fn fright_at(place: Vector, shadow: Shadow, splashes: [Splash]) -> Fright? {
  if shadow.reaches(place) {
    return Fright { cause: :shadow, from_x: shadow.middle_at(-place.y) }
  }

  splash = try splashes.first_where(ring => ring.reaches(place))
  Fright { cause: :splash, from_x: splash.center.x }
}

// A frightened fish freezes for an instant, then bolts away and downward, and slowly tires.
fn Fish.flee(edit self, seconds: F64, fright: Fright) {
  if fright.has_bolted() {
    speed = bolt_speed * (1.0 - fright.seconds / fright_seconds).powi(2)
    @heading = if @position.x < fright.from_x { -1.0 } else { 1.0 }
    @facing = @heading
    @position.x += @heading * speed * seconds
    @position.y = max(@position.y - 0.25 * speed * seconds, -deepest_refuge)
  }

  elapsed = fright.seconds + seconds
  @fright = if elapsed < fright_seconds { Fright { ..fright, seconds: elapsed } } else { none }
}

fn Fish.patrol(edit self, seconds: F64) {
  if @position.x >= min(@home.x + patrol_range, lake_length - shore_margin) { @heading = -1.0 }
  if @position.x <= max(@home.x - patrol_range, shore_margin) { @heading = 1.0 }
  @facing = (@facing + @heading * 3.0 * seconds).clamp(-1.0, 1.0)
  @position.x += @facing * @species.pace * seconds
  @position.y += (@home.y - @position.y).clamp(-0.2, 0.2) * seconds
}

// Moves a dropped fish on. If it has just come down in the water, this returns where.
pub fn Fish.fall_or_lie(edit self, seconds: F64) -> Vector? {
  match try @plight {
    :falling(velocity) => @fall(velocity, seconds)
    :stunned(before) => {
      left = before - seconds
      @plight = if left > 0.0 { :stunned(left) } else { none }
      none
    }
  }
}

fn Fish.fall(edit self, velocity: Vector, seconds: F64) -> Vector? {
  faster = xy(velocity.x, velocity.y - gravity * seconds)
  place = @position + faster * seconds
  @position = place
  @plight = :falling(faster)
  if not (place.y <= 0.0) { return none }
  if shallows_width <= place.x <= lake_length - shallows_width {
    @stun(place.x)
  } else {
    @plight = none
  }

  if 0.0 < place.x < lake_length { place } else { none }
}

// It faces the way that it did as it fell, even if it was caught halfway through a turn.
fn Fish.stun(edit self, x: F64) {
  @position = xy(x, -stunned_depth)
  (@heading, @facing) = (1.0, 1.0)
  @fright = none
  @plight = :stunned(stun_seconds)
}

pub const grasp_height = 0.24

// Whether talons that close at `talons` get a hold on this fish.
pub fn Fish.is_in_grasp(self, talons: Vector) -> Bool {
  gap = talons - @position
  @is_in_water() and gap.x.abs() <= @species.length / 2.0 + 0.1 and gap.y.abs() <= grasp_height
}
