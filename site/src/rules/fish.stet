// One fish. It knows where it really is, and nothing about where it appears to be.
import ./frights { Cause, Shadow, Splash, is_reached }
import ./osprey { gravity }
import ./species { Grams, Species }
import ./vector { Vector, xy }
import ./water { lake_length }

pub data Fright { cause: Cause, from_x: F64, seconds: F64 = 0.0 }

// What's happening to a fish that has been dropped, and isn't gone yet.
pub type Plight = falling(velocity: Vector)

pub data Fish {
  species: Species,
  grams: Grams,
  home: Vector,
  position: Vector,
  // `heading` is -1 or 1, and `facing` swings round to it as the fish turns.
  heading: F64 = 1.0,
  facing: F64 = 1.0,
  fright: Fright? = none,
  // A fish that has once been caught never swims again, even if it's dropped.
  is_caught: Bool = false,
  plight: Plight? = none,
}

const patrol_range = 2.2
const flinch_seconds = 0.2
const fright_seconds = 2.0
const bolt_speed = 4.8
const deepest_refuge = 2.55
const shore_margin = 5.5

pub fn Fright.has_bolted(self) -> Bool { @seconds >= flinch_seconds }

pub fn Fish.is_fleeing(self) -> Bool { @fright is not none }

pub fn Fish.is_falling(self) -> Bool { @plight is some(:falling(_)) }

pub fn Fish.advance(edit self, seconds: F64, shadow: Shadow, splashes: [Splash]) {
  // A calm fish takes flight if a shadow or a splash reaches it, and not otherwise.
  claim if not old @is_caught and not old @is_fleeing() {
    @is_fleeing() == is_reached(old @position, shadow, splashes)
  }

  claim if old @is_caught { identical(self, old self) }
  claim @is_caught == old @is_caught and @species == old @species and @grams == old @grams
  claim identical(@plight, old @plight)

  // What it's said to flee from is what reached it.
  claim if not old @is_fleeing() and @fright is some(fright) {
    match fright.cause {
      :shadow => shadow.reaches(old @position)
      :splash => splashes.any(splash => splash.reaches(old @position))
    }
  }

  if @is_caught { return }
  if @fright is some(fright) {
    @flee(seconds, fright)
  } else {
    @fright = fright_at(@position, shadow, splashes)
    if @fright is none { @patrol(seconds) }
  }

  @position.x = @position.x.clamp(shore_margin, lake_length - shore_margin)
}

fn fright_at(place: Vector, shadow: Shadow, splashes: [Splash]) -> Fright? {
  if shadow.reaches(place) {
    return Fright { cause: :shadow, from_x: shadow.middle_at(-place.y) }
  }

  splash = try splashes.first_where(ring => ring.reaches(place))
  Fright { cause: :splash, from_x: splash.center.x }
}

// A frightened fish freezes for an instant, then bolts away and downward, and slowly tires.
fn Fish.flee(edit self, seconds: F64, fright: Fright) {
  if fright.has_bolted() {
    speed = bolt_speed * (1.0 - fright.seconds / fright_seconds).powi(2)
    @heading = if @position.x < fright.from_x { -1.0 } else { 1.0 }
    @facing = @heading
    @position.x += @heading * speed * seconds
    @position.y = max(@position.y - 0.25 * speed * seconds, -deepest_refuge)
  }

  elapsed = fright.seconds + seconds
  @fright = if elapsed < fright_seconds { Fright { ..fright, seconds: elapsed } } else { none }
}

fn Fish.patrol(edit self, seconds: F64) {
  if @position.x >= min(@home.x + patrol_range, lake_length - shore_margin) { @heading = -1.0 }
  if @position.x <= max(@home.x - patrol_range, shore_margin) { @heading = 1.0 }
  @facing = (@facing + @heading * 3.0 * seconds).clamp(-1.0, 1.0)
  @position.x += @facing * @species.pace * seconds
  @position.y += (@home.y - @position.y).clamp(-0.2, 0.2) * seconds
}

// Moves a dropped fish on. If it has just come down in the water, this returns where.
pub fn Fish.drift(edit self, seconds: F64) -> Vector? {
  :falling(velocity) = try @plight
  faster = xy(velocity.x, velocity.y - gravity * seconds)
  @position += faster * seconds
  @plight = if @position.y <= 0.0 { none } else { :falling(faster) }
  if @position.y <= 0.0 and 0.0 < @position.x < lake_length { @position } else { none }
}

pub const grasp_height = 0.24

// Whether talons that close at `talons` get a hold on this fish.
pub fn Fish.is_in_grasp(self, talons: Vector) -> Bool {
  gap = talons - @position
  not @is_caught and gap.x.abs() <= @species.length / 2.0 + 0.1 and gap.y.abs() <= grasp_height
}
