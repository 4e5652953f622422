// The record of a dive: what the bird saw when it folded, and what was really there.
import json { Json }
import ./fish { Fish, grasp_height }
import ./frights { Cause }
import ./optics { apparent, crossing }
import ./osprey { farthest_x }
import ./vector { Vector, xy }
import ./water { Surface, bed_height }

// How things stood at the moment that the bird folded its wings.
pub data Launch { from: Vector, eye: Vector, mark: Vector, surface: Surface, fish: List<Fish> }

// The fish that a dive was after. `image` and `crossing` are as they were at the launch. If it was
// still falling then, nothing bent its light, and both are its true place.
pub data Quarry { id: Int, at_launch: Fish, at_end: Fish, image: Vector, crossing: Vector }

// Talons that `closed_when_spent` missed too, at the place where the plunge could get no deeper.
pub type Finish =
  | caught(id: Int)
  | closed_on_water
  | closed_when_spent
  | never_closed
  | belly_flop
  | cut_short

pub type Verdict =
  | caught
  | belly_flop
  | cut_short
  | no_fish
  | too_late
  | spooked(Cause)
  | fell_short
  | no_strike
  | above
  | below
  | wide

pub type Dive {
  pub readonly launch: Launch,
  pub readonly end: Vector,
  pub readonly quarry: Quarry?,
  pub readonly verdict: Verdict,
}
  // The fish that a dive was after is one of those at its launch.
  claim if @quarry is some(quarry) { 0 <= quarry.id < @launch.fish.size }

pub Dive is Json

const widest_slant = 1.3
const quarry_range = 2.0

// The nearest place to `wanted` that a bird at `from` can dive at.
pub fn reachable_mark(from: Vector, wanted: Vector) -> Vector {
  y = wanted.y.clamp(-2.5, -0.3)
  reach = (from.y - y).abs() * widest_slant
  x = wanted.x.clamp(from.x - reach, from.x + reach).clamp(1.5, farthest_x)
  xy(x, max(y, bed_height(x) + 0.2))
}

// Where the line of a dive from `from` through `mark` is at the height `y`.
pub fn along_dive(from: Vector, mark: Vector, y: F64) -> Vector {
  from.toward(mark, (from.y - y) / (from.y - mark.y))
}

// `fish` are the same fish as at the launch, as they are now that the talons are at `end`.
// `reached` has the id of each one that the talons came within reach of on the way.
pub fn Dive.new(launch: Launch, finish: Finish, end: Vector, fish: [Fish], reached: [Int]) -> Dive {
  claim identical(result.launch, launch) and identical(result.end, end)
  claim if finish is :caught(id) { result.quarry?.id == id }

  // The record has where the fish really was, where the bird saw it, and where it then got to.
  claim if result.quarry is some(quarry) {
    0 <= quarry.id < min(launch.fish.size, fish.size)
      and identical(quarry.at_launch, launch.fish[quarry.id])
      and identical(quarry.at_end, fish[quarry.id])
      and identical(
        quarry.image,
        if quarry.at_launch.is_falling() {
          quarry.at_launch.position
        } else {
          apparent(launch.eye, launch.surface, quarry.at_launch.position)
        },
      )
  }

  // Talons that came within reach of their fish and never closed made no strike, whatever it did.
  claim if finish is :never_closed | :cut_short and result.quarry is some(quarry) {
    if reached.has(quarry.id) { result.verdict == :no_strike }
  }

  id = if finish is :caught(caught) { some(caught) } else { launch.likely_target(fish) }
  quarry = id.map(found => launch.quarry(found, fish[found]))
  Dive { launch, end, quarry, verdict: judge(finish, end, quarry, reached) }
}

// Someone who aims at an image means that fish, even if another is really nearer the mark. A
// fish that was still falling is meant where it has come down.
fn Launch.likely_target(self, at_end: [Fish]) -> Int? {
  var target: Int? = none, nearest = quarry_range
  for id, at_launch in @fish {
    fish = if at_launch.is_falling() { at_end[id] } else { at_launch }
    image = apparent(@eye, @surface, fish.position)
    gap = min(@mark.distance_to(fish.position), @mark.distance_to(image))
    if fish.is_in_water() and gap < nearest { (target, nearest) = (some(id), gap) }
  }

  target
}

fn Launch.quarry(self, id: Int, at_end: Fish) -> Quarry {
  at_launch = @fish[id]
  if at_launch.is_falling() {
    return Quarry { id, at_launch, at_end, image: at_launch.position, crossing: at_launch.position }
  }

  Quarry {
    id,
    at_launch,
    at_end,
    image: apparent(@eye, @surface, at_launch.position),
    crossing: crossing(@eye, @surface, at_launch.position),
  }
}

fn judge(finish: Finish, end: Vector, quarry: Quarry?, reached: [Int]) -> Verdict {
  claim (result == :caught) == (finish is :caught(_))

  if finish is :caught(_) { return :caught }
  if finish == :belly_flop { return :belly_flop }
  was_in_reach = quarry is some(sought) and reached.has(sought.id)
  if was_in_reach and finish is :never_closed | :cut_short { return :no_strike }
  if finish == :cut_short { return :cut_short }
  target = quarry else return :no_fish
  fish = target.at_end
  if not fish.is_in_water() { return :too_late }
  if fish.fright is some(fright) and fright.has_bolted() { return :spooked(fright.cause) }

  clearance = end.y - fish.position.y
  is_spent = finish is :never_closed | :closed_when_spent
  if is_spent and not was_in_reach and clearance > grasp_height { return :fell_short }
  if finish == :never_closed { return :no_strike }
  if clearance > grasp_height { :above } else if clearance < -grasp_height { :below } else { :wide }
}

// How far from straight down the bird was looking, in degrees.
pub fn Quarry.viewing_angle(self, eye: Vector) -> F64 {
  (@crossing.x - eye.x).abs().atan2(eye.y - @crossing.y).to_degrees()
}
