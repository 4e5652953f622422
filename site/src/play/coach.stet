// What the page tells the player.
import ../rules/dive { Verdict }
import ../rules/fish { Fish }
import ../rules/grip { Struggle }
import ../rules/osprey { Motion, Osprey }
import ../rules/shift { Shift }
import ../rules/species { Species }

pub type Device = pointer | keyboard

pub table Cue | call: Str             | by_pointer: Str                                 | by_keyboard: Str {
  search      | "Find a fish"         | "Hold the sky to fly. Hold the water to hover." | "Arrows fly. Hold Space to hover."
  leave       | "The lake is empty"   | "Fly back to the nest."                         | "Fly back to the nest."
  aim         | "Aim below it"        | "Drag the ring, then let go to fold."           | "Arrows move the ring. Let go to fold."
  feet        | "Feet forward!"       | "Press as you reach the gold line."             | "Press Space as you reach the gold line."
  strike      | "Strike!"             | "Press as the rings meet."                      | "Press Space as the rings meet."
  haul        | "Haul it home"        | "Hold the sky, up and to the left."             | "Hold ↑ and ←."
  land        | "Land on the nest"    | "Hold on the nest to fly to it."                | "Steer onto it with the arrows."
  hurry       | "The eggs need you"   | "Fly back to the nest, even with nothing."      | "Fly back to the nest, even with nothing."
  shelter     | "The chicks need you" | "Fly back to the nest, even with nothing."      | "Fly back to the nest, even with nothing."
  glide       | "It's thrashing!"     | "Let go and glide until it tires."              | "Let go of the arrows until it tires."
}

pub fn Cue.advice(self, device: Device) -> Text {
  if device == :pointer { @by_pointer } else { @by_keyboard }
}

pub data Chance { species: Species, seconds_left: F64 }

// What's shown at the foot of the lake. A stunned fish keeps the verdict on a `miss` beside it.
pub type Prompt = diving | cue(Cue) | second_chance(chance: Chance, miss: Verdict?) | miss(Verdict)

// This alone decides which prompt wins. Its body has them in order, and the first that applies is
// shown.
pub fn prompt_for(shift: Shift, is_feeding: Bool, is_assisted: Bool) -> Prompt {
  spec is_free = shift.bird.motion is :flying | :surfacing
    and shift.lake.ledger.held is none
    and not shift.nest.is_restless()

  // A stunned fish is named whenever the bird flies with empty talons, unless the nest needs a
  // warning, and no other has less time.
  spec has_chance =
    is_free and shift.bird.motion == :flying and shift.lake.fish.any(fish => fish.is_stunned())
  claim (result is :second_chance(_, _)) == has_chance
  claim if result is :second_chance(chance, _) {
    shift.lake.fish.any(
      fish => fish.species == chance.species
        and identical(fish.stun_left(), some(chance.seconds_left))
    )
      and every fish in shift.lake.fish {
        if fish.stun_left() is some(left) { chance.seconds_left <= left }
      }
  }

  // Failing that, a miss has the prompt to itself until 6 seconds after its fold.
  spec has_missed = shift.dives.last() is some(dive)
    and dive.verdict != :caught
    and shift.nest.waited - dive.launch.surface.seconds < 6.0
  claim (result is :miss(_)) == (is_free and not has_chance and has_missed)

  // The player is told to find a fish only if there's one that's swimming, stunned or falling.
  spec is_idle = is_free and not has_chance and not has_missed
  spec has_fish = shift.lake.fish.any(fish => not fish.is_caught or fish.plight is not none)
  claim (result is :cue(:search)) == (is_idle and has_fish)
  claim (result is :cue(:leave)) == (is_idle and not has_fish)

  if is_assisted and shift.bird.is_diving() { return :diving }
  if shift.struggle() is some(struggle) { return :cue(hauling_cue(struggle, shift.bird)) }
  if diving_cue(shift.bird.motion) is some(cue) { return :cue(cue) }
  if shift.nest.is_restless() {
    return :cue(if is_feeding { :shelter } else { :hurry })
  }

  if shift.bird.motion == :flying and most_urgent_chance(shift.lake.fish) is some(chance) {
    return :second_chance(chance, fresh_miss(shift))
  }

  if fresh_miss(shift) is some(verdict) { return :miss(verdict) }
  if shift.lake.fish.any(fish => fish.is_in_water() or fish.is_falling()) { return :cue(:search) }
  :cue(:leave)
}

fn hauling_cue(struggle: Struggle, bird: Osprey) -> Cue {
  if struggle != :limp { :glide } else if bird.position.x < 3.0 { :land } else { :haul }
}

table diving_cue(motion: Motion) -> Cue? {
  :hovering              => Cue.aim
  :stooping              => Cue.feet
  :reaching or :plunging => Cue.strike
  :flying or :surfacing  => none
}

// The stunned fish that has the least time.
fn most_urgent_chance(fish: [Fish]) -> Chance? {
  fish
    .filter_map(one => one.stun_left()
      .map(left => Chance { species: one.species, seconds_left: left }))
    .min_by(chance => chance.seconds_left)
}

// The verdict on the latest dive, if that missed, for as long as it's worth showing.
fn fresh_miss(shift: Shift) -> Verdict? {
  latest = try shift.dives.last()
  is_fresh = shift.seconds() - latest.launch.surface.seconds < 6.0
  if is_fresh and latest.verdict != :caught { latest.verdict } else { none }
}

pub table headline(verdict: Verdict) -> Str {
  :caught     => "Caught"
  :belly_flop => "Belly flop"
  :cut_short  => "Cut short"
  :no_fish    => "Empty water"
  :too_late   => "Too late"
  :spooked(_) => "It bolted"
  :fell_short => "Fell short"
  :no_strike  => "No strike"
  :above      => "Too shallow"
  :below      => "Too deep"
  :wide       => "Wide"
}

pub table lesson(verdict: Verdict, is_feeding: Bool, is_assisted: Bool) -> Str {
  :caught           | _     | _     => "Your talons closed where the fish really was."
  :belly_flop       | _     | _     => "Swing your feet forward before you hit the water."
  :cut_short        | true  | _     => "The last chick was lost before you could strike."
  :cut_short        | false | _     => "The last egg went cold before you could strike."
  :no_fish          | _     | _     => "There was no fish near your mark."
  :too_late         | _     | _     => "The stunned fish was gone before you could take it."
  :spooked(:shadow) | _     | _     => "Your shadow reached it. Dive from higher up, or at another slant."
  :spooked(:splash) | _     | _     => "A splash reached it before you did."
  :fell_short       | _     | true  => "You ran out of speed. Fold from higher up."
  :fell_short       | _     | false => "You ran out of speed. Fold from higher up, or swing your feet later."
  :no_strike        | _     | _     => "You got deep enough, but never closed your talons."
  :above            | _     | _     => "Your talons closed above it. A fish lies deeper than it looks."
  :below            | _     | _     => "Your talons had gone past it when they closed."
  :wide             | _     | _     => "The depth was right. Aim a little ahead of a swimming fish."
}
