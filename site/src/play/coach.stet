// What the page tells the player.
import ../rules/dive { Verdict }
import ../rules/shift { Shift }
import ../rules/species { Species }

pub type Device = pointer | keyboard

pub table Cue | call: Str             | by_pointer: Str                                 | by_keyboard: Str {
  search      | "Find a fish"         | "Hold the sky to fly. Hold the water to hover." | "Arrows fly. Hold Space to hover."
  leave       | "The lake is empty"   | "Fly back to the nest."                         | "Fly back to the nest."
  aim         | "Aim below it"        | "Drag the ring, then let go to fold."           | "Arrows move the ring. Let go to fold."
  feet        | "Feet forward!"       | "Press as you reach the gold line."             | "Press Space as you reach the gold line."
  strike      | "Strike!"             | "Press as the rings meet."                      | "Press Space as the rings meet."
  haul        | "Haul it home"        | "Hold the sky, up and to the left."             | "Hold ↑ and ←."
  land        | "Land on the nest"    | "Hold on the nest to fly to it."                | "Steer onto it with the arrows."
  hurry       | "The eggs need you"   | "Fly back to the nest, even with nothing."      | "Fly back to the nest, even with nothing."
  shelter     | "The chicks need you" | "Fly back to the nest, even with nothing."      | "Fly back to the nest, even with nothing."
  glide       | "It's thrashing!"     | "Let go and glide until it tires."              | "Let go of the arrows until it tires."
}

pub fn Cue.advice(self, device: Device) -> Text {
  if device == :pointer { @by_pointer } else { @by_keyboard }
}

pub fn cue_for(shift: Shift, is_feeding: Bool = false) -> Cue {
  // The player is told to find a fish only if there's one that's swimming, stunned or falling.
  spec has_fish = shift.lake.fish.any(fish => not fish.is_caught or fish.plight is not none)
  spec is_free = shift.bird.motion is :flying | :surfacing
    and shift.lake.ledger.held is none
    and not shift.nest.is_restless()
  claim (result == :search) == (is_free and has_fish)
  claim (result == :leave) == (is_free and not has_fish)

  if shift.struggle() is some(struggle) {
    if struggle != :limp { return :glide }
    return if shift.bird.position.x < 3.0 { :land } else { :haul }
  }

  match shift.bird.motion {
    :flying | :surfacing if not shift.nest.is_restless() => {
      if shift.lake.fish.any(fish => fish.is_in_water() or fish.is_falling()) {
        :search
      } else {
        :leave
      }
    }
    :flying | :surfacing => if is_feeding { :shelter } else { :hurry }
    :hovering => :aim
    :stooping => :feet
    :reaching | :plunging => :strike
  }
}

pub data Chance { species: Species, seconds_left: F64 }

// The stunned fish that the prompt should name, if any.
pub fn second_chance(shift: Shift) -> Chance? {
  // There's one whenever the bird flies with empty talons, unless the nest needs a warning.
  claim (result is not none)
    == (shift.bird.motion == :flying
      and shift.lake.ledger.held is none
      and not shift.nest.is_restless()
      and shift.lake.fish.any(fish => fish.is_stunned()))

  // No other has less time.
  claim if result is some(chance) {
    shift.lake.fish.any(
      fish => fish.species == chance.species
        and identical(fish.stun_left(), some(chance.seconds_left))
    )
      and every fish in shift.lake.fish {
        if fish.stun_left() is some(left) { chance.seconds_left <= left }
      }
  }

  if shift.bird.motion != :flying or cue_for(shift) != :search { return none }
  shift.lake.fish
    .filter_map(fish => fish.stun_left()
      .map(left => Chance { species: fish.species, seconds_left: left }))
    .min_by(chance => chance.seconds_left)
}

pub table headline(verdict: Verdict) -> Str {
  :caught     => "Caught"
  :belly_flop => "Belly flop"
  :cut_short  => "Cut short"
  :no_fish    => "Empty water"
  :too_late   => "Too late"
  :spooked(_) => "It bolted"
  :fell_short => "Fell short"
  :no_strike  => "No strike"
  :above      => "Too shallow"
  :below      => "Too deep"
  :wide       => "Wide"
}

pub table lesson(verdict: Verdict, is_feeding: Bool, is_assisted: Bool) -> Str {
  :caught           | _     | _     => "Your talons closed where the fish really was."
  :belly_flop       | _     | _     => "Swing your feet forward before you hit the water."
  :cut_short        | true  | _     => "The last chick was lost before you could strike."
  :cut_short        | false | _     => "The last egg went cold before you could strike."
  :no_fish          | _     | _     => "There was no fish near your mark."
  :too_late         | _     | _     => "The stunned fish was gone before you could take it."
  :spooked(:shadow) | _     | _     => "Your shadow reached it. Dive from higher up, or at another slant."
  :spooked(:splash) | _     | _     => "A splash reached it before you did."
  :fell_short       | _     | true  => "You ran out of speed. Fold from higher up."
  :fell_short       | _     | false => "You ran out of speed. Fold from higher up, or swing your feet later."
  :no_strike        | _     | _     => "You got deep enough, but never closed your talons."
  :above            | _     | _     => "Your talons closed above it. A fish lies deeper than it looks."
  :below            | _     | _     => "Your talons had gone past it when they closed."
  :wide             | _     | _     => "The depth was right. Aim a little ahead of a swimming fish."
}

// The verdict on the latest dive, for as long as it's worth showing.
pub fn fresh_verdict(shift: Shift) -> Verdict? {
  latest = try shift.dives.last()
  is_fresh = shift.seconds() - latest.launch.surface.seconds < 6.0
  if is_fresh and cue_for(shift) is :search | :leave and latest.verdict != :caught {
    latest.verdict
  } else {
    none
  }
}
