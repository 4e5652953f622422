// Which fish are in the lake at the start of a shift.
import random
import ./fish { Fish }
import ./species { Grams, Species }
import ./vector { xy }

// From the nest outward. The best fish are the longest haul from home.
const stations: List<Species> = [
  :perch, :perch, :trout, :perch, :trout, :pike, :trout, :perch, :pike, :trout, :pike,
]

const first_station = 8.0
const station_gap = 2.6

pub fn stock(edit rng: random.Rng) -> List<Fish> {
  var fish = List<Fish>()
  for index, species in stations {
    fish.push(spawn(edit rng, species, first_station + F64(index) * station_gap))
  }

  fish
}

// The fish that haven't been caught, each calm and back in its own stretch of water.
pub fn survivors(fish: [Fish]) -> List<Fish> {
  fish
    .filter(one => not one.is_caught)
    .map(one => Fish { ..one, position: one.home, facing: one.heading, fright: none })
}

fn spawn(edit rng: random.Rng, species: Species, x: F64) -> Fish {
  depth = species.shallowest + rng.float() * (species.deepest - species.shallowest)
  heading = if rng.chance(0.5) { 1.0 } else { -1.0 }

  // Weights go by 100 g, so that the ones on the screen add up to the total on the screen.
  steps = rng.below(Int(species.heaviest - species.lightest) / 100 + 1)
  Fish {
    species,
    grams: species.lightest + Grams(steps * 100),
    home: xy(x, -depth),
    position: xy(x + rng.float() * 2.0 - 1.0, -depth),
    heading,
    facing: heading,
  }
}
