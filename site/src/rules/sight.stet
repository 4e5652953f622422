// What the osprey sees. The picture of the lake draws its fish from glimpses, which don't say where
// a fish really is.
import ./fish { Fish }
import ./optics { apparent }
import ./species { Species }
import ./vector { Vector }
import ./water { Surface }

pub data Glimpse { species: Species, image: Vector, facing: F64, is_fleeing: Bool }

pub fn glimpses(eye: Vector, surface: Surface, fish: [Fish]) -> List<Glimpse> {
  // Every fish in the water is seen once, at the place that the eye and the surface give it.
  spec swimming = fish.filter(one => not one.is_caught)
  claim result.size == swimming.size
  claim every index, one in swimming {
    result[index].species == one.species
      and result[index].is_fleeing == one.is_fleeing()
      and identical(result[index].image, apparent(eye, surface, one.position))
  }

  fish.filter(one => not one.is_caught).map(one => glimpse(eye, surface, one))
}

fn glimpse(eye: Vector, surface: Surface, fish: Fish) -> Glimpse {
  Glimpse {
    species: fish.species,
    image: apparent(eye, surface, fish.position),
    facing: fish.facing,
    is_fleeing: fish.is_fleeing(),
  }
}
