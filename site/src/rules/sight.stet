// What the osprey sees. The picture of the lake draws its fish from glimpses, which don't say where
// a fish really is.
import ./fish { Fish }
import ./optics { apparent }
import ./species { Species }
import ./vector { Vector }
import ./water { Surface }

pub data Glimpse { species: Species, image: Vector, facing: F64, is_fleeing: Bool, stun_left: F64? }

pub fn glimpses(eye: Vector, surface: Surface, fish: [Fish]) -> List<Glimpse> {
  // Every fish in the water is seen once, at the place that the eye and the surface give it.
  spec present = fish.filter(one => not one.is_caught or one.is_stunned())
  claim result.size == present.size
  claim every index, one in present {
    result[index].species == one.species
      and result[index].is_fleeing == one.is_fleeing()
      and identical(result[index].stun_left, one.stun_left())
      and identical(result[index].image, apparent(eye, surface, one.position))
  }

  fish.filter(one => one.is_in_water()).map(one => glimpse(eye, surface, one))
}

fn glimpse(eye: Vector, surface: Surface, fish: Fish) -> Glimpse {
  Glimpse {
    species: fish.species,
    image: apparent(eye, surface, fish.position),
    facing: fish.facing,
    is_fleeing: fish.is_fleeing(),
    stun_left: fish.stun_left(),
  }
}
