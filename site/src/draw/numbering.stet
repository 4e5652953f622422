// Where "Whole shift" puts each dive's number, beside its fish or its ring.
import math { tau }
import ../rules/dive { Dive, along_dive }
import ../rules/recap { featured_fish, whole_shift }
import ../rules/shift { Shift }
import ../rules/vector { Vector, xy }
import ./camera { Camera }

// `number` is written at `place`, and belongs to the fish or the ring at `owner`.
pub data Tag { number: Int, owner: Vector, place: Vector }

// The room that a number of two digits takes up, in pixels.
const tag_size = Vector { x: 20.0, y: 14.0 }

// The places to try, in pixels from the owner, on circles around it. Nearer is better, and so is
// lower, since the dives and their rays come from above.
const offsets: List<Vector> = List
  .filled_by(
    12 * 16,
    index => xy(0.0, -20.0 - 10.0 * F64(index / 12)).rotated(tau * F64(index % 12) / 12.0),
  )
  .sorted_by(offset => (offset.length() + 0.3 * offset.y).to_int_clamped())

pub const badge_radius = 11.0

// Each dive also has its number on a badge, which is on its path.
pub fn badge_place(dive: Dive) -> Vector {
  along_dive(dive.launch.from, dive.launch.mark, max(0.8, dive.end.y + 0.6))
}

// Something that a number mustn't cover. Its size is in meters.
data Patch { center: Vector, size: Vector }

fn Patch.overlaps(self, other: Patch) -> Bool {
  (gap, room) = (other.center - @center, (@size + other.size) / 2.0)
  gap.x.abs() < room.x and gap.y.abs() < room.y
}

fn Patch.is_in_view(self, camera: Camera) -> Bool {
  (gap, room) = (@center - camera.center, (camera.size / camera.scale - @size) / 2.0)
  gap.x.abs() <= room.x and gap.y.abs() <= room.y
}

// The fish, the rings, the talons' crosses and the badges.
fn drawn_patches(camera: Camera, shift: Shift) -> List<Patch> {
  var patches = List<Patch>()
  for fish in whole_shift(shift) {
    patches.push(Patch { center: fish.position, size: xy(fish.species.length, 0.4) })
  }

  pixel = xy(1.0, 1.0) / camera.scale
  for dive in shift.dives {
    patches.push(Patch { center: dive.end, size: pixel * 12.0 })
    patches.push(Patch { center: badge_place(dive), size: pixel * (2.0 * badge_radius) })
    if featured_fish(dive) is some(fish) {
      patches.push(Patch { center: fish.position, size: pixel * 12.0 })
    }
  }

  patches
}

// With no room anywhere near, it's better to overlap than to leave a number out.
fn clear_patch(camera: Camera, owner: Vector, taken: [Patch]) -> Patch {
  choices = offsets.map(offset => Patch {
    center: owner + offset / camera.scale,
    size: tag_size / camera.scale,
  })

  choices.first_where(
    patch => patch.is_in_view(camera) and not taken.any(other => patch.overlaps(other))
  ) else choices[0]
}

pub fn tags(camera: Camera, shift: Shift) -> List<Tag> {
  // Each dive's number belongs to the place where its fish was at that dive's fold.
  claim every index, dive in shift.dives {
    if featured_fish(dive) is some(fish) {
      result.any(tag => tag.number == index + 1 and identical(tag.owner, fish.position))
    }
  }

  var placed = List<Tag>(), taken = drawn_patches(camera, shift)
  for index, dive in shift.dives {
    fish = featured_fish(dive) else continue
    patch = clear_patch(camera, fish.position, taken)
    placed.push(Tag { number: index + 1, owner: fish.position, place: patch.center })
    taken.push(patch)
  }

  placed
}
