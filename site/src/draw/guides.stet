// The marks that help a player to aim and time a dive. None of them gives away where a fish is.
import ../play/pacing { feet_height }
import ../rules/dive { along_dive }
import ../rules/osprey { Osprey }
import ../rules/vector { Vector, xy }
import ./pen { Pen }

pub const gold = "#ffd166"
const mark_radius = 0.2

pub fn draw(pen: Pen, bird: Osprey, mark: Vector) {
  if bird.motion != :hovering and not bird.is_diving() { return }
  if bird.position.y > mark.y { pen.dashed([mark, bird.position], 0.03, "#ffffffc0") }
  if bird.motion is :hovering | :stooping { draw_feet_zone(pen, bird.position, mark) }
  draw_mark(pen, mark)

  // This ring closes on the mark just as the talons get there.
  if bird.motion is :reaching | :plunging {
    pen.ring(mark, mark_radius + max(bird.position.y - mark.y, 0.0) * 0.45, 0.025, "#ffffff")
  }
}

pub fn draw_mark(pen: Pen, mark: Vector) {
  pen.ring(mark, mark_radius, 0.085, "#10222e70")
  pen.ring(mark, mark_radius, 0.045, gold)
  pen.dot(mark, 0.03, gold)
}

fn draw_feet_zone(pen: Pen, talons: Vector, mark: Vector) {
  top = along_dive(talons, mark, min(feet_height, talons.y))
  pen.line([top, along_dive(talons, mark, 0.0)], 0.13, "#10222e50")
  pen.line([top, along_dive(talons, mark, 0.0)], 0.08, gold)
}

// Rays around a struggling fish, so that the player needn't look away to know when to glide.
pub fn draw_warning(pen: Pen, center: Vector, radius: F64, force: F64) {
  for angle in [0.2, -0.4, -1.0, -1.57, -2.14, -2.74, -3.34] {
    ray = xy(1.0, 0.0).rotated(angle)
    pen.line(
      [center + ray * (radius + 0.12), center + ray * (radius + 0.24 + 0.15 * force)],
      0.06,
      "#ff4f33",
    )
  }
}
