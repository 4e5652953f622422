// The pictures of the nest at the end of a day, and at the end of the season.
import math { tau }
import ../rules/nest { nest_position }
import ../rules/osprey { Osprey }
import ../rules/posture { Posture }
import ../rules/vector { Vector, xy }
import ./camera { Camera }
import ./chick_art { ChickPose, draw_chicks }
import ./landscape
import ./osprey_art { draw_osprey, draw_perched }
import ./pen { Pen }
import ./shore

pub fn portrait_camera(size: Vector) -> Camera {
  Camera.framing(size, nest_position + xy(0.0, 0.25), xy(3.6, 2.2))
}

pub fn draw(pen: Pen, chicks: [ChickPose], seconds: F64) {
  landscape.draw(pen, :dusk, seconds)
  shore.draw_land(pen, seconds)
  for side in [-1.0, 1.0] {
    pen.line(
      [nest_position + xy(side * 0.92, 0.2), nest_position + xy(side * 0.74, -0.05)],
      0.07,
      "#ddd2bf",
    )
    draw_perched(
      pen,
      nest_position + xy(side * 0.9, 0.3),
      -side,
      0.65 + 0.03 * (seconds + side).sin(),
    )
  }

  draw_chicks(pen, chicks, seconds)
  shore.draw_sticks(pen)
}

const circuit_center = nest_position + xy(3.6, 0.7)

pub fn flight_camera(size: Vector) -> Camera {
  Camera.framing(size, nest_position + xy(2.5, 0.8), xy(9.0, 3.8))
}

// The fledglings circle beside the nest, evenly spaced.
pub fn draw_fledglings(pen: Pen, count: Size, seconds: F64) {
  claim draw_osprey.calls.size == count

  for index in 0..count {
    turn = seconds * 0.7 + tau * F64(index) / F64(count)
    place = circuit_center + xy(2.2 * turn.cos(), 0.7 * turn.sin())
    pen.placed(place, xy(0.7, 0.7), 0.0, () => draw_osprey(pen, Osprey {
      position: Vector {},
      posture: Posture {
        facing: (-3.0 * turn.sin()).clamp(-1.0, 1.0),
        pitch: 0.2 * turn.cos(),
        effort: 0.8,
      },
      wingbeats: seconds * 2.0 + F64(index) * 0.3,
    }))
  }
}
