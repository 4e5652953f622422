// The last picture of a day, in which the eggs that stayed warm have hatched.
import ../rules/nest { Young, nest_position }
import ../rules/vector { Vector, xy }
import ./camera { Camera }
import ./landscape
import ./osprey_art { draw_perched }
import ./pen { Pen, points }
import ./shore

pub fn portrait_camera(size: Vector) -> Camera {
  Camera.framing(size, nest_position + xy(0.0, 0.25), xy(3.6, 2.2))
}

pub fn draw(pen: Pen, chicks: Young, seconds: F64) {
  landscape.draw(pen, :dusk, seconds)
  shore.draw_land(pen, seconds)
  for side in [-1.0, 1.0] {
    pen.line(
      [nest_position + xy(side * 0.92, 0.2), nest_position + xy(side * 0.74, -0.05)],
      0.07,
      "#ddd2bf",
    )
    draw_perched(
      pen,
      nest_position + xy(side * 0.9, 0.3),
      -side,
      0.65 + 0.03 * (seconds + side).sin(),
    )
  }

  for index in 0..chicks {
    across = (F64(index) - F64(chicks - 1) / 2.0) * 0.34
    bob = (seconds * 3.0 + F64(index) * 2.0).sin()
    facing = if across < 0.0 { -1.0 } else { 1.0 }
    pen.placed(
      nest_position + xy(across, 0.02 * bob),
      xy(facing, 1.0),
      0.15 + 0.1 * bob,
      () => draw_chick(pen),
    )
  }

  shore.draw_sticks(pen)
}

fn draw_chick(pen: Pen) {
  pen.oval(xy(0.0, 0.03), xy(0.13, 0.18), "#a8977f")
  pen.polygon(points([(0.09, 0.29), (0.19, 0.24), (0.09, 0.22)]), "#22252c")
  pen.dot(xy(0.02, 0.25), 0.1, "#f0e6d2")
  pen.oval(xy(0.02, 0.26), xy(0.08, 0.024), "#7b6651")
  pen.dot(xy(0.06, 0.265), 0.016, "#111111")
}
