// The banks, the old pine and the nest.
import ../rules/nest { Nest, nest_position }
import ../rules/osprey { Osprey }
import ../rules/posture { Posture }
import ../rules/vector { Vector, xy }
import ../rules/water { lake_length }
import ./chick_art { ChickPose, draw_chicks }
import ./osprey_art { draw_osprey, draw_perched }
import ./pen { Pen, noise, points }

// There are no `chicks` until the eggs have hatched.
pub fn draw(pen: Pen, nest: Nest, chicks: List<ChickPose>?) {
  draw_land(pen, nest.waited)
  if chicks is none and not nest.is_covered() { draw_eggs(pen, nest) }

  // The mate stands over the chicks, so that they can be seen.
  height = if chicks?.first() is some(chick) { 0.32 + 0.13 * F64(chick.day) } else { 0.15 }
  if nest.is_covered() { draw_sitter(pen, nest, height) } else { draw_deserter(pen, nest) }
  if chicks is some(hatched) { draw_chicks(pen, hatched, nest.waited) }
  draw_sticks(pen)
}

pub fn draw_land(pen: Pen, seconds: F64) {
  pen.placed(xy(nest_position.x, 0.0), xy(1.0, 1.0), 0.0, () => draw_pine(pen))
  draw_bank(pen, seconds)
  pen.placed(xy(lake_length, 0.0), xy(-1.0, 1.0), 0.0, () => draw_bank(pen, seconds))
}

fn draw_bank(pen: Pen, seconds: F64) {
  earth =
    points([(0.9, -0.12), (-0.3, 0.5), (-1.8, 0.85), (-9.0, 1.2), (-9.0, -0.2), (-1.0, -0.12)])
  turf = points([(0.1, 0.25), (-0.4, 0.52), (-1.8, 0.87), (-9.0, 1.22), (-9.0, 0.6), (-1.6, 0.45)])
  pen.blob(earth, "#2f4a38")
  pen.blob(turf, "#4d6e43")
  for index in 0..9 {
    size = noise(F64(index) + 0.5)
    color = if index % 2 == 0 { "#566268" } else { "#434f56" }
    pen.oval(xy(0.4 - F64(index) * 0.5, -0.03), xy(0.25 + 0.15 * size, 0.11 + 0.1 * size), color)
  }

  for index in 0..14 {
    root = xy(0.2 + F64(index) * 0.08, -0.1)
    lean = 0.3 * noise(root.x) - 0.1 + 0.05 * (seconds * 1.5 + root.x * 3.0).sin()
    tip = root + xy(lean, 0.5 + 0.6 * noise(root.x + 1.0))
    pen.line([root, tip], 0.025, "#3d5c3a")
    if index % 3 == 0 { pen.line([root.toward(tip, 0.82), tip], 0.06, "#5a3d29") }
  }
}

const bark = "#4b362c"

const trunk = [
  (-0.42, 0.3), (-0.24, 0.9), (-0.22, 2.0), (-0.1, 3.1), (0.12, 3.1), (0.06, 2.0), (0.13, 0.9),
  (0.3, 0.3),
]

fn draw_pine(pen: Pen) {
  pen.polygon(points(trunk), bark)
  pen.line(points([(-0.55, 3.1), (-0.05, 2.55), (0.55, 3.1)]), 0.09, bark)
  draw_bough(pen, xy(-0.1, 1.9), xy(-1.25, 2.4))
  draw_bough(pen, xy(0.0, 1.6), xy(0.95, 2.05))
  draw_bough(pen, xy(-0.1, 1.2), xy(-0.95, 1.6))
}

fn draw_bough(pen: Pen, root: Vector, tip: Vector) {
  pen.line([root, tip - xy(0.0, 0.1)], 0.07, bark)
  for index in 0..9 {
    across = noise(F64(index) + tip.y) - 0.5
    tuft = tip + xy(across * (1.0 - F64(index) * 0.07), F64(index) * 0.028 - 0.08)
    pen.oval(tuft, xy(0.27, 0.1), if index < 5 { "#22412f" } else { "#37613f" })
  }
}

pub fn draw_sticks(pen: Pen) {
  bowl = points([(-1.0, 0.06), (0.0, -0.02), (1.0, 0.06), (0.55, -0.55), (-0.55, -0.55)])
  pen.blob(bowl.map(point => nest_position + point), "#4a3526")
  colors = ["#8a6b48", "#6b4e33", "#b0916a"]
  for index in 0..54 {
    down = noise(F64(index))
    middle = nest_position + xy((noise(down) - 0.5) * (1.5 - 0.8 * down), -0.03 - 0.45 * down)
    half = xy(0.26, 0.0).rotated((noise(down + 1.0) - 0.5) * 0.9)
    pen.line([middle - half, middle + half], 0.028, colors[index % 3])
  }
}

// The mate fidgets through its last ten seconds.
fn draw_sitter(pen: Pen, nest: Nest, height: F64) {
  unrest = max(1.0 - nest.seconds_left() / 10.0, 0.0)
  rise = 0.01 * (nest.waited * 2.0).sin() + 0.1 * unrest * (nest.waited * 5.0).sin().abs()
  if height > 0.2 {
    for x in [-0.14, 0.14] {
      pen.line([nest_position + xy(x, height), nest_position + xy(x, -0.05)], 0.07, "#ddd2bf")
    }
  }

  draw_perched(pen, nest_position + xy(0.0, height + rise), 1.0, 0.2 + 2.0 * rise)
}

fn draw_eggs(pen: Pen, nest: Nest) {
  for index in 0..nest.young {
    egg = nest_position + xy(F64(index - 1) * 0.3, 0.12)
    pen.oval(egg, xy(0.12, 0.16), "#f3e6cf")
    for spot in [xy(-0.04, 0.06), xy(0.05, 0.02), xy(0.02, 0.1)] {
      pen.dot(egg + spot, 0.02, "#9c5a38")
    }
  }
}

fn draw_deserter(pen: Pen, nest: Nest) {
  away = nest.waited - nest.patience
  draw_osprey(pen, Osprey {
    position: nest_position + xy(-1.2 * away * away, 1.5 * away - 0.3),
    posture: Posture { facing: -1.0, pitch: 0.3, effort: 1.0 },
    wingbeats: away * 3.0,
  })
}
