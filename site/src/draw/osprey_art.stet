// An osprey. Its shapes are in meters from the middle of its body, with x toward its beak.
import math { tau }
import ../rules/osprey { Osprey }
import ../rules/posture { Posture, eye_on_body }
import ../rules/vector { Vector, xy }
import ./pen { Pen, points }

const brown = "#4a3529"
const dark_brown = "#2e211b"
const white = "#fbf7ee"
const cream = "#ddd2bf"

pub fn draw_osprey(pen: Pen, bird: Osprey) {
  posture = bird.posture

  // A bird that's halfway through a turn is seen end on, and still has some width.
  width = max(posture.facing.abs(), 0.2).copysign(posture.facing)
  pen.placed(bird.body(), xy(width, 1.0), posture.pitch, () => {
    draw_wing(pen, Wing(posture, bird.wingbeats, 1.0))
    draw_leg(pen, posture, xy(0.07, 0.04), cream)
    draw_body(pen)
    draw_leg(pen, posture, Vector {}, white)
    draw_wing(pen, Wing(posture, bird.wingbeats, -1.0))
  })
}

pub fn draw_perched(pen: Pen, place: Vector, facing: F64, pitch: F64) {
  closed_wing =
    points([(0.34, 0.14), (0.0, 0.24), (-0.9, 0.07), (-0.9, 0.07), (-0.2, -0.12), (0.25, -0.09)])
  pen.placed(place, xy(facing, 1.0), pitch, () => {
    draw_body(pen)
    pen.blob(closed_wing, dark_brown)
    pen.blob(points([(0.32, 0.13), (0.0, 0.22), (-0.45, 0.08), (0.2, -0.08)]), brown)
  })
}

const tail = [(-0.25, 0.09), (-0.84, 0.1), (-0.88, -0.02), (-0.82, -0.13), (-0.25, -0.07)]
const belly = [(-0.5, -0.02), (-0.2, -0.19), (0.2, -0.2), (0.24, -0.13), (-0.1, -0.13)]
const back = [(0.38, 0.14), (0.1, 0.21), (-0.2, 0.18), (-0.62, 0.03), (-0.2, 0.0), (0.2, 0.03)]

const trunk = [
  (0.63, 0.1), (0.57, 0.25), (0.4, 0.25), (0.25, 0.17), (-0.1, 0.18), (-0.58, 0.0),
  (-0.2, -0.19), (0.2, -0.21), (0.44, -0.01),
]

fn draw_body(pen: Pen) {
  pen.blob(points(tail), "#8c7865")
  for x in [-0.56, -0.67, -0.78] { pen.line([xy(x, 0.07), xy(x, -0.08)], 0.035, brown) }
  pen.blob(points(trunk), white)
  pen.blob(points(belly), cream)
  pen.blob(points(back), brown)
  draw_head(pen)
}

fn draw_head(pen: Pen) {
  crest = points([(0.48, 0.25), (0.3, 0.28), (0.35, 0.23), (0.26, 0.22), (0.38, 0.16)])
  pen.polygon(crest, white)
  mask = points([(0.62, 0.15), (0.52, 0.2), (0.38, 0.17), (0.2, 0.17), (0.26, 0.04), (0.44, 0.11)])
  pen.blob(mask, dark_brown)
  beak = points([(0.57, 0.18), (0.71, 0.17), (0.7, 0.04), (0.7, 0.04), (0.66, 0.1), (0.57, 0.08)])
  pen.blob(beak, "#22252c")
  pen.dot(eye_on_body, 0.028, "#ffd23c")
  pen.dot(eye_on_body + xy(0.004, -0.003), 0.015, "#111111")
}

fn draw_leg(pen: Pen, posture: Posture, offset: Vector, color: Str) {
  hip = xy(-0.08, -0.1) + offset
  foot = xy(-0.42, -0.13).toward(posture.talons_on_body(), posture.feet) + offset
  heel = hip.toward(foot, 0.5) + xy(-0.06, -0.04) * posture.feet
  pen.line([heel, foot], 0.05, "#b9c4c6")
  pen.line([hip, heel], 0.11, color)

  along = (foot - heel).direction()
  for spread in [-1.0, 0.15, 1.0] {
    knuckle = foot + along.rotated(spread * (0.2 + posture.feet)) * 0.08
    pen.line([foot, knuckle], 0.035, "#b9c4c6")
    pen.line([knuckle, knuckle + along * 0.06], 0.02, "#1a1a1e")
  }
}

// A wing is a flat shape with a hinge at the wrist. `arm` and `hand` are how far its two parts are
// raised, in radians, and `side` is 1 for the far wing and -1 for the near one.
data Wing { arm: F64, hand: F64, sweep: F64, side: F64 }

const wrist = 0.55

fn Wing.new(posture: Posture, wingbeats: F64, side: F64) -> Wing {
  phase = wingbeats * tau

  // Wings that are half folded are thrown up over the back.
  raised = 0.55 - 0.25 * posture.effort + 2.6 * posture.fold * (1.0 - posture.fold)
  Wing {
    arm: raised + 0.9 * posture.effort * phase.cos(),
    hand: raised - 0.1 + 1.1 * posture.effort * (phase - 0.7).cos(),
    sweep: posture.fold,
    side,
  }
}

// Each of `shape` is a distance toward the beak, and then a distance out from the shoulder.
fn Wing.project(self, shape: [(F64, F64)]) -> List<Vector> {
  shape.map(((forward, span)) => {
    (inner, outer) = (min(span, wrist), max(span - wrist, 0.0))
    up = inner * @arm.sin() + outer * @hand.sin()
    away = (inner * @arm.cos() + outer * @hand.cos()) * @side
    xy(
      forward - @sweep * outer * 0.85 + away * 0.16,
      0.1 + (up + away * 0.14) * (1.0 - 0.3 * @sweep),
    )
  })
}

const wing_outline = [
  (0.22, -0.04), (0.26, 0.25), (0.42, 0.58), (0.26, 1.0), (0.06, 1.42), (0.06, 1.42), (0.07, 1.15),
  (-0.06, 1.46), (-0.06, 1.46), (-0.01, 1.1), (-0.16, 1.38), (-0.16, 1.38), (-0.07, 1.04),
  (-0.23, 1.24), (-0.23, 1.24), (-0.14, 0.98), (-0.24, 0.95), (-0.2, 0.62), (-0.32, 0.3),
  (-0.26, -0.04),
]

const wing_coverts = [
  (0.2, -0.06), (0.24, 0.25), (0.39, 0.58), (0.24, 0.98), (0.04, 0.92), (0.02, 0.55), (-0.1, 0.25),
  (-0.12, -0.06),
]

const wing_quills = [
  (0.1, -0.04), (0.25, 1.05), (-0.14, 1.05), (-0.16, 0.6), (-0.27, 0.3), (-0.22, -0.04),
]

const wing_bars = [
  [(-0.13, 0.1), (-0.13, 0.3), (-0.04, 0.6), (-0.01, 0.95)],
  [(-0.2, 0.1), (-0.2, 0.3), (-0.12, 0.6), (-0.08, 0.95)],
]

const wrist_patch = [(0.36, 0.46), (0.37, 0.78), (0.12, 0.76), (0.1, 0.5)]

// A raised near wing shows its pale underside, and so does a lowered far one.
fn draw_wing(pen: Pen, wing: Wing) {
  pen.blob(wing.project(wing_outline), dark_brown)
  if wing.arm * wing.side > -0.14 or wing.sweep > 0.8 {
    pen.blob(wing.project(wing_coverts), brown)
    return
  }

  pen.blob(wing.project(wing_quills), "#b5a590")
  for bar in wing_bars { pen.line(wing.project(bar), 0.022, "#6f5b49") }
  pen.blob(wing.project(wing_coverts), white)
  pen.blob(wing.project(wrist_patch), brown)
}
