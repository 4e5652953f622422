// A fish. Its shapes are for one that's a meter long and faces right.
import ../rules/species { Species }
import ../rules/vector { Vector, xy }
import ./pen { Pen, noise, points }

// `bend` swings the tail from -1 to 1, and `angle` lifts the nose.
pub data FishPose {
  place: Vector,
  facing: F64,
  bend: F64 = 0.0,
  angle: F64 = 0.0,
  is_belly_up: Bool = false,
}

data Markings { back: Text, flank: Text, belly: Text, fin: Text, girth: F64 }

fn markings_of(species: Species) -> Markings {
  match species {
    :perch => Markings {
      back: "#47602c",
      flank: "#c4c45a",
      belly: "#f7efc4",
      fin: "#e8643a",
      girth: 0.2,
    }
    :trout => Markings {
      back: "#4f5f58",
      flank: "#e3a79c",
      belly: "#fbf3e8",
      fin: "#9b9f8c",
      girth: 0.15,
    }
    :pike => Markings {
      back: "#2f4d2c",
      flank: "#7fa052",
      belly: "#e7ecc0",
      fin: "#a87a45",
      girth: 0.11,
    }
  }
}

pub fn draw_fish(pen: Pen, species: Species, pose: FishPose) {
  markings = markings_of(species)

  // A fish that's halfway through a turn is seen end on, and still has some width.
  width = max(pose.facing.abs(), 0.15).copysign(pose.facing)
  height = if pose.is_belly_up { -1.0 } else { 1.0 }
  pen.placed(pose.place, xy(width, height) * species.length, pose.angle, () => {
    draw_fins(pen, species, markings, pose.bend)
    draw_body(pen, markings, pose.bend)
    draw_pattern(pen, species, markings.girth)
    pen.blob(points([(0.25, -0.02), (0.25, -0.02), (0.08, -0.06), (0.14, -0.15)]), markings.fin)
    pen.dot(xy(0.38, 0.02), 0.026, "#fdf3c8")
    pen.dot(xy(0.384, 0.02), 0.016, "#10181a")
  })
}

fn spine(x: F64, bend: F64) -> Vector { xy(x, min(x, 0.0).powi(2) * bend * 0.7) }

fn draw_body(pen: Pen, markings: Markings, bend: F64) {
  profile = points([
    (0.5, 0.06), (0.45, 0.3), (0.36, 0.56), (0.24, 0.76), (0.1, 0.85), (-0.05, 0.8), (-0.2, 0.58),
    (-0.37, 0.2),
  ])
  back = profile.map(point => spine(point.x, bend) + xy(0.0, point.y * markings.girth))
  belly = profile.map(point => spine(point.x, bend) - xy(0.0, point.y * markings.girth * 0.85))
  colors = [markings.back, markings.flank, markings.belly]
  pen.shaded(back + belly.reversed(), markings.girth * 0.7, -markings.girth * 0.6, colors)
}

fn draw_fins(pen: Pen, species: Species, markings: Markings, bend: F64) {
  tail = points([(0.04, 0.0), (-0.18, 0.13), (-0.12, 0.0), (-0.18, -0.13)])
  pen.placed(spine(-0.35, bend), xy(1.0, 1.0), -bend * 0.7, () => pen.polygon(tail, markings.fin))

  // A pike's dorsal fin is set far back.
  root = spine(if species == :pike { -0.2 } else { 0.02 }, bend)
  dorsal = points([(0.2, 0.0), (0.06, markings.girth + 0.13), (-0.14, markings.girth), (-0.1, 0.0)])
  pen.blob(dorsal.map(point => root + point), markings.back)
  anal = points([(0.1, 0.0), (-0.03, -markings.girth - 0.08), (-0.09, -0.05)])
  pen.blob(anal.map(point => spine(-0.18, bend) + point), markings.fin)
}

fn draw_pattern(pen: Pen, species: Species, girth: F64) {
  if species == :perch {
    for x in [-0.13, -0.02, 0.09, 0.2] { pen.oval(xy(x, 0.05), xy(0.022, 0.09), "#33461fa0") }
    return
  }

  color = if species == :trout { "#33302cb0" } else { "#eef0b4c0" }
  for index in 0..16 {
    spot = xy(-0.16 + F64(index) * 0.027, (noise(F64(index)) - 0.3) * girth * 0.85)
    pen.dot(spot, 0.009, color)
  }
}
