// All that's behind the play: the sky, the hills, and the lake stretching away to its far shore.
import ../rules/hours { Hour }
import ../rules/vector { Vector, xy }
import ./camera { Camera }
import ./light { Light }
import ./pen { Pen, down_to, noise }

const horizon = 1.15

pub fn draw(pen: Pen, hour: Hour, seconds: F64) {
  light = Light.at(hour)
  pen.shaded(pen.band(pen.camera.top(), 0.0), max(pen.camera.top(), 7.5), 1.8, light.sky)

  // The sun is too far off to slide past, so it keeps its place in the view.
  sun = xy(pen.camera.center.x - hour.sun_slant * 3.2, 6.2 - hour.sun_slant.abs() * 1.0)
  pen.glow(sun, 4.0, light.sun)
  pen.dot(sun, 0.42, light.sun)

  distant(pen, 0.06, seconds * hour.wind * 0.25, far => draw_clouds(far, light.cloud))
  draw_hills(pen, light)
  draw_far_water(pen, light)
  distant(pen, 0.55, 0.0, far => draw_glints(far, light.sun, hour.wind, seconds))
}

// Draws a layer that slides past at a fraction of the camera's `pace`, and has drifted to the
// right.
fn distant(pen: Pen, pace: F64, drift: F64, draw_layer: fn(Pen)) {
  center = xy(pen.camera.center.x * pace - drift, pen.camera.center.y)
  far = Pen { ..pen, camera: Camera { ..pen.camera, center } }
  pen.placed(pen.camera.center - center, xy(1.0, 1.0), 0.0, () => draw_layer(far))
}

fn draw_clouds(pen: Pen, color: Str) {
  for x in pen.camera.columns(4.3) {
    base = xy(x + noise(x) * 2.0, 4.1 + noise(x + 1.0) * 2.7)
    width = 1.2 + noise(x + 2.0) * 1.3
    top = List.filled_by(41, index => base + cloud_edge(x, F64(index) / 20.0 - 1.0) * width)
    pen.shaded(top, base.y + width * 0.3, base.y, ["{color}b0", "{color}18"])
  }
}

// `across` runs from -1 to 1, and each half turn of the sine makes a billow.
fn cloud_edge(seed: F64, across: F64) -> Vector {
  xy(across, (1.0 - across * across) * (0.15 + 0.09 * (across * 6.0 + seed).sin().abs()))
}

fn draw_hills(pen: Pen, light: Light) {
  distant(pen, 0.1, 0.0, far => draw_ridge(far, 3.0, 2.3, [light.hills[0], light.sky[2]]))
  distant(pen, 0.2, 0.0, far => draw_ridge(far, 11.0, 1.25, [light.hills[1], light.hills[0]]))
  distant(pen, 0.35, 0.0, far => draw_forest(far, light.hills[2]))
}

fn draw_ridge(pen: Pen, seed: F64, height: F64, colors: [Text]) {
  crest = pen.camera.columns(0.25).map(x => xy(x, horizon + height * ridge_height(x + seed)))
  pen.shaded(down_to(crest, horizon), horizon + height * 0.7, horizon - 0.6, colors)
}

fn ridge_height(x: F64) -> F64 {
  1.05
    - 0.55 * (x * 0.27).sin().abs()
    - 0.2 * (x * 0.71 + 1.0).sin().abs()
    + 0.025 * (x * 3.3).sin()
}

fn draw_forest(pen: Pen, color: Str) {
  var treetops = List<Vector>()
  for x in pen.camera.columns(0.13) {
    height = (0.3 + 0.16 * (x * 0.6).sin()) * (0.6 + 0.7 * noise(x))
    treetops.push(xy(x, horizon + height))
    treetops.push(xy(x + 0.065, horizon + height * 0.4))
  }

  pen.polygon(down_to(treetops, horizon), color)
}

fn draw_far_water(pen: Pen, light: Light) {
  pen.shaded(pen.band(horizon, -0.3), horizon, -0.3, [light.sky[3], light.sky[2], light.sky[1]])
  squash = 0.42
  pen.faded(0.4, () => {
    pen.placed(
      xy(0.0, horizon * (1.0 + squash)),
      xy(1.0, -squash),
      0.0,
      () => draw_hills(pen, light),
    )
  })
}

fn draw_glints(pen: Pen, color: Str, wind: F64, seconds: F64) {
  for x in pen.camera.columns(0.23) {
    nearness = noise(x)
    twinkle = (seconds * (0.8 + wind) + x * 40.0).sin()
    radii = xy(0.1 + 0.35 * nearness, 0.006 + 0.01 * nearness)
    pen.faded(
      twinkle * 0.5,
      () => pen.oval(xy(x, (horizon - 0.05) * (1.0 - nearness)), radii, color),
    )
  }
}
