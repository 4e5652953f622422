// A canvas that's drawn on in meters, with y pointing up as it does in the rules.
import browser
import math { tau }
import ../rules/vector { Vector, xy }
import ./camera { Camera }

pub data Pen { context: CanvasRenderingContext2D, camera: Camera }

pub fn size_of(canvas: HTMLCanvasElement) -> Vector {
  xy(max(F64(canvas.client_width), 1.0), max(F64(canvas.client_height), 1.0))
}

// Fits the canvas's pixels to the screen's, and points it where the camera looks.
pub fn Pen.on(canvas: HTMLCanvasElement, camera: Camera) -> Pen? {
  context = try canvas.get_context("2d")
  density = min(window.device_pixel_ratio, 2.0)
  width = (camera.size.x * density).to_int_clamped(1, 8192)
  height = (camera.size.y * density).to_int_clamped(1, 8192)
  if canvas.width != width { canvas.width = width }
  if canvas.height != height { canvas.height = height }

  scale = camera.scale * density
  context.set_transform(scale, 0, 0, -scale, -camera.left() * scale, camera.top() * scale)
  context.line_cap = :round
  context.line_join = :round
  Pen { context, camera }
}

pub fn points(pairs: [(F64, F64)]) -> List<Vector> { pairs.map(((x, y)) => xy(x, y)) }

// A number from 0 to 1 that looks random, but is always the same for the same `seed`.
pub fn noise(seed: F64) -> F64 { ((seed * 12.9898 + 4.1).sin() * 43758.5453).floor_mod(1.0) }

// Draws with the origin moved to `place`, and the axes stretched and then turned.
pub fn Pen.placed(self, place: Vector, stretch: Vector, angle: F64, draw: fn()) {
  @context.save()
  @context.translate(place.x, place.y)
  @context.scale(stretch.x, stretch.y)
  @context.rotate(angle)
  draw()
  @context.restore()
}

pub fn Pen.faded(self, opacity: F64, draw: fn()) {
  if opacity <= 0.0 { return }
  before = @context.global_alpha
  @context.global_alpha = before * min(opacity, 1.0)
  draw()
  @context.global_alpha = before
}

pub fn Pen.clipped(self, outline: [Vector], draw: fn()) {
  @context.save()
  @trace(outline)
  @context.clip()
  draw()
  @context.restore()
}

fn Pen.trace(self, corners: [Vector]) {
  @context.begin_path()
  for corner in corners { @context.line_to(corner.x, corner.y) }
}

fn Pen.fill(self, color: Str) {
  @context.fill_style = color
  @context.fill()
}

fn Pen.stroke(self, width: F64, color: Str) {
  @context.stroke_style = color
  @context.line_width = width
  @context.stroke()
}

pub fn Pen.polygon(self, corners: [Vector], color: Str) {
  @trace(corners)
  @fill(color)
}

// A polygon with its corners rounded off. A corner that's given twice stays sharp.
pub fn Pen.blob(self, corners: [Vector], color: Str) {
  @context.begin_path()
  start = corners[corners.size - 1].toward(corners[0], 0.5)
  @context.move_to(start.x, start.y)
  for index, corner in corners {
    end = corner.toward(corners[(index + 1) % corners.size], 0.5)
    @context.quadratic_curve_to(corner.x, corner.y, end.x, end.y)
  }

  @fill(color)
}

// Fills an outline with colors that are evenly spaced from the height `top` to `bottom`.
pub fn Pen.shaded(self, outline: [Vector], top: F64, bottom: F64, colors: [Text]) {
  gradient = @context.create_linear_gradient(0, top, 0, bottom)
  for index, color in colors {
    gradient.add_color_stop(F64(index) / F64(colors.size - 1), color)
  }

  @trace(outline)
  @context.fill_style = gradient
  @context.fill()
}

pub fn Pen.oval(self, center: Vector, radii: Vector, color: Str) {
  @context.begin_path()
  @context.ellipse(center.x, center.y, radii.x, radii.y, 0, 0, tau)
  @fill(color)
}

pub fn Pen.dot(self, center: Vector, radius: F64, color: Str) {
  @oval(center, xy(radius, radius), color)
}

// `color` has to be six hex digits, since two more are added for its opacity.
pub fn Pen.glow(self, center: Vector, radius: F64, color: Str) {
  gradient = @context.create_radial_gradient(center.x, center.y, 0, center.x, center.y, radius)
  gradient.add_color_stop(0, "{color}c0")
  gradient.add_color_stop(0.3, "{color}40")
  gradient.add_color_stop(1, "{color}00")
  @context.fill_style = gradient
  @context.fill_rect(center.x - radius, center.y - radius, 2.0 * radius, 2.0 * radius)
}

pub fn Pen.line(self, through: [Vector], width: F64, color: Str) {
  @trace(through)
  @stroke(width, color)
}

pub fn Pen.dashed(self, through: [Vector], width: F64, color: Str) {
  @context.set_line_dash([width * 2.0, width * 4.0])
  @line(through, width, color)
  @context.set_line_dash(List<F64>())
}

pub fn Pen.dotted(self, through: [Vector], width: F64, color: Str) {
  @context.set_line_dash([0.0, width * 2.0])
  @line(through, width, color)
  @context.set_line_dash(List<F64>())
}

pub fn Pen.ring(self, center: Vector, radius: F64, width: F64, color: Str) {
  @context.begin_path()
  @context.arc(center.x, center.y, radius, 0, tau)
  @stroke(width, color)
}

// The length in meters that covers this many pixels.
pub fn Pen.pixels(self, count: F64) -> F64 { count / @camera.scale }

// Words are the same size at any zoom.
pub fn Pen.label(self, text: Str, place: Vector, align: CanvasTextAlign, color: Str) {
  @placed(place, xy(1.0, -1.0) / @camera.scale, 0.0, () => {
    @context.font = "600 14px system-ui, sans-serif"
    @context.text_align = align
    @context.text_baseline = :middle
    @context.fill_style = color
    @context.fill_text(text, 0, 0)
  })
}

// The outline of all that's in view between two heights.
pub fn Pen.band(self, top: F64, bottom: F64) -> List<Vector> {
  (left, right) = (@camera.left() - 1.0, @camera.right() + 1.0)
  [xy(left, top), xy(right, top), xy(right, bottom), xy(left, bottom)]
}

// The outline of all that's between `edge` and the height `y`.
pub fn down_to(edge: [Vector], y: F64) -> List<Vector> {
  edge + [xy(edge[edge.size - 1].x, y), xy(edge[0].x, y)]
}
