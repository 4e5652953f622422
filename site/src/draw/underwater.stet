// The water as the osprey sees it. Everything in it goes through the same optics as the fish, so
// the bed sags beneath the bird, and a shadow that's seen to cover a fish really does.
import math { pi }
import ../rules/frights { Shadow, Splash, shadow_half_width }
import ../rules/optics { apparent }
import ../rules/shift { Shift }
import ../rules/sight { Glimpse }
import ../rules/vector { Vector, xy }
import ../rules/water { Surface, bed_height, lake_length }
import ./fish_art { FishPose, draw_fish }
import ./light { Light }
import ./pen { Pen, down_to, noise }

const bed_colors: List<Text> = ["#42503f", "#254048", "#0d1a24"]

data Viewpoint { eye: Vector, surface: Surface }

fn Viewpoint.sees(self, place: Vector) -> Vector {
  if @surface.covers(place) { apparent(@eye, @surface, place) } else { place }
}

fn waterline(pen: Pen, surface: Surface) -> List<Vector> {
  pen.camera.columns(0.2).map(x => surface.point(x))
}

pub fn water_outline(pen: Pen, surface: Surface) -> List<Vector> {
  down_to(waterline(pen, surface), pen.camera.bottom())
}

pub fn draw(pen: Pen, shift: Shift) {
  viewpoint = Viewpoint { eye: shift.bird.eye(), surface: shift.surface() }
  light = Light.at(shift.hour)
  bed = pen.camera.columns(0.3).map(x => viewpoint.sees(xy(x, bed_height(x))))
  water = water_outline(pen, shift.surface())
  pen.shaded(water, 0.0, -3.2, light.depths)
  pen.clipped(water, () => {
    draw_sunbeams(pen, light.sun, shift.shadow().lean, shift.seconds())
    draw_weeds(pen, viewpoint)
    draw_bed(pen, viewpoint, bed)
    for glimpse in shift.glimpses() { draw_glimpse(pen, glimpse, shift.seconds()) }
    pen.clipped(down_to(bed, 0.2), () => draw_shadow(pen, viewpoint, shift.shadow()))
    for splash in shift.lake.splashes { draw_splash_ring(pen, viewpoint, splash) }
  })
}

fn draw_sunbeams(pen: Pen, color: Str, lean: F64, seconds: F64) {
  for x in pen.camera.columns(1.7) {
    (left, right) = (xy(x + noise(x), 0.1), xy(x + noise(x) + 0.15 + 0.4 * noise(x + 1.0), 0.1))
    down = xy(lean, -1.0) * 2.6
    pen.faded(0.6 + 0.4 * (seconds * 0.9 + x * 5.0).sin(), () => {
      pen.shaded([left, right, right + down, left + down], 0.0, -2.4, ["{color}24", "{color}00"])
    })
  }
}

fn draw_bed(pen: Pen, viewpoint: Viewpoint, bed: [Vector]) {
  pen.shaded(down_to(bed, pen.camera.bottom()), 0.0, -4.0, bed_colors)
  for x in pen.camera.columns(0.45) {
    size = 0.04 + 0.17 * noise(x).powi(2)
    stone = viewpoint.sees(xy(x, bed_height(x))) - xy(0.0, 0.7 * noise(x + 3.0).powi(2))
    pen.oval(stone, xy(size * 1.5, size * 0.7), "#8fb5ad26")
  }
}

fn draw_weeds(pen: Pen, viewpoint: Viewpoint) {
  for x in pen.camera.columns(0.7) {
    if noise(x) < 0.4 or bed_height(x) > -1.2 { continue }
    root = viewpoint.sees(xy(x, bed_height(x) - 0.1))
    top = viewpoint.sees(xy(x, bed_height(x) + 1.1 * noise(x)))
    for spread in [-0.2, 0.0, 0.22] {
      sway = 0.08 * (viewpoint.surface.seconds * 1.3 + x + spread * 5.0).sin()
      tip = root.toward(top, 1.0 - spread.abs()) + xy(spread + sway, 0.0)
      middle = root.toward(top, 0.5) + xy(spread * 0.3, 0.0)
      pen.blob([root, root, middle - xy(0.05, 0.0), tip, tip, middle + xy(0.05, 0.0)], "#2f7a62b0")
    }
  }
}

// A stunned fish fades to half over its last three seconds.
fn stunned_opacity(seconds_left: F64) -> F64 { (0.5 + seconds_left / 6.0).clamp(0.5, 1.0) }

expect [10.0, 3.0, 1.5, 0.0].map(stunned_opacity) == [1.0, 1.0, 0.75, 0.5]

fn draw_glimpse(pen: Pen, glimpse: Glimpse, seconds: F64) {
  if glimpse.stun_left is some(left) {
    pose = FishPose { place: glimpse.image, facing: glimpse.facing, is_belly_up: true }
    pen.faded(stunned_opacity(left), () => draw_fish(pen, glimpse.species, pose))
    return
  }

  bend = if glimpse.is_fleeing {
    0.7 * (seconds * 30.0).sin()
  } else {
    0.25 * (seconds * 6.0 + glimpse.image.x * 2.0).sin()
  }

  draw_fish(pen, glimpse.species, FishPose { place: glimpse.image, facing: glimpse.facing, bend })
}

// Down the left edge of the shadow, and back up the right, in true places.
fn outline_of(shadow: Shadow) -> List<Vector> {
  third = (shadow.depth - shadow.top) / 3.0
  depths = [shadow.top, shadow.top + third, shadow.depth - third, shadow.depth]
  middle = depths.map(depth => xy(shadow.middle_at(depth), -depth))
  half = xy(shadow_half_width, 0.0)
  middle.map(point => point - half) + middle.reversed().map(point => point + half)
}

fn draw_shadow(pen: Pen, viewpoint: Viewpoint, shadow: Shadow) {
  if shadow.depth <= 0.0 { return }
  pen.shaded(outline_of(shadow).map(point => viewpoint.sees(point)), 0.0, -shadow.depth, [
    "#04101f80", "#04101f1c",
  ])
}

// The half of the ring that's under water, in true places.
fn arc_of(splash: Splash) -> List<Vector> {
  List.filled_by(
    25,
    index => splash.center + xy(splash.radius, 0.0).rotated(-pi * F64(index) / 24.0),
  )
}

fn draw_splash_ring(pen: Pen, viewpoint: Viewpoint, splash: Splash) {
  pen.faded(0.7 - 0.6 * splash.radius / splash.range, () => {
    pen.line(arc_of(splash).map(point => viewpoint.sees(point)), 0.04, "#e8fbff")
  })
}

// This goes over the bird, so that whatever is under water is tinted by it.
pub fn draw_surface(pen: Pen, surface: Surface) {
  pen.polygon(water_outline(pen, surface), "#1f7f9426")
  open_water = waterline(pen, surface).filter(point => 0.7 < point.x < lake_length - 0.7)
  pen.line(open_water, 0.035, "#f4fdffc8")
}
