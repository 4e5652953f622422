// The side view that's shown at a changeover, in the style of a page from a field notebook.
import browser
import ../rules/dive { Dive, Launch, Quarry, along_dive }
import ../rules/osprey { Osprey }
import ../rules/posture { Posture }
import ../rules/shift { Shift }
import ../rules/vector { Vector, xy }
import ../rules/water { Surface, bed_height }
import ./camera { Camera }
import ./fish_art { FishPose, draw_fish }
import ./osprey_art { draw_osprey }
import ./pen { Pen, down_to }
import ./underwater { water_outline }

const ink = "#22333f"
const rust = "#c2402a"
const amber = "#94600a"

pub fn close_up_camera(size: Vector, dive: Dive) -> Camera {
  x = dive.quarry?.image.x else dive.end.x
  deepest = min(dive.quarry?.at_end.position.y else 0.0, dive.end.y)
  (top, bottom) = (2.4, min(deepest - 0.6, -1.8))
  Camera.framing(size, xy(x, (top + bottom) / 2.0), xy(5.6, top - bottom))
}

// A shift without a dive gets the near half of the lake.
pub fn overview_camera(size: Vector, dives: [Dive]) -> Camera {
  left = (dives.map(dive => min(dive.launch.from.x, dive.end.x)).min() else 6.0) - 2.5
  right = (dives.map(dive => max(dive.launch.from.x, dive.end.x)).max() else 20.0) + 2.5
  Camera.framing(size, xy((left + right) / 2.0, 2.0), xy(right - left, 11.0))
}

// As `revealed` goes from 0 to 1, the fish sinks from where it looked to where it was.
pub fn draw_close_up(pen: Pen, dive: Dive, revealed: F64) {
  draw_section(pen, dive.launch.surface)
  if dive.quarry is some(quarry) {
    draw_quarry(pen, dive.launch, quarry, revealed)
    pen.faded(revealed, () => annotate(pen, dive, quarry))
  }

  draw_path(pen, dive, striking_bird(dive.launch).position)
  draw_osprey(pen, striking_bird(dive.launch))
}

pub fn draw_overview(pen: Pen, shift: Shift) {
  draw_section(pen, Surface {})
  if shift.dives.is_empty() {
    for fish in shift.lake.fish {
      draw_fish(pen, fish.species, FishPose { place: fish.position, facing: fish.heading })
    }
  }

  for index, dive in shift.dives {
    posture = Posture { facing: heading(dive.launch), pitch: 0.55, feet: 0.6, effort: 1.0 }
    draw_osprey(pen, Osprey { position: dive.launch.from, posture })
    if dive.quarry is some(quarry) { draw_quarry(pen, dive.launch, quarry, 1.0) }
    draw_path(pen, dive, dive.launch.from)
    badge = along_dive(dive.launch.from, dive.launch.mark, 0.8)
    pen.dot(badge, pen.pixels(11.0), rust)
    pen.label("{index + 1}", badge, :center, "#ffffff")
  }
}

fn heading(launch: Launch) -> F64 {
  if launch.mark.x < launch.from.x { -1.0 } else { 1.0 }
}

fn striking_bird(launch: Launch) -> Osprey {
  line = launch.mark - launch.from
  pitch = line.y.atan2(line.x.abs()) / 2.0
  Osprey {
    position: along_dive(launch.from, launch.mark, 0.2),
    posture: Posture { facing: heading(launch), pitch, fold: 0.5, feet: 1.0, lunge: 1.0 },
  }
}

fn draw_section(pen: Pen, surface: Surface) {
  pen.polygon(pen.band(pen.camera.top(), pen.camera.bottom()), "#ecdfc3")
  pen.shaded(water_outline(pen, surface), 0.0, -3.0, ["#c3e2e0", "#8fc0cc"])
  pen.line(pen.camera.columns(0.2).map(x => surface.point(x)), pen.pixels(2.0), "#3c7f92")
  bed = pen.camera.columns(0.2).map(x => xy(x, min(bed_height(x), 0.5)))
  pen.polygon(down_to(bed, pen.camera.bottom() - 1.0), "#b3a582")

  (left, right) = (pen.camera.left(), pen.camera.right())
  for meters in 1..=2 {
    y = -F64(meters)
    if y < pen.camera.bottom() + pen.pixels(10.0) { break }
    pen.line([xy(left + pen.pixels(40.0), y), xy(right, y)], pen.pixels(1.0), "{ink}24")
    pen.label("{meters} m", xy(left + pen.pixels(8.0), y), :left, "{ink}b0")
  }
}

fn draw_quarry(pen: Pen, launch: Launch, quarry: Quarry, revealed: F64) {
  fish = quarry.at_launch
  pose = FishPose { place: quarry.image, facing: fish.heading }
  place = quarry.image.toward(fish.position, revealed)
  pen.faded(0.35, () => draw_fish(pen, fish.species, pose))
  pen.line([launch.eye, quarry.crossing, place], pen.pixels(1.5), amber)
  pen.dashed([quarry.crossing, quarry.image], pen.pixels(1.5), amber)
  draw_fish(pen, fish.species, FishPose { ..pose, place })
}

// The words go on the side of the fish that the dive leaves clear.
fn annotate(pen: Pen, dive: Dive, quarry: Quarry) {
  (fish, swam_to) = (quarry.at_launch, quarry.at_end.position)
  clearance = fish.position.x - along_dive(dive.launch.from, dive.launch.mark, fish.position.y).x
  side = if clearance.abs() > 0.5 { clearance.sign() } else { heading(dive.launch) }
  aside = side * (fish.species.length / 2.0 + pen.pixels(20.0))
  align: CanvasTextAlign = if aside > 0.0 { :left } else { :right }
  pen.label("Looked here", quarry.image + xy(aside, pen.pixels(3.0)), align, amber)
  pen.label("Really here", fish.position + xy(aside, 0.0), align, ink)

  if dive.verdict is :wide | :spooked(_) {
    pen.dashed([swam_to, fish.position], pen.pixels(1.5), ink)
    pen.dot(swam_to, pen.pixels(4.0), ink)
    pen.label("Swam to here", swam_to - xy(0.0, pen.pixels(26.0)), :center, ink)
  }
}

fn draw_path(pen: Pen, dive: Dive, from: Vector) {
  pen.line([from, dive.end], pen.pixels(2.5), rust)
  for arm in [xy(1.0, 1.0), xy(1.0, -1.0)] {
    reach = arm * pen.pixels(6.0)
    pen.line([dive.end - reach, dive.end + reach], pen.pixels(3.5), rust)
  }
}
