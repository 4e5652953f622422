// The side view that's shown at a changeover, in the style of a page from a field notebook.
import browser
import ../rules/dive { Dive, Launch, Quarry, along_dive }
import ../rules/fish { Fish }
import ../rules/osprey { Osprey }
import ../rules/posture { Posture }
import ../rules/recap { Ring, featured_fish, imaged, rings, whole_shift }
import ../rules/shift { Shift }
import ../rules/vector { Vector, xy }
import ../rules/water { Surface, bed_height, lake_length }
import ./camera { Camera }
import ./fish_art { FishPose, draw_fish }
import ./numbering { Tag, badge_place, badge_radius, tags }
import ./osprey_art { draw_osprey }
import ./pen { Pen, down_to }
import ./underwater { water_outline }

const ink = "#22333f"
const rust = "#c2402a"
const amber = "#94600a"
const ring_pixels = 5.0
const label_pixels = 16.0

// What a legend can explain.
pub table LegendEntry | meaning: Str {
  path                | "Your talons"
  ray                 | "Light, bent at the surface"
  guess               | "Where it seemed to come from"
  ring                | "Where a fish was at an earlier dive"
}

pub fn close_up_legend(dive: Dive) -> List<LegendEntry> {
  if dive.quarry is none { [:path] } else { [:path, :ray, :guess] }
}

pub fn overview_legend(dives: [Dive]) -> List<LegendEntry> {
  var legend = List<LegendEntry>()
  if not dives.is_empty() { legend.push(:path) }
  if dives.any(dive => dive.quarry is not none) { legend.push(:ray) }
  if not imaged(dives).is_empty() { legend.push(:guess) }
  if not rings(dives).is_empty() { legend.push(:ring) }
  legend
}

// The legend lists each of these that's drawn, and no other.
spec fn is_explained_by(legend: [LegendEntry]) -> Bool {
  legend.has(:path) == (draw_path called)
    and legend.has(:ray) == (draw_ray called)
    and legend.has(:guess) == (draw_image called)
    and legend.has(:ring) == (draw_ring called)
}

// This is centered on the image, if there is one, and widens to take in the talons, the fish and
// the bird. No part of the bird is more than a meter to either side of the middle of its body.
pub fn close_up_camera(size: Vector, dive: Dive) -> Camera {
  fish = featured_fish(dive)?.position else dive.end
  places = [dive.end, striking_bird(dive).body(), fish, dive.quarry?.at_end.position else fish]
  x = dive.quarry?.image.x else (dive.end.x + fish.x) / 2.0
  var half_width = 2.8, bottom = -1.8
  for place in places {
    half_width = max(half_width, (place.x - x).abs() + 1.0)
    bottom = min(bottom, place.y - 0.6)
  }

  top = max(max(2.4, dive.end.y + 2.2), fish.y + 1.3)
  Camera.framing(size, xy(x, (top + bottom) / 2.0), xy(2.0 * half_width, top - bottom))
}

pub fn shift_camera(size: Vector, shift: Shift) -> Camera { camera_around(size, shift.dives, []) }

pub fn lake_camera(size: Vector, shift: Shift) -> Camera {
  camera_around(size, shift.dives, whole_shift(shift))
}

// Takes in the dives, the fish or ring of each, and `others`.
fn camera_around(size: Vector, dives: [Dive], others: [Fish]) -> Camera {
  fish = dives.filter_map(featured_fish) + others
  across =
    fish.map(one => one.position.x) + dives.flat_map(dive => [dive.launch.from.x, dive.end.x])
  (left, right) = ((across.min() else 0.0) - 2.5, (across.max() else lake_length) + 2.5)
  Camera.framing(size, xy((left + right) / 2.0, 2.0), xy(right - left, 11.0))
}

// As `revealed` goes from 0 to 1, the fish sinks from where it looked to where it was.
pub fn draw_close_up(pen: Pen, dive: Dive, revealed: F64) {
  // A swim is drawn from where the fish really was at the fold, to where it was at the end.
  claim before draw_swim(_, _, from, to, _) {
    dive.quarry is some(quarry)
      and identical((from, to), (quarry.at_launch.position, quarry.at_end.position))
  }

  // Only a fish that was falling or stunned at the fold is said to have lain there.
  claim before draw_swim(_, _, _, _, words) {
    dive.quarry is some(quarry)
      and words == if quarry.at_launch.plight is none { "Swam to here" } else { "Lay here" }
  }

  // Whatever the verdict, the talons can be compared with where the fish was as they got there.
  claim if dive.quarry is not none and revealed > 0.0 {
    any draw_swim(_, _, _, _, _) returned _ { true }
  }

  claim is_explained_by(close_up_legend(dive))

  draw_section(pen, dive.launch.surface)
  if dive.quarry is some(quarry) {
    place = quarry.image.toward(quarry.at_launch.position, revealed)
    draw_image(pen, quarry)
    draw_ray(pen, dive.launch, quarry, place)
    draw_fish_at(pen, quarry.at_launch, place)
    pen.faded(revealed, () => annotate(pen, dive, quarry))
  } else if featured_fish(dive) is some(fish) {
    draw_fish_at(pen, fish, fish.position)
    pen.label("Nearest fish", fish.position - xy(0.0, 0.2 + pen.pixels(12.0)), :center, ink)
  }

  draw_path(pen, dive, striking_bird(dive).position)
  draw_osprey(pen, striking_bird(dive))
}

pub fn draw_overview(pen: Pen, shift: Shift) {
  // Every fish of the shift is painted where it really was, and so is every dive.
  claim every fish in whole_shift(shift) {
    any draw_fish(_, species, pose) returned _ {
      species == fish.species and identical(pose.place, fish.position)
    }
  }

  claim every dive in shift.dives {
    any draw_path(_, drawn, _) returned _ { identical(drawn, dive) }
  }

  // Apart from pale images, it paints just as many fish as the lake had.
  claim draw_fish.calls.size == shift.lake.fish.size + draw_image.calls.size
  claim draw_image.calls.size == imaged(shift.dives).size
  claim every quarry in imaged(shift.dives) {
    any draw_image(_, drawn) returned _ { identical(drawn, quarry) }
  }

  // It paints each of the rings, and no others.
  claim draw_ring.calls.size == rings(shift.dives).size
  claim every ring in rings(shift.dives) {
    any draw_ring(_, drawn) returned _ { identical(drawn, ring) }
  }

  claim is_explained_by(overview_legend(shift.dives))

  draw_section(pen, Surface {})
  for quarry in imaged(shift.dives) { draw_image(pen, quarry) }
  for index, dive in shift.dives {
    invariant (draw_ray called) == shift.dives[..index].any(done => done.quarry is not none)

    if dive.quarry is some(quarry) {
      draw_ray(pen, dive.launch, quarry, quarry.at_launch.position)
    }
  }

  for fish in whole_shift(shift) { draw_fish_at(pen, fish, fish.position) }
  for index, dive in shift.dives {
    draw_osprey(pen, hovering_bird(dive))
    draw_path(pen, dive, dive.launch.from)
    badge = badge_place(dive)
    pen.dot(badge, pen.pixels(badge_radius), rust)
    pen.label("{index + 1}", badge, :center, "#ffffff")
  }

  for ring in rings(shift.dives) { draw_ring(pen, ring) }
}

pub fn draw_numbers(pen: Pen, shift: Shift) {
  claim every tag in tags(pen.camera, shift) {
    any draw_tag(_, drawn) returned _ { identical(drawn, tag) }
  }

  for tag in tags(pen.camera, shift) { draw_tag(pen, tag) }
}

// A thin line says whose number it is, since other fish may be as near.
fn draw_tag(pen: Pen, tag: Tag) {
  pixel = (tag.place - tag.owner).direction() * pen.pixels(1.0)
  pen.line(
    [tag.owner + pixel * (ring_pixels + 1.0), tag.place - pixel * 9.0],
    pen.pixels(1.0),
    rust,
  )
  pen.label("{tag.number}", tag.place, :center, rust)
}

fn heading(launch: Launch) -> F64 {
  if launch.mark.x < launch.from.x { -1.0 } else { 1.0 }
}

fn hovering_bird(dive: Dive) -> Osprey {
  posture = Posture { facing: heading(dive.launch), pitch: 0.55, feet: 0.6, effort: 1.0 }
  Osprey { position: dive.launch.from, posture }
}

// The bird as it's about to enter the water, or as near to that as it got.
fn striking_bird(dive: Dive) -> Osprey {
  launch = dive.launch
  line = launch.mark - launch.from
  pitch = line.y.atan2(line.x.abs()) / 2.0
  Osprey {
    position: along_dive(launch.from, launch.mark, max(0.2, dive.end.y)),
    posture: Posture { facing: heading(launch), pitch, fold: 0.5, feet: 1.0, lunge: 1.0 },
  }
}

fn draw_section(pen: Pen, surface: Surface) {
  // The depths are a meter apart, so two are labeled only where that's more than a label's height.
  claim Pen.label.calls.size <= if pen.camera.scale < 16.0 { 1 } else { 2 }

  pen.polygon(pen.band(pen.camera.top(), pen.camera.bottom()), "#ecdfc3")
  pen.shaded(water_outline(pen, surface), 0.0, -3.0, ["#c3e2e0", "#8fc0cc"])
  pen.line(pen.camera.columns(0.2).map(x => surface.point(x)), pen.pixels(2.0), "#3c7f92")
  bed = pen.camera.columns(0.2).map(x => xy(x, min(bed_height(x), 0.5)))
  pen.polygon(down_to(bed, pen.camera.bottom() - 1.0), "#b3a582")

  (left, right) = (pen.camera.left(), pen.camera.right())
  for meters in reverse 1..=2 {
    y = -F64(meters)
    if y < pen.camera.bottom() + pen.pixels(10.0) { continue }
    pen.line([xy(left + pen.pixels(40.0), y), xy(right, y)], pen.pixels(1.0), "{ink}24")
    pen.label("{meters} m", xy(left + pen.pixels(8.0), y), :left, "{ink}b0")
    if pen.camera.scale < label_pixels { break }
  }
}

fn draw_fish_at(pen: Pen, fish: Fish, place: Vector) {
  draw_fish(pen, fish.species, FishPose {
    place,
    facing: fish.heading,
    is_belly_up: fish.is_stunned(),
  })
}

// The pale image, and the line that the light seemed to come along.
fn draw_image(pen: Pen, quarry: Quarry) {
  pen.faded(0.35, () => draw_fish_at(pen, quarry.at_launch, quarry.image))
  pen.dashed([quarry.crossing, quarry.image], pen.pixels(1.5), amber)
}

// The light that came to the eye from `place`.
fn draw_ray(pen: Pen, launch: Launch, quarry: Quarry, place: Vector) {
  pen.line([launch.eye, quarry.crossing, place], pen.pixels(1.5), amber)
}

// The dots stop short of each end, so that the rings there stay hollow.
fn draw_ring(pen: Pen, ring: Ring) {
  radius = pen.pixels(ring_pixels)
  pen.ring(ring.place, radius, pen.pixels(2.0), ink)
  if ring.place.distance_to(ring.next) > 2.0 * radius {
    inset = (ring.next - ring.place).direction() * radius
    pen.dotted([ring.place + inset, ring.next - inset], pen.pixels(2.0), ink)
  }
}

// The words go on the side of the fish that the dive leaves clear.
fn annotate(pen: Pen, dive: Dive, quarry: Quarry) {
  fish = quarry.at_launch
  clearance = fish.position.x - along_dive(dive.launch.from, dive.launch.mark, fish.position.y).x
  side = if clearance.abs() > 0.5 { clearance.sign() } else { heading(dive.launch) }
  aside = side * (fish.species.length / 2.0 + pen.pixels(20.0))
  align: CanvasTextAlign = if aside > 0.0 { :left } else { :right }

  // A dropped fish is so near its image that their labels have to be kept apart.
  is_dropped = fish.plight is not none
  crowding = pen.pixels(15.0) - (quarry.image.y - fish.position.y)
  lift = max(pen.pixels(3.0), if is_dropped { crowding } else { 0.0 })
  pen.label("Looked here", quarry.image + xy(aside, lift), align, amber)
  pen.label("Really here", fish.position + xy(aside, 0.0), align, ink)
  words = if is_dropped { "Lay here" } else { "Swam to here" }
  draw_swim(pen, fish.species.length, fish.position, quarry.at_end.position, words)
}

// The shade is as long as the fish, since the talons can take it by either end.
fn draw_swim(pen: Pen, length: F64, from: Vector, to: Vector, words: Str) {
  pen.oval(to, xy(length / 2.0, 0.1), "{ink}28")
  pen.dashed([to, from], pen.pixels(1.5), ink)
  pen.dot(to, pen.pixels(4.0), ink)
  below = max(to.y - pen.pixels(26.0), pen.camera.bottom() + pen.pixels(8.0))
  pen.label(words, xy(to.x, below), :center, ink)
}

fn draw_path(pen: Pen, dive: Dive, from: Vector) {
  pen.line([from, dive.end], pen.pixels(2.5), rust)
  for arm in [xy(1.0, 1.0), xy(1.0, -1.0)] {
    reach = arm * pen.pixels(6.0)
    pen.line([dive.end - reach, dive.end + reach], pen.pixels(3.5), rust)
  }
}
