// White water. Each drop's place is worked out from the age of its splash, so there's nothing to
// keep from one frame to the next.
import ../rules/frights { Splash, splash_speed }
import ../rules/osprey { Osprey }
import ../rules/shift { Shift }
import ../rules/vector { Vector, xy }
import ./light { Light }
import ./pen { Pen, noise }
import ./underwater { water_outline }

const foam = "#f6fdff"

// The bird loses sight of the fish as its head meets the water, and has to strike from memory.
// Once it has struck the foam clears, and an eye that's under water sees where they really are.
fn blindness(bird: Osprey) -> F64 {
  height = if bird.motion == :plunging { bird.eye().y } else { bird.eye().y.abs() }
  ((0.45 - height) / 0.33).clamp(0.0, 1.0)
}

expect blindness(Osprey { position: xy(9.0, 0.0) }) == 0.0
expect blindness(Osprey { position: xy(9.0, -1.5), motion: :plunging }) == 1.0
expect blindness(Osprey { position: xy(9.0, -1.5), motion: :surfacing }) == 0.0

pub fn draw_veil(pen: Pen, shift: Shift) {
  pen.faded(blindness(shift.bird), () => {
    pen.shaded(water_outline(pen, shift.surface()), 0.0, -3.2, Light.at(shift.hour).depths)
    for x in pen.camera.columns(0.12) {
      place = xy(x, -0.25 - (noise(x) * 3.0 - shift.seconds() * 2.0).floor_mod(3.0))
      pen.ring(place, 0.02 + 0.07 * noise(x + 1.0), 0.012, "{foam}50")
    }
  })
}

pub fn draw(pen: Pen, shift: Shift) {
  for splash in shift.lake.splashes { draw_splash(pen, splash) }
  talons = shift.bird.position
  if talons.y < -0.1 { draw_bubbles(pen, shift.bird, shift.seconds()) }
  if talons.y > 0.0 and shift.lake.ledger.held is not none {
    draw_drips(pen, talons, shift.grip.seconds)
  }
}

fn draw_splash(pen: Pen, splash: Splash) {
  age = splash.radius / splash_speed
  for index in 0..70 {
    (slant, force) = (noise(F64(index)) - 0.5, noise(F64(index) + 0.5))
    launch = xy(0.0, 1.5 + force * splash.range).rotated(-slant * 1.5)
    drop = splash.center + xy(slant * 0.7, -5.5 * age * age) + launch * age
    trail = (launch - xy(0.0, 11.0 * age)) * min(age, 0.035)
    if drop.y > splash.center.y {
      pen.line([drop - trail, drop], 0.075 - 0.05 * force, "{foam}d8")
    }
  }

  pen.faded(
    1.0 - splash.radius / splash.range,
    () => pen.oval(splash.center, xy(0.5 + age, 0.08), foam),
  )
}

fn draw_bubbles(pen: Pen, bird: Osprey, seconds: F64) {
  for index in 0..36 {
    risen = (noise(F64(index)) + seconds * 1.5).floor_mod(1.0)
    aside = (noise(F64(index) + 0.5) - 0.5) * (0.4 + risen * 1.3) - bird.heading * risen * 0.5
    place = xy(bird.position.x + aside, bird.position.y * (1.0 - risen))
    pen.dot(place, 0.015 + 0.04 * risen, "{foam}80")
  }
}

fn draw_drips(pen: Pen, talons: Vector, seconds_held: F64) {
  for index in 0..10 {
    fallen = (noise(F64(index)) + seconds_held * 1.4).floor_mod(1.0)
    drop = talons + xy((noise(F64(index) + 0.5) - 0.5) * 0.9, -0.2 - 1.6 * fallen * fallen)
    if drop.y > 0.0 {
      pen.faded(1.0 - seconds_held / 7.0, () => pen.oval(drop, xy(0.018, 0.035), foam))
    }
  }
}
