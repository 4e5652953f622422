// The flight of the osprey, from the hover through the plunge and back into the air.
import ./posture { Posture, eye_on_body }
import ./vector { Vector, xy }
import ./water { bed_height, lake_length }

// A dive goes through these in order. A bird that's `reaching` has swung its feet forward.
pub type Motion = flying | hovering | stooping | reaching | plunging | surfacing

// `position` is where the talons are.
pub data Osprey {
  position: Vector,
  velocity: Vector = Vector {},
  motion: Motion = :flying,
  heading: F64 = 1.0,
  posture: Posture = Posture {},
  wingbeats: F64 = 0.0,
}

pub const farthest_x = lake_length - 3.0
const ceiling = 5.5
const deepest_plunge = 2.7
const cruising_floor = 1.8
pub const gravity = 11.0
const air_brake = 7.0
const water_brake = 8.0
const slowest_entry = 3.2

pub fn Osprey.is_diving(self) -> Bool { @motion is :stooping | :reaching | :plunging }
pub fn Osprey.body(self) -> Vector { @position + @posture.offset(Vector {}) }
pub fn Osprey.eye(self) -> Vector { @position + @posture.offset(eye_on_body) }

// Each part of `steer` runs from -1 to 1, and `load` is the weight in the talons in kilograms.
pub fn Osprey.advance(edit self, seconds: F64, steer: Vector, load: F64) {
  speed = @velocity.length()
  match @motion {
    :flying => @fly(seconds, steer, load)
    :hovering => @ease_velocity(Vector {}, 9.0 * seconds)
    :stooping => @set_speed(speed - gravity * @velocity.direction().y * seconds)
    :reaching => @set_speed(max(speed - air_brake * seconds, slowest_entry))
    :plunging => @set_speed(max(speed - water_brake * seconds, 0.0))
    :surfacing => @ease_velocity(xy(0.0, 2.4 - 0.4 * load), 16.0 * seconds)
  }

  @position += @velocity * seconds
  @position.x = @position.x.clamp(-1.8, farthest_x)
  @position.y = min(max(@position.y, @lowest_height()), ceiling)
  @posture = @posture.eased_toward(@wanted_posture(steer, load), @agility() * seconds)
  @wingbeats += (1.6 + 1.6 * @posture.effort) * seconds
}

pub fn Osprey.face(edit self, direction: F64) {
  if direction.abs() > 0.15 { @heading = direction.sign() }
}

// From here until the talons close, the bird keeps to a straight line through `mark`.
pub fn Osprey.fold(edit self, mark: Vector) {
  @motion = :stooping
  @velocity = (mark - @position).direction() * 2.5
}

pub fn Osprey.is_spent(self) -> Bool { @velocity.length() < 0.8 or @position.y <= @lowest_height() }

fn Osprey.lowest_height(self) -> F64 {
  ground = min(bed_height(@position.x), 0.8)
  max(ground, if @motion == :flying { 0.0 } else { -deepest_plunge })
}

// An empty bird holds its height by itself, but a laden one sinks unless it's beating.
fn Osprey.fly(edit self, seconds: F64, steer: Vector, load: F64) {
  var wanted = xy(steer.x * 6.5 / (1.0 + 0.6 * load), steer.y * 3.6 / (1.0 + 1.1 * load))
  if load > 0.0 and steer == Vector {} { wanted = xy(@velocity.x * 0.8, -0.3 - 0.4 * load) }
  if load == 0.0 {
    wanted.y = max(wanted.y, (cruising_floor - @position.y) * 2.0)
  }

  @face(steer.x)
  @ease_velocity(wanted, 4.0 * seconds)
}

fn Osprey.ease_velocity(edit self, wanted: Vector, share: F64) {
  @velocity = @velocity.toward(wanted, min(share, 1.0))
}

fn Osprey.set_speed(edit self, speed: F64) { @velocity = @velocity.direction() * speed }

fn Osprey.agility(self) -> F64 {
  if @motion is :reaching | :plunging { 24.0 } else { 9.0 }
}

fn Osprey.wanted_posture(self, steer: Vector, load: F64) -> Posture {
  facing = @heading
  descent = @velocity.y.atan2(@velocity.x.abs())
  match @motion {
    :flying => {
      slowness = 1.0 - min(@velocity.x.abs() / 5.0, 1.0)
      effort = if load == 0.0 { 0.6 } else if steer == Vector {} { 0.0 } else { 1.0 }
      Posture { facing, pitch: 0.4 * slowness + 0.06 * @velocity.y, feet: load.sign(), effort }
    }
    :hovering => Posture { facing, pitch: 0.55, feet: 0.6, effort: 1.0 }
    :stooping => Posture { facing, pitch: descent, fold: 1.0, lunge: 1.0 }
    :reaching | :plunging => Posture {
      facing,
      pitch: descent * 0.5,
      fold: 0.5,
      feet: 1.0,
      lunge: 1.0,
    }
    :surfacing => Posture { facing, pitch: 0.6, fold: 0.3, feet: 1.0, effort: 0.5 }
  }
}
