// Turns keys and a pointer into the osprey's moves. A dive takes one button: hold it to hover, let
// go to fold, press it for the feet, and press it again to strike.
import ../draw/camera { Camera }
import ../rules/shift { Shift }
import ../rules/vector { Vector, xy }

pub type Key = left | right | up | down | dive

// These are physical keys, so the letters are in the same places on any keyboard.
pub table key_for(code: Str) -> Key? {
  "ArrowLeft" or "KeyA"  => Key.left
  "ArrowRight" or "KeyD" => Key.right
  "ArrowUp" or "KeyW"    => Key.up
  "ArrowDown" or "KeyS"  => Key.down
  "Space"                => Key.dive
  else                   => none
}

pub data Pointer { id: Int = 0, pixel: Vector, is_finger: Bool = false }

data Hold { pointer: Pointer, is_aiming: Bool }

pub type Controls { keys: Set<Key> = Set(), hold: Hold? = none, is_key_aiming: Bool = false }

// The mark rides this many pixels above a finger, which would otherwise hide it. A short screen has
// less room than that below the deepest fish.
fn finger_clearance(camera: Camera) -> F64 { min(44.0, camera.size.y / 16.0) }

pub fn Controls.new() -> Controls { Controls {} }

pub fn Controls.press_key(edit self, edit shift: Shift, key: Key) {
  if @keys.has(key) { return }
  @keys.add(key)
  if key != :dive { return }
  if shift.bird.is_diving() { return continue_dive(edit shift) }
  @is_key_aiming = shift.lake.ledger.held is none
  @aim_by_keys(edit shift, 0.0)
}

pub fn Controls.release_key(edit self, edit shift: Shift, key: Key) {
  @keys.swap_remove(key)
  if key == :dive and @is_key_aiming {
    @is_key_aiming = false
    shift.fold()
  }
}

pub fn Controls.press_pointer(edit self, edit shift: Shift, pointer: Pointer, camera: Camera) {
  is_diving = shift.bird.is_diving()
  if is_diving { continue_dive(edit shift) }

  // The newest finger takes over, unless the other one is aiming.
  if @hold?.is_aiming == true { return }
  is_on_water = camera.to_world(pointer.pixel).y < 0.2
  @hold = Hold {
    pointer,
    is_aiming: is_on_water and not is_diving and shift.lake.ledger.held is none,
  }

  @aim_by_pointer(edit shift, camera)
}

pub fn Controls.move_pointer(edit self, pointer: Pointer) {
  if edit @hold is some(hold) and hold.pointer.id == pointer.id { hold.pointer = pointer }
}

// Letting go in the sky calls the dive off.
pub fn Controls.release_pointer(edit self, edit shift: Shift, pointer: Pointer, camera: Camera) {
  hold = @hold else return
  if hold.pointer.id != pointer.id { return }
  @hold = none
  if not hold.is_aiming { return }
  if camera.to_world(pointer.pixel).y < 1.0 { shift.fold() } else { shift.stop_hovering() }
}

// Forgets all that's held, without starting a dive.
pub fn Controls.cancel(edit self, edit shift: Shift) {
  self = Controls()
  shift.stop_hovering()
}

// Applies what's being held to the mark, and returns how it steers the bird.
pub fn Controls.apply(self, edit shift: Shift, seconds: F64, camera: Camera) -> Vector {
  @aim_by_keys(edit shift, seconds)
  @aim_by_pointer(edit shift, camera)
  if @hold is some(hold) and not hold.is_aiming {
    steer_toward(camera.to_world(hold.pointer.pixel), shift.bird.position)
  } else {
    @arrows()
  }
}

// A hold on the water still means up, since nobody wants to fly into it.
fn steer_toward(goal: Vector, bird: Vector) -> Vector {
  xy((goal.x - bird.x).clamp(-2.0, 2.0) / 2.0, (max(goal.y, 2.0) - bird.y).clamp(-1.0, 1.0))
}

fn Controls.arrows(self) -> Vector { xy(@axis(:left, :right), @axis(:down, :up)) }

fn Controls.axis(self, less: Key, more: Key) -> F64 {
  (if @keys.has(more) { 1.0 } else { 0.0 }) - (if @keys.has(less) { 1.0 } else { 0.0 })
}

fn Controls.aim_by_keys(self, edit shift: Shift, seconds: F64) {
  if not @is_key_aiming { return }
  mark = if shift.bird.motion == :hovering { shift.mark } else { xy(shift.bird.position.x, -1.0) }
  shift.aim(mark + xy(@arrows().x * 2.6, @arrows().y * 1.1) * seconds)
}

fn Controls.aim_by_pointer(self, edit shift: Shift, camera: Camera) {
  if @hold is some(hold) and hold.is_aiming {
    lift = if hold.pointer.is_finger { finger_clearance(camera) } else { 0.0 }
    shift.aim(camera.to_world(hold.pointer.pixel - xy(0.0, lift)))
  }
}

fn continue_dive(edit shift: Shift) {
  if shift.bird.motion == :stooping { shift.swing_feet() } else { shift.strike() }
}
