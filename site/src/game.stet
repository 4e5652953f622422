// The state of the page, and all the ways to change it.
import router
import ./draw/camera { Camera }
import ./play/coach { Device }
import ./play/controls { Controls, Key, Pointer }
import ./play/framing { Framing }
import ./play/pacing
import ./play/preview { drift, new_preview }
import ./rules/day { Day }
import ./rules/vector { Vector, xy }
import ./saved
import ./speaker

pub type Screen = title | flying | paused | changeover | finale

pub var screen = Screen.title
pub var today = new_day()
pub var backdrop = new_preview()
pub var device = Device.pointer
var input = Controls()
var frame = Framing {}
var canvas_size = xy(1.0, 1.0)

// An address such as /?lake=7 always stocks the lake in the same way.
fn new_day() -> Day {
  Day(u32.wrap(router.query("lake")?.to_int() else Random.below(1_000_000)))
}

pub fn current_camera() -> Camera { @frame.camera(@canvas_size) }

pub fn tick(seconds: F64, size: Vector) {
  @canvas_size = size
  if @screen == :flying { fly(seconds) }
  if @screen == :title {
    drift(edit @backdrop, seconds)
    @frame = Framing { x: @backdrop.lake.fish[0].home.x }
  }
}

fn fly(seconds: F64) {
  steer = @input.apply(edit @today.shift, seconds, current_camera())
  pacing.run(edit @today.shift, seconds, steer, saved.is_assisted)
  @frame.follow(@today.shift, seconds, not Window.matches_media("(prefers-reduced-motion: reduce)"))
  speaker.follow(@today.shift)
  if @today.shift.is_over { land() }
}

fn land() {
  @screen = :changeover
  if @today.next_hour() is none { saved.record_day(@today.grams()) }
}

fn take_off() {
  @input = Controls()
  @frame = Framing {}
  @screen = :flying
}

pub fn show_title() { @screen = :title }

pub fn start_day() {
  speaker.switch_on()
  @today = new_day()
  take_off()
}

pub fn pause() {
  if @screen != :flying { return }
  release_all()
  @screen = :paused
}

pub fn resume() { @screen = :flying }

// A key that's let go in another window is never reported, and the mate shouldn't be left waiting.
task pause_when_away {
  loop {
    await Window.wait_for(["blur", "visibilitychange"])
    pause()
  }
}

pub fn leave_nest() {
  if @today.next_hour() is none {
    @screen = :finale
  } else {
    @today.change_over(0)
    take_off()
  }
}

pub fn press_key(key: Key) {
  @device = :keyboard
  @input.press_key(edit @today.shift, key)
}

pub fn release_key(key: Key) { @input.release_key(edit @today.shift, key) }

pub fn press_pointer(pointer: Pointer) {
  if @screen != :flying { return }
  @device = :pointer
  @input.press_pointer(edit @today.shift, pointer, current_camera())
}

pub fn move_pointer(pointer: Pointer) { @input.move_pointer(pointer) }

pub fn release_pointer(pointer: Pointer) {
  @input.release_pointer(edit @today.shift, pointer, current_camera())
}

pub fn release_all() { @input.cancel(edit @today.shift) }

// Drops the fish, or breaks off a hover.
pub fn give_up() {
  if @today.shift.bird.motion == :hovering { release_all() } else { @today.shift.let_go() }
}
