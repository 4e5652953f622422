// The state of the page, and all the ways to change it.
import router
import ./draw/camera { Camera }
import ./play/coach { Device }
import ./play/controls { Controls, Key, Pointer }
import ./play/framing { Framing }
import ./play/pacing
import ./play/preview { advance_preview, new_preview }
import ./rules/season { Season }
import ./rules/vector { Vector, xy }
import ./saved
import ./speaker

pub type Screen = title | flying | paused | changeover | summary | ending

pub var screen = Screen.title
pub var season = new_season()
pub var backdrop = new_preview()
pub var device = Device.pointer
var input = Controls()
var frame = Framing {}
var canvas_size = xy(1.0, 1.0)

// An address such as /?lake=7 always stocks a season in the same way.
fn new_season() -> Season {
  Season(u32.wrap(router.query("lake")?.to_int() else Random.below(1_000_000)))
}

pub fn current_camera() -> Camera { @frame.camera(@canvas_size) }

pub fn tick(seconds: F64, size: Vector) {
  @canvas_size = size
  if @screen == :flying { fly(seconds) }
  if @screen == :title {
    advance_preview(edit @backdrop, seconds)
    @frame = Framing { x: @backdrop.lake.fish[0].home.x }
  }
}

fn fly(seconds: F64) {
  steer = @input.apply(edit @season.shift(), seconds, current_camera())
  pacing.run(edit @season.shift(), seconds, steer, saved.is_assisted)
  @frame.follow(
    @season.shift(),
    seconds,
    not Window.matches_media("(prefers-reduced-motion: reduce)"),
  )
  speaker.follow(@season.shift())
  if not @season.shift().is_over { return }
  saved.keep_season(@season)
  land()
}

fn land() {
  @screen = :changeover
  if @season.today.next_hour() is none { saved.record_day(@season.today.grams()) }
}

fn take_off() {
  @input = Controls()
  @frame = Framing {}
  @screen = :flying
}

pub fn show_title() { @screen = :title }

fn show_season() {
  match @season.phase {
    :fishing => if @season.is_flying() { take_off() } else { @screen = :changeover }
    :summary => @screen = :summary
    :ending => @screen = :ending
  }
}

pub fn start_season() {
  speaker.switch_on()
  @season = new_season()
  saved.keep_season(@season)
  take_off()
}

pub fn carry_on() {
  speaker.switch_on()
  @season = saved.season else return
  @frame = Framing {}
  show_season()
}

pub fn pause() {
  if @screen != :flying { return }
  release_all()
  @screen = :paused
}

pub fn resume() { @screen = :flying }

// A key that's let go in another window is never reported, and the mate shouldn't be left waiting.
task pause_when_away {
  loop {
    await Window.wait_for(["blur", "visibilitychange"])
    pause()
  }
}

// Goes on from a changeover, where the chicks get `share` if there's a choice, or from a summary.
pub fn go_on(share: Size = 0) {
  if @season.is_flying() { return }
  @season.go_on(share)
  saved.keep_season(@season)
  if @season.score() is some(score) { saved.record_season(score) }
  show_season()
}

pub fn press_key(key: Key) {
  @device = :keyboard
  @input.press_key(edit @season.shift(), key)
}

pub fn release_key(key: Key) { @input.release_key(edit @season.shift(), key) }

pub fn press_pointer(pointer: Pointer) {
  if @screen != :flying { return }
  @device = :pointer
  @input.press_pointer(edit @season.shift(), pointer, current_camera())
}

pub fn move_pointer(pointer: Pointer) { @input.move_pointer(pointer) }

pub fn release_pointer(pointer: Pointer) {
  @input.release_pointer(edit @season.shift(), pointer, current_camera())
}

pub fn release_all() { @input.cancel(edit @season.shift()) }

// Drops the fish, or breaks off a hover.
pub fn give_up() {
  if @season.shift().bird.motion == :hovering { release_all() } else { @season.shift().let_go() }
}
