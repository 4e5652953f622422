// Tells a fresh press from the rest of one that has already changed the screen.
import ./game
import ./rules/vector { Vector, xy }

const quick_ms = 500.0

// A finger doesn't come down twice on quite the same spot.
const near_pixels = 60.0

data Click { time: F64, place: Vector }

// When Enter last went down outside a dialog, as it does on "Carry on".
var last_enter: F64? = none

// The last click or tap that wasn't in flight, such as one on "Fly on".
var last_click: Click? = none

pub fn note_key(event: KeyEvent) {
  if event.key == "Enter" and not event.repeat { @last_enter = event.time_stamp }
}

pub fn note_click(event: PointerEvent) {
  if game.screen != :flying {
    @last_click = Click { time: event.time_stamp, place: place_of(event) }
  }
}

fn place_of(event: PointerEvent) -> Vector { xy(event.client_x, event.client_y) }

// This is for a dialog's handler. Only the page's own handler calls note_key, and in Stet a keydown
// never leaves a dialog (`stet doc PAGES.keys`). So an Enter that's judged here is never noted, and
// can't be the first press, either for itself or for the next.
pub fn is_fresh_enter(event: KeyEvent) -> Bool {
  not event.repeat and not (@last_enter is some(time) and event.time_stamp - time < quick_ms)
}

pub fn is_fresh_click(event: PointerEvent) -> Bool {
  first = @last_click else return true
  event.time_stamp - first.time >= quick_ms
    or first.place.distance_to(place_of(event)) > near_pixels
}
