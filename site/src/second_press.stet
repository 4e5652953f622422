// Tells a fresh press from the rest of one that has already changed the screen.

const quick_ms = 500.0

// When Enter last went down outside a dialog, as it does on "Carry on".
var last_enter: F64? = none

pub fn note_key(event: KeyEvent) {
  if event.key == "Enter" and not event.repeat { @last_enter = event.time_stamp }
}

pub fn is_fresh_enter(event: KeyEvent) -> Bool {
  not event.repeat and not (@last_enter is some(time) and event.time_stamp - time < quick_ms)
}
