// The Osprey's Shift, a game about diving at fish that lie deeper than they look.
import widgets/dialog
import widgets/shortcuts
import widgets/tooltips
import ./commands
import ./game
import ./play/controls { key_for }
import ./play/preview { new_preview }
import ./rules/day { Day }
import ./rules/shift { Shift }
import ./second_press
import ./views/changeover { Changeover }
import ./views/ending { Ending }
import ./views/hud { Hud }
import ./views/stage { Stage }
import ./views/summary { Summary }
import ./views/title { Pause, Title }

// No handler can swap the shift for a fresh one, which would lose its record.
claim never uses Shift.new except [Day.new, Day.feeding, Day.change_over, new_preview]

var listener = shortcuts.Listener()

fn press_key(event: KeyEvent) {
  second_press.note_key(event)
  if game.screen != :flying or event.ctrl or event.meta or event.alt { return }
  if @listener.press(event, commands.all) is some(action) { commands.run(action) }
  key = key_for(event.code) else return
  event.prevent_default()
  game.press_key(key)
}

fn release_key(event: KeyEvent) {
  if game.screen != :flying { return }
  key = key_for(event.code) else return

  // Otherwise letting go of Space could also press a button that has the focus.
  event.prevent_default()
  game.release_key(key)
}

view Page() {
  <main
    class="dark"
    on.pointerup={second_press.note_click(event)}
    on.keydown={press_key(event)}
    on.keyup={release_key(event)}
  >
    <Stage/>
    if game.screen is :flying | :paused { <Hud/> }
    match game.screen {
      :title => <Title/>
      :flying => <tooltips.Tooltips/>
      :paused => <Pause/>
      :changeover => <Changeover today={game.season.today}/>
      :summary => <Summary report={game.season.latest_report()}/>
      :ending => <Ending season={game.season}/>
    }
    <dialog.ConfirmDialog/>
  </main>
}
