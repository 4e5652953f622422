// The Osprey's Shift, a game about diving at fish that lie deeper than they look.
import ./game
import ./play/controls { key_for }
import ./views/changeover { Changeover }
import ./views/hud { Hud }
import ./views/stage { Stage }

fn press_key(event: KeyEvent) {
  if event.ctrl or event.meta or event.alt { return }
  key = key_for(event.code) else return
  event.prevent_default()
  game.press_key(key)
}

view Page() {
  <main
    class="dark"
    on.keydown={press_key(event)}
    on.keyup={if key_for(event.code) is some(key) { game.release_key(key) }}
  >
    <Stage/>
    match game.screen {
      :flying => <Hud/>
      :changeover => <Changeover shift={game.today.shift}/>
    }
  </main>
}
