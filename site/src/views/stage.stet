// The canvas that the game is played on.
import browser
import ../draw/chick_art { nestlings }
import ../draw/pen { Pen, size_of }
import ../draw/scene
import ../game
import ../play/controls { Pointer }
import ../rules/vector { xy }
import ../second_press

// A hidden tab gets no frames, so a long gap counts as a short one.
const longest_frame_ms = 125.0

fn animate(canvas: HTMLCanvasElement) {
  var last_frame = await Window.next_frame()
  loop {
    now = await Window.next_frame()
    game.tick(min(now - last_frame, longest_frame_ms) / 1000.0, size_of(canvas))
    last_frame = now
    pen = Pen.on(canvas, game.current_camera()) else return
    if game.screen == :title {
      scene.draw_explained(pen, game.backdrop)
    } else {
      scene.draw(pen, game.season.today.shift, chicks: nestlings(game.season))
    }
  }
}

fn pointer_of(event: PointerEvent) -> Pointer {
  Pointer { id: event.id, pixel: xy(event.x, event.y), is_finger: event.touch }
}

fn press(event: PointerEvent) {
  if event.button == 0 and second_press.is_fresh_click(event) {
    game.press_pointer(pointer_of(event))
  }
}

pub view Stage() {
  <canvas
    class="lake"
    role="img"
    aria-label="The lake, as the osprey sees it"
    on.mount={await animate(element)}
    on.pointerdown={press(event)}
    on.pointermove={game.move_pointer(pointer_of(event))}
    on.pointerup={game.release_pointer(pointer_of(event))}
    on.pointercancel={game.release_all()}
    on.contextmenu={event.prevent_default()}
  ></canvas>
}
