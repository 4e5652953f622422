// The canvas that a changeover's side view is painted on.
import browser
import ../draw/camera { Camera }
import ../draw/pen { Pen, size_of }
import ../draw/side_view
import ../rules/shift { Shift }
import ../rules/vector { Vector }

pub type Subject = dive(index: Int) | shift | lake

fn camera_for(subject: Subject, size: Vector, shift: Shift) -> Camera {
  match subject {
    :dive(index) => side_view.close_up_camera(size, shift.dives[index])
    :shift => side_view.shift_camera(size, shift)
    :lake => side_view.lake_camera(size, shift)
  }
}

// This goes on painting after the fish has settled, so that it follows the window's size.
fn paint(canvas: HTMLCanvasElement, shift: Shift, subject: Subject) {
  opened = await Window.next_frame()
  var revealed = 0.0
  loop {
    pen = Pen.on(canvas, camera_for(subject, size_of(canvas), shift)) else return
    if subject is :dive(index) {
      side_view.draw_close_up(pen, shift.dives[index], revealed)
    } else {
      side_view.draw_overview(pen, shift)
      if subject == :shift { side_view.draw_numbers(pen, shift) }
    }

    now = await Window.next_frame()
    revealed = 1.0 - (1.0 - ((now - opened - 300.0) / 900.0).clamp(0.0, 1.0)).powi(3)
  }
}

// A new subject gets a new canvas, which starts the painting again.
pub view Picture(shift: Shift, subject: Subject) {
  <canvas
    class="side-view"
    key={subject}
    role="img"
    aria-label="A side view of the dives, and of where the fish really were"
    on.mount={await paint(element, shift, subject)}
  ></canvas>
}
