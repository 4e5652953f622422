import browser
import ./draw/camera { Camera }
import ./draw/pen { Pen, size_of }
import ./draw/scene
import ./rules/day { Day }

fn paint(canvas: HTMLCanvasElement) {
  if Pen.on(canvas, Camera.over_lake(size_of(canvas), 0.0)) is some(pen) {
    scene.draw(pen, Day(7).shift)
  }
}

view Page() {
  <main class="dark">
    <canvas class="lake" role="img" aria-label="The lake" on.mount={paint(element)}></canvas>
  </main>
}
