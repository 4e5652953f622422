// Which part of the world a canvas shows.
import ../rules/vector { Vector, xy }
import ../rules/water { lake_length }

// `size` is the canvas's in CSS pixels, and `scale` is the number of those in a meter.
pub data Camera { size: Vector, center: Vector, scale: F64 }

pub fn Camera.left(self) -> F64 { @to_world(Vector {}).x }
pub fn Camera.top(self) -> F64 { @to_world(Vector {}).y }
pub fn Camera.right(self) -> F64 { @to_world(@size).x }
pub fn Camera.bottom(self) -> F64 { @to_world(@size).y }

pub fn Camera.to_world(self, pixel: Vector) -> Vector {
  @center + xy(pixel.x - @size.x / 2.0, @size.y / 2.0 - pixel.y) / @scale
}

// Shows at least `extent` meters each way.
pub fn Camera.framing(size: Vector, center: Vector, extent: Vector) -> Camera {
  Camera { size, center, scale: min(size.x / extent.x, size.y / extent.y) }
}

// Shows the sky and the whole depth of the lake around `x`, and stops at the shores.
pub fn Camera.over_lake(size: Vector, x: F64) -> Camera {
  camera = Camera.framing(size, xy(x, 1.9), xy(9.0, 11.0))
  half_width = min(size.x / camera.scale, lake_length) / 2.0
  Camera { ..camera, center: xy(x.clamp(half_width - 3.6, lake_length - half_width), 1.9) }
}

// Magnifies the view, and leaves `pivot` where it was on the screen.
pub fn Camera.zoomed(self, pivot: Vector, zoom: F64) -> Camera {
  Camera { ..self, center: pivot.toward(@center, 1.0 / zoom), scale: @scale * zoom }
}

// The multiples of `gap` that span the view, with one to spare at each end.
pub fn Camera.columns(self, gap: F64) -> List<F64> {
  first = (@left() / gap).floor() - 1.0
  count = ((@right() - @left()) / gap).to_int_clamped(0, 2000) + 5
  List.filled_by(count, index => (first + F64(index)) * gap)
}

test "pixels run down the screen, and meters run up" {
  camera = Camera.framing(xy(800.0, 400.0), xy(10.0, 1.0), xy(4.0, 4.0))
  expect camera.to_world(xy(500.0, 400.0)) == xy(11.0, -1.0)
  expect camera.zoomed(xy(11.0, -1.0), 2.0).to_world(xy(500.0, 400.0)) == xy(11.0, -1.0)
}
