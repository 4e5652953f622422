// The picture of a shift, from back to front.
import ../rules/shift { Shift }
import ./landscape
import ./pen { Pen }
import ./underwater

pub fn draw(pen: Pen, shift: Shift) {
  landscape.draw(pen, shift.hour, shift.seconds())
  underwater.draw(pen, shift)
  underwater.draw_surface(pen, shift.surface())
}
