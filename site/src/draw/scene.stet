// The picture of a shift, from back to front.
import ../rules/shift { Shift }
import ./landscape
import ./osprey_art { draw_osprey }
import ./pen { Pen }
import ./shore
import ./underwater

pub fn draw(pen: Pen, shift: Shift) {
  landscape.draw(pen, shift.hour, shift.seconds())
  underwater.draw(pen, shift)
  shore.draw(pen, shift.nest)
  draw_osprey(pen, shift.bird)
  underwater.draw_surface(pen, shift.surface())
}
