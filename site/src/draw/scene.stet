// The picture of a shift, from back to front.
import ../rules/shift { Shift }
import ./landscape
import ./pen { Pen }

pub fn draw(pen: Pen, shift: Shift) { landscape.draw(pen, shift.hour, shift.seconds()) }
