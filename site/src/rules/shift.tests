fn fly(edit shift: Shift, seconds: F64, steer: Vector = Vector {}) {
  for _ in 0..(seconds * 50.0).to_int_clamped() { shift.advance(0.02, steer) }
}

test "flying back to the nest ends the shift, and stops its clock" {
  var shift = Shift(:dawn, Nest {}, [])
  fly(edit shift, 1.0)
  expect not shift.is_over
  fly(edit shift, 5.0, steer: xy(-1.0, -0.4))
  expect shift.is_over and shift.nest.eggs == 3 and shift.seconds() < 3.0
}

test "once the mate has left, an egg is lost every ten seconds" {
  var shift = Shift(:dawn, Nest { patience: 5.0 }, [])
  fly(edit shift, 4.5)
  expect shift.nest.is_covered()
  fly(edit shift, 10.0)
  expect not shift.nest.is_covered() and shift.nest.eggs == 3
  fly(edit shift, 1.0)
  expect shift.nest.eggs == 2 and not shift.is_over
  fly(edit shift, 20.0)
  expect shift.nest.eggs == 0 and shift.is_over
}
