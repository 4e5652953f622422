import ./vector { xy }

test "the lower a bird flies, the deeper its shadow reaches" {
  trout = xy(10.0, -1.5)
  expect not Shadow.cast_by(xy(10.0, 3.0), 0.0).reaches(trout)
  expect Shadow.cast_by(xy(10.0, 2.8), 0.0).reaches(trout)
  expect not Shadow.cast_by(xy(10.0, 5.5), 0.0).reaches(xy(10.0, -0.1))
}

// Light at 45° enters 2 m along from a bird that's 2 m up, and leans 0.626 in the water.
test "a low sun throws the shadow to one side, and the water steepens it" {
  shadow = Shadow.cast_by(xy(10.0, 2.0), 1.0)
  reached = [10.0, 12.05, 12.1, 13.15, 13.2].filter(x => shadow.reaches(xy(x, -1.0)))
  expect reached == [12.1, 13.15]
}

test "a splash reaches only as far as its ring has spread" {
  splash = Splash { center: xy(10.0, 0.0), range: 4.0, radius: 1.0 }
  expect splash.reaches(xy(10.5, -0.8))
  expect not splash.reaches(xy(10.7, -0.8))
}
