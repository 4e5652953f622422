import ../rules/hours { Hour }
import ../testing/generated { from_cm }

test "at every hour, the painted shadow ends just where it stops frightening fish" {
  shadow = Shadow.cast_by(xy(20.0, each(0.0, 1.8, 4.5)), each(Hour.all).sun_slant)
  outline = outline_of(shadow)
  expect outline.map(corner => corner.y).min() == -shadow.depth
  for index, corner in outline {
    inward = xy(if index < outline.size / 2 { 0.01 } else { -0.01 }, 0.0)
    expect shadow.reaches(corner + inward) and not shadow.reaches(corner - inward)
  }

  expect not shadow.reaches(xy(shadow.middle_at(shadow.depth), -shadow.depth - 0.01))
}

test "no shade is painted between the surface and a bird that's under water" {
  outline = outline_of(Shadow.cast_by(xy(10.0, -2.0), Hour.noon.sun_slant))
  expect outline.map(corner => corner.y).max() == -2.0
}

// These are in centimeters, and cover every height at which the bird is shading the water.
type Height = Int where -270 <= it <= 510

test "wherever the bird is, the shade that's painted is the shade that frightens" (
  hour: Hour,
  height: Height,
) {
  bird = xy(20.0, from_cm(height))
  shadow = Shadow.cast_by(bird, hour.sun_slant)
  outline = outline_of(shadow)
  middle = outline[0].toward(outline[outline.size / 2], 0.5)
  for corner in outline {
    expect shadow.reaches(middle.toward(corner, 0.99))
    expect not shadow.reaches(middle.toward(corner, 1.01))
  }

  // Above a bird in the air, there's water as high as the crests of the waves.
  top = outline[0].toward(outline[outline.size - 1], 0.5)
  expect if bird.y < 0.0 { top.distance_to(bird) < 1e-9 } else { top.y == 0.1 }
  expect not shadow.reaches(top + xy(0.0, 0.01))
}

test "a painted ring is just as far out as its splash has reached" {
  splash = Splash { center: xy(20.0, 0.0), range: 6.0, radius: each(0.5, 5.0) }
  expect arc_of(splash).map(point => point.y).min() == -splash.radius
  for point in arc_of(splash) {
    expect splash.reaches(splash.center.toward(point, 0.99))
    expect not splash.reaches(splash.center.toward(point, 1.01))
  }
}
