import ../testing/generated { from_cm }

const calm = Surface {}

// These are in centimeters, and cover everywhere that a bird flies and a fish swims.
type Altitude = Int where 30 <= it <= 700
type Depth = Int where 60 <= it <= 260
type Offset = Int where -4200 <= it <= 4200
type Percent = Int where 0 <= it <= 100

test "from straight overhead, a fish seems three quarters as deep as it is" {
  image = apparent(xy(5.0, 4.0), calm, xy(5.0, -2.0))
  expect image.distance_to(xy(5.0, -1.5)) < 0.001
}

// By Snell's law, a ray at 45° in the air is at 32.04° in the water, whose tangent is 0.6258.
test "at 45 degrees, a fish seems five eighths as deep as it is" {
  (eye, fish) = (xy(0.0, 4.0), xy(5.2516, -2.0))
  expect crossing(eye, calm, fish).distance_to(xy(4.0, 0.0)) < 0.001
  expect apparent(eye, calm, fish).distance_to(xy(5.2516, -1.2516)) < 0.001
}

test "in calm water, a fish lies straight below its image" (
  altitude: Altitude,
  depth: Depth,
  offset: Offset,
) {
  fish = xy(from_cm(offset), -from_cm(depth))
  image = apparent(xy(0.0, from_cm(altitude)), calm, fish)
  expect image.x.is_near(fish.x, 0.001)
  expect fish.y * 0.751 < image.y < 0.0
}

test "in calm water, the nearer the bird is to overhead, the less a fish is displaced" (
  altitude: Altitude,
  depth: Depth,
  offset: Offset,
) {
  fish = xy(0.0, -from_cm(depth))
  near = xy(from_cm(offset.abs()), from_cm(altitude))
  far = near + xy(0.25, 0.0)
  expect apparent(near, calm, fish).distance_to(fish) < apparent(far, calm, fish).distance_to(fish)
}

// Fermat's principle gives the same ray as Snell's law, without using angles or slopes.
test "through any waves, light takes the quickest way to the eye" (
  altitude: Altitude,
  depth: Depth,
  offset: Offset,
  wind: Percent,
  tenths: u8,
) {
  surface = Surface { wind: F64(wind) / 100.0, seconds: F64(tenths) / 10.0 }
  (eye, fish) = (xy(from_cm(offset), from_cm(altitude)), xy(0.0, -from_cm(depth)))
  quickest = travel_time(eye, crossing(eye, surface, fish), fish)
  for step in -100..=100 {
    expect quickest <= travel_time(eye, surface.point(F64(step) * 0.05), fish) + 1e-9
  }
}

fn travel_time(eye: Vector, through: Vector, fish: Vector) -> F64 {
  eye.distance_to(through) + 1.333 * through.distance_to(fish)
}

test "through any waves, a fish is deeper than it looks" (
  altitude: Altitude,
  depth: Depth,
  offset: Offset,
  wind: Percent,
  tenths: u8,
) {
  surface = Surface { wind: F64(wind) / 100.0, seconds: F64(tenths) / 10.0 }
  fish = xy(0.0, -from_cm(depth))
  expect apparent(xy(from_cm(offset), from_cm(altitude)), surface, fish).y > fish.y + 0.1
}

test "through any waves, a fish is displaced less from overhead than from well to the side" (
  altitude: Altitude,
  depth: Depth,
  offset: Offset,
  wind: Percent,
  tenths: u8,
) {
  surface = Surface { wind: F64(wind) / 100.0, seconds: F64(tenths) / 10.0 }
  (overhead, fish) = (xy(0.0, from_cm(altitude)), xy(0.0, -from_cm(depth)))

  // From here, the line to the fish is at least 45° off the vertical.
  aside = overhead + xy(from_cm(altitude + depth + offset.abs()).copysign(F64(offset)), 0.0)
  expect apparent(overhead, surface, fish).distance_to(fish)
    < apparent(aside, surface, fish).distance_to(fish)
}

test "a passing wave moves the image of a fish that keeps still" {
  (eye, fish) = (xy(0.0, 4.0), xy(1.0, -2.0))
  before = apparent(eye, Surface { wind: 1.0 }, fish)
  after = apparent(eye, Surface { wind: 1.0, seconds: 2.5 }, fish)
  expect before.distance_to(after) > 0.03
}
