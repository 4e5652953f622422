fn flown(take bird: Osprey, hundredths: Int, steer: Vector = Vector {}, load: F64 = 0.0) -> Osprey {
  for _ in 0..hundredths { bird.advance(0.01, steer, load) }
  bird
}

const aloft = Osprey { position: Vector { x: 20.0, y: 3.0 } }

test "an empty bird holds its height, and a laden one sinks" {
  expect flown(aloft, 100).position == aloft.position
  expect flown(aloft, 100, load: 2.0).position.y < 2.3
}

test "the heavier the fish, the slower the haul" {
  light = flown(aloft, 100, steer: xy(-1.0, 1.0), load: 0.5).position
  heavy = flown(aloft, 100, steer: xy(-1.0, 1.0), load: 2.0).position
  expect light.x < heavy.x < 20.0 and light.y > heavy.y > 3.0
}

test "a bird can't be steered out of the sky or into the lake" {
  expect flown(aloft, 900, steer: xy(1.0, 1.0)).position == xy(39.0, 5.5)
  expect flown(aloft, 900, steer: xy(-1.0, -1.0)).position.distance_to(xy(-1.8, 1.8)) < 0.01
}

test "a stoop gathers speed along a straight line, and the feet brake it" {
  var bird = aloft
  bird.fold(xy(24.0, -1.0))
  bird = flown(bird, 50)
  expect (bird.position.x + bird.position.y).is_near(23.0, 1e-9)
  expect bird.velocity.length() > 6.0
  bird.motion = :reaching
  expect flown(bird, 20).velocity.length() < 5.2
}

test "the eye is above the talons all through a dive" {
  var bird = aloft
  bird.fold(xy(each(16.0, 20.0, 24.0), -1.0))
  bird.motion = each(Motion.stooping, Motion.reaching)
  for _ in 0..50 {
    bird = flown(bird, 1)
    expect bird.eye().y > bird.position.y
  }
}

// In level flight, the eye is 0.58 m ahead of the talons, and 0.63 m above them.
test "the eye is at the front of the bird, whichever way it faces or is pitched" {
  expect aloft.eye().distance_to(xy(20.58, 3.63)) < 1e-9
  expect Osprey { ..aloft, posture: Posture { facing: -1.0 } }.eye().distance_to(xy(19.42, 3.63))
    < 1e-9
  upright = Osprey { ..aloft, posture: Posture { pitch: 90.0.to_radians() } }
  expect upright.eye().distance_to(xy(19.37, 3.58)) < 1e-9
}
