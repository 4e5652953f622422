import ../testing/generated { from_dm }
import ../testing/shifts { fish_at }
import ./vector { xy }

const trout = fish_at(:trout, 20.0, 1.5, grams: 1000)

fn swim(edit fish: Fish, hundredths: Int, shadow: Shadow = Shadow {}) {
  for _ in 0..hundredths { fish.advance(0.01, shadow, []) }
}

test "a fish that's left alone never darts, and stays near its home" {
  var fish = trout
  for _ in 0..3000 {
    before = fish.position
    fish.advance(0.02, Shadow {}, [])
    expect fish.position.distance_to(before) <= 0.43 * 0.02
    expect fish.position.distance_to(trout.home) < 2.4
  }
}

test "a shaded fish flinches, bolts away from the shadow, and calms down" {
  var fish = trout
  swim(edit fish, 20, shadow: Shadow { x: 20.3, depth: 2.0 })
  expect fish.fright?.cause == Cause.shadow and fish.position == trout.position
  swim(edit fish, 100)
  expect fish.position.x < 19.0 and fish.position.y < -1.7
  swim(edit fish, 100)
  expect not fish.is_fleeing()
}

test "a fish bolts from the splash that reached it, and not from one that didn't" {
  var fish = trout
  far = Splash { center: xy(22.0, 0.0), range: 4.0, radius: 2.0 }
  near = Splash { center: xy(19.0, 0.0), range: 4.0, radius: 2.0 }
  fish.advance(0.01, Shadow {}, [far])
  expect not fish.is_fleeing()
  fish.advance(0.01, Shadow {}, [far, near])
  swim(edit fish, 100)
  expect fish.fright?.cause == Cause.splash and fish.position.x > 21.0
}

// This is in decimeters, and covers everywhere that a fish can be.
type Along = Int where 55 <= it <= 365

test "wherever its home is, a fish that's left alone goes on swimming to and fro" (
  along: Along,
  species: Species,
) {
  var fish = fish_at(species, from_dm(along), species.deepest, grams: species.lightest)
  var turns = 0
  for _ in 0..1200 {
    before = fish.heading
    fish.advance(0.1, Shadow {}, [])
    if fish.heading != before { turns += 1 }
  }

  // Even a pike gets from one end of its patrol to the other in 25 s.
  expect turns >= 4
}
