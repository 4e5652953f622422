import random
import ../testing/shifts { fish_at }
import ./species { Species }
import ./stocking { stock }
import ./vector { xy }

fn lake_with_trout(places: [F64]) -> Lake {
  Lake(places.map(x => fish_at(:trout, x, 1.5, grams: 1000)))
}

test "a splash scatters near fish first, and never those beyond its range" {
  var lake = lake_with_trout([10.0, 13.0, 16.0])
  lake.splash(xy(10.0, 0.0), 4.5)
  for _ in 0..60 { lake.advance(0.01, Shadow {}) }
  expect lake.fish.map(fish => fish.is_fleeing()) == [true, false, false]
  for _ in 0..180 { lake.advance(0.01, Shadow {}) }
  expect lake.fish.map(fish => fish.is_fleeing()) == [true, true, false]
  expect lake.splashes.is_empty()
}

test "a fish is caught where it is, and not where it seems to be from overhead" {
  var lake = lake_with_trout([10.0])
  expect lake.snatch(xy(10.0, -1.125)) is none
  expect lake.snatch(xy(10.0, -1.5)) == 0
}

test "talons catch a fish from just within their reach, on either side, and not from beyond it" {
  (species, near, far) = each(
    (Species.perch, xy(0.45, 0.0), xy(0.47, 0.0)),
    (Species.trout, xy(0.57, 0.0), xy(0.58, 0.0)),
    (Species.pike, xy(0.74, 0.0), xy(0.76, 0.0)),
    (Species.pike, xy(0.0, 0.23), xy(0.0, 0.25)),
  )
  (fish, side) = (fish_at(species, 10.0, species.deepest), each(-1.0, 1.0))
  var lake = Lake([fish])
  expect lake.snatch(fish.position + far * side) is none
  expect lake.snatch(fish.position + near * side) == 0
}

test "full talons catch nothing, and a fish that's recorded as dropped can't be caught again" {
  var lake = lake_with_trout([10.0, 20.0])
  expect lake.snatch(xy(10.0, -1.5)) == 0
  expect lake.snatch(xy(20.0, -1.5)) is none
  lake.settle(:dropped)
  expect lake.snatch(xy(10.0, -1.5)) is none
  expect lake.ledger.entries.size == 1
}

test "every stocked fish has a weight and a depth that suit its kind" (seed: u32) {
  var rng = random.new(seed)
  for fish in stock(edit rng) {
    expect fish.species.lightest <= fish.grams <= fish.species.heaviest and fish.grams % 100 == 0
    expect fish.species.shallowest <= -fish.position.y <= fish.species.deepest
  }
}
