import ../testing/seasons { healths, needs }

// The brood at the end of a day, after it has been given each of `meals` on a day of its own.
fn after_days(meals: [Size]) -> Brood {
  var brood = Brood()
  for index, grams in meals {
    brood = brood.on_waking(index + 2)
    brood.eat(grams, grams)
  }

  brood
}

test "the eldest eats until its need is met, then the next, and the bird eats the rest" {
  (share, left, parents_ate) = each(
    (1300, [0, 700, 1000], 0),
    (800, [200, 1000, 1000], 500),
    (0, [1000, 1000, 1000], 1300),
    (1400, [0, 700, 1000], 0),
  )
  var brood = Brood().on_waking(2)
  expect needs(brood) == [1000, 1000, 1000] and brood.largest_share(1300) == 1300
  brood.eat(1300, share)
  expect needs(brood) == left and brood.parents_ate == parents_ate
}

test "the chicks' share can't be more than they need" {
  var brood = after_days([2600])
  expect needs(brood) == [0, 0, 400] and brood.largest_share(2000) == 400
  brood.eat(2000, 500)
  expect needs(brood) == [0, 0, 0] and brood.parents_ate == 1600
}

test "a chick that's short is weak, and needs its shortfall too the next day" {
  brood = after_days([2400])
  expect healths(brood) == [:well, :well, :weak]
  expect needs(brood.on_waking(3)) == [1500, 1500, 2100]
}

test "a weak chick that gets its whole need is well again, but not until the day ends" {
  brood = after_days([2400, 5100])
  expect brood.chicks[2].is_weak and healths(brood) == [:well, :well, :well]
  expect needs(brood.on_waking(4)) == [2000, 2000, 2000]
  expect brood.on_waking(4).chicks.all(chick => not chick.is_weak)
}

test "a weak chick that's short again is lost" {
  brood = after_days([2400, 5000])
  expect healths(brood) == [:well, :well, :lost]
  expect brood.on_waking(4).chicks.map(chick => chick.name) == [:ash, :birch]
}

test "the cold takes the youngest first, and what it ate stays eaten" {
  var brood = after_days([2400])
  brood.chill_to(2)
  expect needs(brood) == [0, 0] and brood.largest_share(500) == 0
  brood.chill_to(1)
  expect brood.chilled.map(chick => chick.name) == [:birch, :cedar] and brood.chicks_ate() == 2400
  expect needs(brood.on_waking(3)) == [1500]
}
