// Seasons that the tests start from, and the steps that fly them without a page.
import ../rules/brood { Brood, Health }
import ../rules/season { Season }
import ../rules/shift { Shift }
import ./pilot { bring_home, catch_fish, fly_home, id_of }

// Brings home a fish of that weight, or nothing for 0, and stops at the changeover.
pub fn fly_shift(edit season: Season, grams: Int) {
  if grams > 0 {
    bring_home(edit season.shift(), id_of(season.shift(), grams))
  }

  fly_home(edit season.shift())
}

// Gives the chicks each of `shares` from the heaviest fish that's left, and stops at the summary.
pub fn fly_day(edit season: Season, shares: [Size] = []) {
  if season.phase == :summary { season.go_on(0) }
  for turn in 0..5 {
    share = shares.get(turn) else 0
    heaviest = season.shift().lake.fish.map(fish => Int(fish.grams)).max() else 0
    fly_shift(edit season, if share > 0 { heaviest } else { 0 })
    expect season.today.largest_share() >= share
    season.go_on(share)
  }

  expect season.phase == :summary
}

// Lake 55, at the summary of a day after the last of `days`. Nothing is caught on day 1.
pub fn season_after(days: [List<Size>]) -> Season {
  var season = Season(55)
  fly_day(edit season)
  for shares in days { fly_day(edit season, shares) }
  season
}

// The same, at the start of the next day.
pub fn dawn_after(days: [List<Size>]) -> Season {
  var season = season_after(days)
  season.go_on(0)
  season
}

pub fn second_dawn() -> Season { dawn_after([]) }

// Each of `turns` is the weight that's delivered, and the chicks' share of it.
pub fn second_day_after(turns: [(Int, Size)]) -> Season {
  var season = second_dawn()
  for (grams, share) in turns {
    fly_shift(edit season, grams)
    season.go_on(share)
  }

  season
}

// Day 2, at the changeover of a shift that has brought home `grams`.
pub fn delivering(grams: Int, after: [(Int, Size)] = []) -> Season {
  var season = second_day_after(after)
  fly_shift(edit season, grams)
  season
}

// Day 2, at the start of a shift, after every fish has been caught and dropped.
pub fn with_empty_lake() -> Season {
  var season = second_dawn()
  while not season.shift().lake.fish.is_empty() {
    for id in 0..min(4, season.shift().lake.fish.size) {
      if season.shift().nest.is_restless() { break }
      catch_fish(edit season.shift(), id)
      season.shift().let_go()
    }

    fly_shift(edit season, 0)
    season.go_on(0)
    expect season.phase == :fishing
  }

  season
}

// Day 1, with `shift` in place of the dawn's.
pub fn season_with(take shift: Shift) -> Season {
  var season = Season(7)
  season.shift() = shift
  season
}

pub fn needs(brood: Brood) -> List<Int> { brood.chicks.map(chick => Int(chick.hunger())) }

pub fn healths(brood: Brood) -> List<Health> { brood.chicks.map(chick => chick.health()) }
