import ../testing/generated { FishId }
import ../testing/pilot { catch_fish, fly_home, wait_until }
import ../testing/seasons {
  dawn_after, fly_day, fly_shift, healths, needs, season_after, second_dawn, second_day_after,
  with_empty_lake,
}
import ./ledger { delivered_grams }

test "the eggs that stay warm are the chicks of day 2" {
  var season = Season(55)
  wait_until(edit season.shift(), shift => shift.nest.young == 2)
  fly_day(edit season)
  season.go_on(0)
  expect season.today.number == 2 and needs(season.today.brood) == [1000, 1000]
  expect season.shift().nest.young == 2 and season.shift().nest.patience == 60.0
}

test "a weak chick gets well on its whole need, and is lost on 100 g less" {
  (last_share, needs_on_day_4) = each((1700, [2000, 2000, 2000][..]), (1600, [2000, 2000][..]))
  var season = dawn_after([[1200, 1200]])
  expect needs(season.today.brood) == [1500, 1500, 2100]
  fly_day(edit season, [1700, 1700, last_share])
  season.go_on(0)
  expect needs(season.today.brood) == needs_on_day_4 and season.score() is none
  expect season.shift().nest.young == needs_on_day_4.size
}

test "after day 4 the well chicks fledge, and the weak ones don't" {
  (last_share, fledged) = each((900, 3), (800, 2))
  var season = season_after([[1500, 1500], [1500, 1500, 1500], [1700, 1700, 1700, last_share]])
  expect season.score()?.fledged == fledged and season.meals().chicks == 12_600 + last_share
  season.go_on(0)
  expect season.phase == :ending and season.score()?.fledged == fledged
}

test "flying straight home hatches three eggs, and loses all three chicks when day 3 ends" {
  var season = season_after([[]])
  expect healths(season.latest_report().brood) == [:weak, :weak, :weak] and season.score() is none
  fly_day(edit season)
  expect healths(season.latest_report().brood) == [:lost, :lost, :lost]
  season.go_on(0)
  expect season.phase == :ending and season.score() == Score { fledged: 0, grams: 0 }
}

test "at dusk the chicks get all that they can eat, whatever share is asked for" {
  season = second_day_after([(2200, 2200), (0, 0), (0, 0), (0, 0), (1300, 0)])
  expect season.meals() == Meals { chicks: 3000, parents: 500 }
}

test "day 1's fish count in the score, but not among the meals" {
  var season = Season(7)
  fly_shift(edit season, 600)
  season.go_on(600)
  wait_until(edit season.shift(), shift => shift.is_over)
  for _ in 0..3 { season.go_on(0) }
  expect season.phase == :ending and season.score() == Score { fledged: 0, grams: 600 }
  expect season.meals() == Meals { chicks: 0, parents: 0 }
}

test "a lake can be fished empty, and the day still goes on" {
  var season = with_empty_lake()
  fly_shift(edit season, 0)
  expect season.today.entries().size == 11 and season.today.grams() == 0
}

type Hundreds = Int where 0 <= it <= 25

// One shift, with a dive at a fish if there's one of that id.
data Turn { fish: FishId, is_dropped: Bool, is_late: Bool, share: Hundreds }

fn take_turn(edit season: Season, turn: Turn) {
  if season.phase != :fishing { return }
  edit shift = season.shift()
  if turn.is_late { wait_until(edit shift, now => now.nest.chill > 5.0) }
  if turn.fish < shift.lake.fish.size { catch_fish(edit shift, turn.fish) }
  if turn.is_dropped { shift.let_go() }
  fly_home(edit shift)
}

// The rules of hunger, written out plainly. A chick is (what it still needs, whether it's weak).
type Model {
  chicks: List<(Int, Bool)> = [(1000, false), (1000, false), (1000, false)],
  ate: Int = 0,
}

fn Model.feed(edit self, grams: Int) -> Int {
  var eaten = 0
  for _ in 0..grams / 100 {
    eldest = @chicks.find_where(chick => chick.0 > 0) else break
    @chicks[eldest].0 -= 100
    eaten += 100
  }

  @ate += eaten
  eaten
}

fn Model.sleep(edit self, tomorrow: Int) {
  @chicks.retain(((short, is_weak)) => short == 0 or not is_weak)
  @chicks = @chicks.map(((short, _)) => (500 * tomorrow + short, short > 0))
}

fn reloaded(season: Season) -> Season {
  read_back = json.try_decode<Season>(json.encode(season)) else panic("it can't be read")
  expect read_back == season
  read_back
}

test "any season goes as a plain model of hunger says, however often it's reloaded" (
  first: Turn,
  others: List<Turn>,
) {
  set_time_limit(240s)
  turns = [first] + others
  var season = second_dawn(), model = Model {}, delivered = 0
  for count in 0..15 {
    turn = turns[count % turns.size]
    season = reloaded(season)
    take_turn(edit season, turn)
    season = reloaded(season)
    model.chicks.truncate(season.shift().nest.young)
    grams = delivered_grams(season.shift().lake.ledger.entries)
    eaten = model.feed(if count % 5 == 4 { grams } else { min(grams, turn.share * 100) })
    delivered += grams
    season.go_on(turn.share * 100)
    if season.phase == :summary {
      season = reloaded(season)
      model.sleep(count / 5 + 3)
      season.go_on(0)
    }

    expect (season.phase == :ending) == (model.chicks.is_empty() or count == 14)
    if season.phase == :ending { break }
    expect needs(season.today.brood) == model.chicks.map(chick => chick.0)
    expect season.shift().nest.patience
      == F64(if count % 5 == 4 { 60 } else { 30 + (grams - eaten) / 100 })
  }

  expect season.meals() == Meals { chicks: model.ate, parents: delivered - model.ate }
  expect season.score()
    == Score { fledged: model.chicks.count(chick => not chick.1), grams: delivered }
}
