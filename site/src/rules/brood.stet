// The chicks, and what they and their parents eat in a day. Weights are in grams.
import json { Json }
import ./nest { Young, clutch_size }

pub const last_day = 4
pub type DayNumber = Int where 1 <= it <= last_day

// On day 1 the chicks are still in their eggs.
pub fn is_feeding_day(day: DayNumber) -> Bool { day > 1 }

table daily_need(day: DayNumber) -> Size {
  1 => 0
  2 => 1000
  3 => 1500
  4 => 2000
}

// In the order that they hatch.
pub table Name | title: Str {
  ash          | "Ash"
  birch        | "Birch"
  cedar        | "Cedar"
}

// `need` is for the whole day, and `is_weak` is how the chick began it.
pub type Chick {
  pub readonly name: Name,
  pub readonly is_weak: Bool = false,
  pub readonly need: Size,
  pub readonly eaten: Size = 0,
}
  // No chick eats beyond its need.
  claim @eaten <= @need

pub Chick is Json

pub fn Chick.hunger(self) -> Size { @need - @eaten }

pub type Health = well | weak | lost

// How the chick is, if the day ends now.
pub fn Chick.health(self) -> Health {
  claim (result == :well) == (@eaten == @need)

  // Hunger never takes a chick without a day's warning.
  claim (result == :lost) == (@is_weak and @eaten < @need)

  if @hunger() == 0 { :well } else if @is_weak { :lost } else { :weak }
}

// The chick at the next dawn, which is that of `day`.
pub fn Chick.on_waking(self, day: DayNumber) -> Chick? {
  claim (result is none) == (@health() == :lost)
  claim if result is some(next) {
    next.name == @name
      and next.eaten == 0
      and next.is_weak == (@eaten < @need)
      and next.need == [0, 1000, 1500, 2000][day - 1] + @need - @eaten
  }

  if @health() == :lost { return none }
  Chick { name: @name, is_weak: @health() == :weak, need: daily_need(day) + @hunger() }
}

// `chicks` are in the nest, and `chilled` were lost today while it was uncovered. Both have the
// eldest first.
pub type Brood {
  pub readonly chicks: List<Chick>,
  pub readonly chilled: List<Chick> = [],
  pub readonly parents_ate: Size = 0,
}
  claim @chicks.size + @chilled.size <= clutch_size

pub Brood is Json

pub fn Brood.new() -> Brood {
  Brood { chicks: Name.all.map(name => Chick { name, need: 0 }) }
}

pub fn Brood.on_waking(self, day: DayNumber) -> Brood {
  claim result.chicks == @chicks.filter_map(chick => chick.on_waking(day))
  claim result.eaten_in_all() == 0

  Brood { chicks: @chicks.filter_map(chick => chick.on_waking(day)) }
}

pub fn Brood.chicks_ate(self) -> Int {
  @chicks.sum(chick => chick.eaten) + @chilled.sum(chick => chick.eaten)
}

pub spec fn eaten_by(chicks: [Chick]) -> Int { chicks.sum(chick => chick.eaten) }

spec fn wanted_by(chicks: [Chick]) -> Int { chicks.sum(chick => chick.need - chick.eaten) }

pub spec fn Brood.eaten_in_all(self) -> Int {
  eaten_by(@chicks) + eaten_by(@chilled) + @parents_ate
}

// Loses the youngest chicks, until no more than `young` are left.
pub fn Brood.chill_to(edit self, young: Young) {
  claim @chicks.size == min(young, old @chicks.size)
  claim @chicks + @chilled == old @chicks + old @chilled

  // What a lost chick ate stays eaten.
  claim @eaten_in_all() == old @eaten_in_all() and @parents_ate == old @parents_ate

  if young >= @chicks.size { return }
  @chilled = @chicks[young..] + @chilled
  @chicks.truncate(young)
}

// All that the chicks can eat of a fish.
pub fn Brood.largest_share(self, fish: Size) -> Size {
  claim result == min(fish, wanted_by(@chicks))

  min(fish, @chicks.sum(chick => chick.hunger()))
}

// Gives the chicks `share` of a fish, or as much of that as they can eat, and a parent the rest.
pub fn Brood.eat(edit self, fish: Size, share: Size) {
  // Every gram is eaten exactly once.
  spec given = min(min(share, fish), wanted_by(old @chicks))
  claim eaten_by(@chicks) == eaten_by(old @chicks) + given
  claim @parents_ate == old @parents_ate + fish - given

  // A meal changes nothing about a chick but what it has eaten, and takes none of that away.
  claim @chilled == old @chilled and @chicks.size == old @chicks.size
  claim every index, before in old @chicks {
    after = @chicks[index]
    (after.name, after.is_weak, after.need) == (before.name, before.is_weak, before.need)
      and after.eaten >= before.eaten
  }

  // No chick gets a bite while an elder one is left hungry.
  claim every index, before in old @chicks {
    @chicks[index].eaten == before.eaten or @chicks[..index].all(elder => elder.eaten == elder.need)
  }

  portion = min(share, @largest_share(fish))
  @parents_ate += fish - portion
  var left = portion
  for done, edit chick in @chicks {
    invariant left == max(portion - wanted_by((old @chicks)[..done]), 0)
    invariant eaten_by(@chicks[..done]) == eaten_by((old @chicks)[..done]) + portion - left
    invariant left == 0 or @chicks[..done].all(elder => elder.eaten == elder.need)

    bite = min(left, chick.hunger())
    chick.eaten += bite
    left -= bite
  }
}
