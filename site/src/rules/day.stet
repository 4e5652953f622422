// One day of a season, which is one shift for each hour.
import json { Json }
import random
import ./brood { Brood, DayNumber, is_feeding_day }
import ./fish { Fish }
import ./hours { Hour }
import ./ledger { Entry, delivered_grams, weight_delivered }
import ./nest { Nest, patience_after }
import ./shift { Shift }
import ./stocking { stock, survivors }

// `brood` is as it was when `shift` began.
pub type Day {
  pub readonly seed: u32,
  pub readonly number: DayNumber,
  pub readonly brood: Brood,
  pub readonly earlier: List<Shift> = [],
  pub shift: Shift,
}
  // Every fish from an earlier shift has been recorded.
  claim every shift in @earlier {
    shift.lake.ledger.held is none and shift.lake.fish.all(fish => fish.plight is none)
  }
  // Every gram that those shifts delivered has been eaten exactly once, and nothing else has.
  claim @brood.eaten_in_all() == weight_delivered(entries_of(@earlier))

pub Day is Json

pub spec fn entries_of(shifts: [Shift]) -> [Entry] {
  shifts.flat_map(shift => shift.lake.ledger.entries)
}

pub fn Day.new(seed: u32) -> Day {
  Day { seed, number: 1, brood: Brood(), shift: Shift(:dawn, Nest {}, stock_for(seed, 1, :dawn)) }
}

// `last_night` is the brood as the day before left it.
pub fn Day.feeding(seed: u32, number: DayNumber, last_night: Brood) -> Day {
  claim result.number == number and result.brood == last_night.on_waking(number)
  claim result.shift.nest.young == result.brood.chicks.size and result.shift.nest.patience == 60.0

  brood = last_night.on_waking(number)
  shift = Shift(:dawn, Nest { young: brood.chicks.size }, stock_for(seed, number, :dawn))
  Day { seed, number, brood, shift }
}

fn stock_for(seed: u32, number: DayNumber, hour: Hour) -> List<Fish> {
  var rng = random.stream(seed, (number - 1) * Hour.all.size + Int(hour))
  stock(edit rng)
}

pub fn Day.is_feeding(self) -> Bool { is_feeding_day(@number) }

pub fn Day.shifts(self) -> List<Shift> { @earlier + [@shift] }

pub fn Day.entries(self) -> List<Entry> {
  @earlier.flat_map(shift => shift.lake.ledger.entries) + @shift.lake.ledger.entries
}

pub fn Day.grams(self) -> Int {
  // Every fish that was delivered counts, in whichever shift, and no other fish does.
  claim result
    == @entries().filter(entry => entry.fate == :delivered).sum(entry => Int(entry.fish.grams))

  delivered_grams(@entries())
}

// There's no next hour after dusk, or once there are no young left to sit on.
pub fn Day.next_hour(self) -> Hour? {
  if @shift.nest.young == 0 { none } else { @shift.hour.next() }
}

// The brood without the chicks that this shift has lost so far.
pub fn Day.brood_now(self) -> Brood {
  var brood = @brood
  brood.chill_to(@shift.nest.young)
  brood
}

// The weight of what this shift has delivered.
pub fn Day.meal(self) -> Size { delivered_grams(@shift.lake.ledger.entries) }

pub fn Day.largest_share(self) -> Size { @brood_now().largest_share(@meal()) }

// The brood once the chicks have had `share` of this shift's fish.
pub fn Day.brood_after(self, share: Size) -> Brood {
  claim result.eaten_in_all()
    == @brood.eaten_in_all() + weight_delivered(@shift.lake.ledger.entries)

  // The bird eats all but the share, and only the chicks that are left eat that.
  claim result.parents_ate == @brood.parents_ate + @meal() - min(share, @largest_share())
  claim result.chicks.size == min(@shift.nest.young, @brood.chicks.size)

  var brood = @brood_now()
  brood.eat(@meal(), share)
  brood
}

pub fn Day.next_patience(self, share: Size) -> F64 {
  patience_after(@brood_after(share).parents_ate - @brood.parents_ate)
}

pub fn Day.change_over(edit self, share: Size) {
  // A changeover neither loses a record nor repeats one.
  claim @entries() == old @entries()
  claim @number == old @number

  // Going on gives just the needs and the sitting that were shown for this share.
  spec goes_on = old @shift.is_over and old @next_hour() is not none
  claim if goes_on {
    @brood == old @brood_after(share)
      and @shift.nest.young == old @shift.nest.young
      and identical(@shift.nest.patience, old @next_patience(share))
  } else {
    identical(self, old self)
  }

  // The bird sits for 30 seconds, and one more for each 100 g that it ate itself.
  claim if goes_on {
    identical(@shift.nest.patience, 30.0 + F64(@brood.parents_ate - old @brood.parents_ate) / 100.0)
  }

  // On a feeding day, the lake has just the fish that weren't caught, at the same weights.
  claim if goes_on and @number > 1 {
    @shift.lake.fish.map(fish => (fish.species, fish.grams))
      == (old @shift.lake.fish)
        .filter(fish => not fish.is_caught)
        .map(fish => (fish.species, fish.grams))
  }

  if not @shift.is_over { return }
  hour = @next_hour() else return
  fish = if @is_feeding() { survivors(@shift.lake.fish) } else { stock_for(@seed, @number, hour) }
  next = Shift(hour, Nest { young: @shift.nest.young, patience: @next_patience(share) }, fish)
  @brood = @brood_after(share)
  @earlier.push(replace(edit @shift, next))
}
