// What's kept of a day once it's over.
import json { Json }
import ./brood { Brood, DayNumber, is_feeding_day, last_day }
import ./day { Day, entries_of }
import ./hours { Hour }
import ./ledger { Entry, delivered_grams, weight_delivered }
import ./shift { Shift }

pub data Line { hour: Hour, entry: Entry }

// `brood` is as it was after the day's last meal.
pub type Report {
  pub readonly day: DayNumber,
  pub readonly lines: List<Line>,
  pub readonly dives: Int,
  pub readonly brood: Brood,
}
  // Every gram that was delivered has been eaten exactly once, and nothing else has.
  claim @brood.eaten_in_all() == weight_delivered(@lines.map(line => line.entry))

pub Report is Json

// There's no choice about the last meal, of which the chicks get all that they can eat.
pub fn Report.new(day: Day) -> Report {
  claim result.day == day.number and result.entries() == day.entries()
  claim result.brood.parents_ate == day.brood.parents_ate
    or result.brood.chicks.all(chick => chick.eaten == chick.need)

  var lines = List<Line>()
  for done, shift in day.earlier {
    invariant lines.map(line => line.entry) == entries_of(day.earlier[..done])

    lines.append(lines_of(shift))
  }

  Report {
    day: day.number,
    lines: lines + lines_of(day.shift),
    dives: day.shifts().sum(shift => shift.dives.size),
    brood: day.brood_after(day.largest_share()),
  }
}

fn lines_of(shift: Shift) -> List<Line> {
  claim result.map(line => line.entry) == shift.lake.ledger.entries

  shift.lake.ledger.entries.map(entry => Line { hour: shift.hour, entry })
}

pub fn Report.is_feeding(self) -> Bool { is_feeding_day(@day) }

pub fn Report.entries(self) -> List<Entry> { @lines.map(line => line.entry) }

pub fn Report.grams(self) -> Int { delivered_grams(@entries()) }

pub fn Report.next_day(self) -> DayNumber? {
  // The season ends after day 4, or when no chick is left, and not otherwise.
  claim (result is none) == (@day == 4 or @brood.chicks.all(chick => chick.health() == :lost))
  claim if result is some(next) { next == @day + 1 }

  if @day == last_day or @brood.chicks.all(chick => chick.health() == :lost) { return none }
  @day + 1
}

pub fn Report.fledged(self) -> Size {
  claim result
    == if @day == 4 { @brood.chicks.count(chick => chick.eaten == chick.need) } else { 0 }

  if @day == last_day { @brood.chicks.count(chick => chick.health() == :well) } else { 0 }
}
