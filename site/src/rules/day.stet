// A whole game, which is one shift for each hour of a day.
import random
import ./hours { Hour }
import ./ledger { Entry, delivered_grams }
import ./nest { Nest, patience_after }
import ./shift { Shift }
import ./stocking { stock }

pub type Day { pub readonly seed: u32, pub readonly earlier: List<Shift>, pub shift: Shift }
  // Every fish from an earlier shift has been recorded.
  claim every shift in @earlier { shift.lake.ledger.held is none }

pub fn Day.new(seed: u32) -> Day {
  Day { seed, earlier: [], shift: new_shift(seed, :dawn, Nest {}) }
}

fn new_shift(seed: u32, hour: Hour, nest: Nest) -> Shift {
  var rng = random.stream(seed, Int(hour))
  Shift(hour, nest, stock(edit rng))
}

pub fn Day.shifts(self) -> List<Shift> { @earlier + [@shift] }

pub fn Day.entries(self) -> List<Entry> {
  @earlier.flat_map(shift => shift.lake.ledger.entries) + @shift.lake.ledger.entries
}

pub fn Day.grams(self) -> Int {
  // Every fish that was delivered counts, in whichever shift, and no other fish does.
  claim result
    == @entries().filter(entry => entry.fate == :delivered).sum(entry => Int(entry.fish.grams))

  delivered_grams(@entries())
}

// There's no next hour after dusk, or once there are no eggs left to sit on.
pub fn Day.next_hour(self) -> Hour? {
  if @shift.nest.young == 0 { none } else { @shift.hour.next() }
}

pub fn Day.next_patience(self) -> F64 {
  patience_after(delivered_grams(@shift.lake.ledger.entries))
}

pub fn Day.change_over(edit self) {
  // A changeover neither loses a record nor repeats one.
  claim @entries() == old @entries()

  if not @shift.is_over { return }
  hour = @next_hour() else return
  next = new_shift(@seed, hour, Nest { young: @shift.nest.young, patience: @next_patience() })
  @earlier.push(replace(edit @shift, next))
}
