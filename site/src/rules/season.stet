// A whole game, from the eggs to the fledglings.
import json { Json }
import ./day { Day }
import ./ledger { Entry, weight_delivered }
import ./report { Report }
import ./shift { Shift }

// `fishing` takes in the changeovers. Once it's past, `today` has its report.
pub type Phase = fishing | summary | ending

pub type Season {
  pub readonly reports: List<Report> = [],
  pub readonly today: Day,
  pub readonly phase: Phase = :fishing,
}
  // Each day that's over has been reported once, in order.
  claim @reports.size == @today.number - (if @phase == :fishing { 1 } else { 0 })
  claim every index, report in @reports { report.day == index + 1 }

pub Season is Json

pub fn Season.new(seed: u32) -> Season { Season { today: Day(seed) } }

pub fn Season.shift(self) -> edit Shift { @today.shift }

pub fn Season.is_flying(self) -> Bool { @phase == :fishing and not @today.shift.is_over }

// Whether it has no trace of a shift that's under way.
pub spec fn Season.is_between_shifts(self) -> Bool {
  shift = @today.shift
  is_untouched = shift.dives.is_empty()
    and shift.lake.ledger.held is none
    and shift.lake.ledger.entries.is_empty()
    and shift.nest.waited == 0.0
  not @is_flying() or is_untouched
}

spec fn entries(season: Season) -> [Entry] {
  season.reports.flat_map(report => report.entries())
    + (if season.phase == :fishing { season.today.entries() } else { [] })
}

// Goes on from a changeover, where the chicks get `share` if there's a choice, or from a summary.
pub fn Season.go_on(edit self, share: Size) {
  // It neither loses a record nor repeats one, and never rewrites a day that's over.
  claim entries(self) == entries(old self)
  claim @reports.starts_with(old @reports)

  // Each dawn begins with the chicks that last night left, and with what they need.
  claim if @today.number != old @today.number {
    old @reports.last() is some(report)
      and @today.number == report.day + 1
      and @today.brood == report.brood.on_waking(@today.number)
  }

  if @is_flying() { return }
  match @phase {
    :fishing if @today.next_hour() is not none => @today.change_over(share)
    :fishing => {
      @reports.push(Report(@today))
      @phase = :summary
    }
    :summary if @latest_report().next_day() is some(number) => {
      @today = Day.feeding(@today.seed, number, @latest_report().brood)
      @phase = :fishing
    }
    :summary | :ending => @phase = :ending
  }
}

pub fn Season.latest_report(self) -> Report { @reports.last() else panic("no day is over yet") }

// A better season has more fledged, or as many and more grams delivered.
pub data Score { fledged: Int, grams: Int }
pub Score is Ordered

expect Score { fledged: 1, grams: 100 } > Score { fledged: 0, grams: 9000 }
expect Score { fledged: 1, grams: 200 } > Score { fledged: 1, grams: 100 }

// A season has no score until it's finished.
pub fn Season.score(self) -> Score? {
  if @phase == :fishing or @latest_report().next_day() is not none { return none }
  Score { fledged: @latest_report().fledged(), grams: @grams() }
}

// All that was delivered on the days that are over.
pub fn Season.grams(self) -> Int { @reports.sum(report => report.grams()) }

// The grams that were eaten on the feeding days that are over.
pub data Meals { chicks: Int, parents: Int }

pub fn Season.meals(self) -> Meals {
  // They're all that was delivered on those days.
  claim result.chicks + result.parents
    == @reports.filter(report => report.day > 1).sum(report => weight_delivered(report.entries()))

  var meals = Meals { chicks: 0, parents: 0 }
  for report in @reports {
    if not report.is_feeding() { continue }
    meals.chicks += report.brood.chicks_ate()
    meals.parents += report.brood.parents_ate
  }

  meals
}
