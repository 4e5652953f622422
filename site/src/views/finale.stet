// The end of the day, with the record of every fish that was caught.
import browser
import fields
import extra/data_table
import widgets/dialog
import ../draw/family
import ../draw/pen { Pen, size_of }
import ../game
import ../rules/day { Day }
import ../rules/ledger { Entry }
import ../rules/nest { Young }
import ../rules/shift { Shift }
import ../rules/species { kilograms }
import ../saved

pub data Row { id: Text, shift: Text, fish: Text, fate: Text }
pub Row is fields.Fields

fn rows_of(today: Day) -> List<Row> {
  // Each record has one row, with its fate, in the order of the day.
  claim result.map(row => row.fate) == today.entries().map(entry => entry.fate.name)

  var rows = List<Row>()
  for done, shift in today.earlier {
    invariant rows.map(row => row.fate)
      == entries_of(today.earlier[..done]).map(entry => entry.fate.name)

    rows.append(rows_for(shift))
  }

  rows + rows_for(today.shift)
}

spec fn entries_of(shifts: [Shift]) -> [Entry] {
  shifts.flat_map(shift => shift.lake.ledger.entries)
}

fn rows_for(shift: Shift) -> List<Row> {
  claim result.map(row => row.fate) == shift.lake.ledger.entries.map(entry => entry.fate.name)

  shift.lake.ledger.entries.map(entry => Row {
    id: "{shift.hour.name}-{entry.fish.id}",
    shift: "{shift.hour.flier()}, {shift.hour.name}",
    fish: "{kilograms(entry.fish.grams)} {entry.fish.species.name}",
    fate: entry.fate.name,
  })
}

table hatching(eggs: Young) -> Str {
  0 => "No egg will hatch"
  1 => "One egg hatches"
  2 => "Two eggs hatch"
  3 => "All three eggs hatch"
}

table praise(grams: Int) -> Str {
  0           => "Nobody ate today. Aim well below the fish that you see."
  1..=3499    => "A lean day. Trout lie deeper than perch, and weigh twice as much."
  3500..=7999 => "A good day's fishing. The pike lie farther out, and deepest of all."
  else        => "A feast. The water can't fool you any more."
}

fn paint(canvas: HTMLCanvasElement, chicks: Young) {
  loop {
    now = await Window.next_frame()
    pen = Pen.on(canvas, family.portrait_camera(size_of(canvas))) else return
    family.draw(pen, chicks, now / 1000.0)
  }
}

pub view Finale(today: Day) {
  live chicks = today.shift.nest.young

  <dialog.AlertDialog
    class="report finale"
    aria-label="The day's catch"
    on.close={game.show_title()}
  >
    <canvas
      class="portrait"
      role="img"
      aria-label="The nest, with {@chicks.with_noun("chick", "chicks")}"
      on.mount={await paint(element, @chicks)}
    ></canvas>
    <hgroup>
      <h2 tabindex="-1" autofocus>{hatching(@chicks)}</h2>
      <p>{praise(today.grams())}</p>
    </hgroup>
    <Catches today={today}/>
    <footer>
      <dl class="tally">
        <div><dt>"Delivered"</dt><dd>{kilograms(today.grams())}</dd></div>
        <div><dt>"Dives"</dt><dd>"{today.shifts().sum(shift => shift.dives.size)}"</dd></div>
        <div><dt>"Your best day"</dt><dd>{kilograms(saved.best_grams)}</dd></div>
      </dl>
      <button class="primary" on.click={game.start_day()}>"Fish another day"</button>
    </footer>
  </dialog.AlertDialog>
}

view Catches(today: Day) {
  live columns = [
    data_table.column("fish", "Fish", sortable: false),
    data_table.column("shift", "Caught by", sortable: false),
    data_table.column("fate", "Fate", sortable: false),
  ]
  live catches = data_table.table(rows_of(today), row => row.id, @columns, is_paged: false)

  <data_table.Table
    table={@catches}
    label="Catches"
    empty="No fish were caught."
    cards={false}
    style.max-height="18rem"
  />
}
