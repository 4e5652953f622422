// The table of the fish that were caught, on one day or in a whole season.
import fields
import extra/data_table
import ../rules/report { Report }
import ../rules/species { kilograms }

pub data Row { id: Text, day: Text, shift: Text, fish: Text, fate: Text }
pub Row is fields.Fields

fn rows_of(reports: [Report]) -> List<Row> {
  // Each record has one row, with its fate, in the order of the season.
  claim result.map(row => row.fate) == fates_in(reports)

  var rows = List<Row>()
  for report in reports { rows.append(rows_for(report)) }

  rows
}

spec fn fates_in(reports: [Report]) -> [Str] {
  reports.flat_map(report => report.entries().map(entry => entry.fate.name))
}

fn rows_for(report: Report) -> List<Row> {
  claim result.map(row => row.fate) == report.entries().map(entry => entry.fate.name)

  report.lines.map(line => Row {
    id: "{report.day}-{line.hour.name}-{line.entry.fish.id}",
    day: "{report.day}",
    shift: "{line.hour.flier()}, {line.hour.name}",
    fish: "{kilograms(line.entry.fish.grams)} {line.entry.fish.species.name}",
    fate: line.entry.fate.name,
  })
}

pub view Catches(reports: List<Report>, shows_day: Bool = false) {
  live columns = [
    data_table.column("day", "Day", sortable: false, hidden: not shows_day),
    data_table.column("fish", "Fish", sortable: false),
    data_table.column("shift", "Caught by", sortable: false),
    data_table.column("fate", "Fate", sortable: false),
  ]
  live catches = data_table.table(rows_of(reports), row => row.id, @columns, is_paged: false)

  <data_table.Table
    table={@catches}
    label="Catches"
    empty="No fish were caught."
    cards={false}
    style.max-height="none"
  />
}
