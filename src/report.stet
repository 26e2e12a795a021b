// What's known about each unit.
import unicode
import ./tally { Tally }

// How a unit's latest replay ended.
pub type Status = complete | stopped(Text)

pub data Entry { status: Status, tally: Tally }
pub data Report { units: Map<Text, Entry> }

// A table for people, with the most aged unit first.
pub fn Report.summary(self) -> Text {
  var rows: List<List<Text>> = [
    ["unit", "status", "resume at", "aging (h)", "hottest interval", "load", "top oil", "hot spot"],
  ]

  for unit in @units.entry_list()
      .sorted_by(unit => (-unit.value.tally.aging_hours.units, unit.key[..])) {
    rows.push(summary_row(unit.key, unit.value))
  }

  unicode.format_table(rows, [:left, :left, :right, :right, :left, :right, :right, :right])
}

fn summary_row(name: Str, entry: Entry) -> List<Text> {
  status = match entry.status {
    :complete => "complete"
    :stopped(_) => "stopped"
  }

  hours = F64(entry.tally.aging_hours.units) / 1e9
  var row: List<Text> = [name, status, "{entry.tally.resume_at}", hours.to_fixed(3)]
  if entry.tally.hottest is some(peak) {
    row += [
      "{peak.time}",
      "{peak.load}",
      peak.temperatures.top_oil.to_fixed(1),
      peak.temperatures.hot_spot.to_fixed(1),
    ]
  }

  row
}
