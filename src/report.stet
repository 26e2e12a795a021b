// What's known about each unit.
import json { Json }
import unicode
import ./tally { Tally }

// How a unit's latest replay ended. It stays :unfinished if the run was killed.
pub type Status = unfinished | complete | stopped(Text)

// What a total was worked out with, besides the readings. A unit's range isn't part of it, so that
// a stream can be resumed once a range that was too narrow has been widened.
pub data Basis { constants_checksum: u32, interval_seconds: F64 }

// `basis` is none until the unit has been found in the constants file.
pub data Entry { status: Status, basis: Basis?, tally: Tally }

pub data Report { units: Map<Text, Entry> }

pub Report is Json { is_saved = true }

// A table for people, with the most aged unit first.
pub fn Report.summary(self) -> Text {
  var rows: List<List<Text>> = [
    ["unit", "status", "resume at", "aging (h)", "hottest interval", "load", "top oil", "hot spot"],
  ]

  for unit in @units.entry_list()
      .sorted_by(unit => (-unit.value.tally.aging_hours.units, unit.key[..])) {
    rows.push(summary_row(unit.key, unit.value))
  }

  unicode.format_table(rows, [:left, :left, :right, :right, :left, :right, :right, :right])
}

fn summary_row(name: Str, entry: Entry) -> List<Text> {
  status = match entry.status {
    :unfinished => "unfinished"
    :complete => "complete"
    :stopped(_) => "stopped"
  }

  hours = F64(entry.tally.aging_hours.units) / 1e9
  var row: List<Text> = [name, status, "{entry.tally.resume_at}", hours.to_fixed(3)]
  if entry.tally.hottest is some(peak) {
    row += [
      "{peak.time}",
      "{peak.load}",
      peak.temperatures.top_oil.to_fixed(1),
      peak.temperatures.hot_spot.to_fixed(1),
    ]
  }

  row
}
