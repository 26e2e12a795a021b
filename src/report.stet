// What's known about each unit.
import crc
import json { Json }
import unicode
import ./degrees
import ./tally { Tally }

// How a unit's latest replay ended. It stays :unfinished if the run was killed.
pub type Status = unfinished | complete | stopped(Text)

// What a total was worked out with, besides the readings. A unit's range isn't part of it, so that
// a stream can be resumed once a range that was too narrow has been widened.
pub data Basis { constants_checksum: u32, interval_seconds: F64 }

// `basis` is none until the unit has been found in the constants file.
pub data Entry { status: Status, basis: Basis?, tally: Tally }

pub Entry is Json

pub data Report { units: Map<Text, Entry> }

// The report has none of these units, and is the earlier one for every other.
pub spec fn Report.is_without(self, unit_names: [Text], earlier: Report) -> Bool {
  every name: Text {
    if unit_names.has(name) {
      not @units.has(name)
    } else {
      identical(@units.get(name), earlier.units.get(name))
    }
  }
}

// Nothing else could show that a digit of a total has changed. It's a case and not an optional, so
// that a report which has lost its checksum isn't taken for an older one.
type Checksum = crc32c(u32) | predates_checksums

// What report.json holds.
data SavedReport { checksum: Checksum, units: Map<Text, Entry> }

SavedReport is Json {
  is_saved = true
  version = 2

  fn upgrade(take old: ReportV1) -> SavedReport {
    SavedReport { checksum: :predates_checksums, units: old.units }
  }
}

data ReportV1 { units: Map<Text, Entry> }

ReportV1 is Json

pub data Damaged { problem: Text }

// This covers the values, and not the file's spacing. Saved reports depend on it, and so on how an
// Entry is encoded.
fn checksum_of(units: Map<Text, Entry>) -> u32 { crc.crc32c(0, json.encode(units)) }

pub fn Report.encode(self) -> Text {
  claim any json.encode<SavedReport>(saved) returned text {
    identical(saved.units, @units)
      and saved.checksum == :crc32c(checksum_of(@units))
      and result == json.pretty(text) + "\n"
  }

  saved = SavedReport { checksum: :crc32c(checksum_of(@units)), units: @units }
  json.pretty(json.encode(saved)) + "\n"
}

pub fn Report.decode(contents: [u8]) -> Report {
  claim if succeeds {
    any json.decode_saved<SavedReport>(source) returned saved {
      source == contents
        and identical(result.units, saved.units)
        and (saved.checksum is :predates_checksums
          or saved.checksum == :crc32c(checksum_of(result.units)))
    }
  }

  saved = json.decode_saved<SavedReport>(contents) catch e { fail Damaged { problem: "{e}" } }
  if saved.checksum is :crc32c(checksum) and checksum != checksum_of(saved.units) {
    fail Damaged { problem: "it doesn't match its checksum" }
  }

  Report { units: saved.units }
}

// A table for people, with the most aged unit first.
pub fn Report.summary(self) -> Text {
  var rows: List<List<Text>> = [
    ["unit", "status", "resume at", "aging (h)", "hottest interval", "load", "top oil", "hot spot"],
  ]

  for unit in @units.entry_list()
      .sorted_by(unit => (-unit.value.tally.aging_hours.units, unit.key[..])) {
    rows.push(summary_row(unit.key, unit.value))
  }

  unicode.format_table(rows, [:left, :left, :right, :right, :left, :right, :right, :right])
}

fn summary_row(name: Str, entry: Entry) -> List<Text> {
  status = match entry.status {
    :unfinished => "unfinished"
    :complete => "complete"
    :stopped(_) => "stopped"
  }

  hours = F64(entry.tally.aging_hours.units) / 1e9
  var row: List<Text> = [name, status, "{entry.tally.resume_at}", hours.to_fixed(3)]
  if entry.tally.hottest is some(peak) {
    row += [
      "{peak.time}",
      "{peak.load}",
      degrees.text(peak.temperatures.top_oil),
      degrees.text(peak.temperatures.hot_spot),
    ]
  }

  row
}
