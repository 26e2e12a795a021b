// Reads a recorded load stream, which is CSV with one reading for each interval.
import csv
import time
import ./gaps { MaxMissing, is_well_filled }
import ./late_rows

pub type Interval = Duration where it > 0s, "has to be longer than 0s"

// `time` is when the interval starts, and `line` is where the file has it. The load and the ambient
// are as they were recorded, so they may be out of range. A filled reading is an estimate for a row
// that's missing, and has the line of the row after its gap.
pub data Reading { line: Int, time: Moment, load: F64, ambient: F64, is_filled: Bool = false }

pub spec fn Reading.is_finite(self) -> Bool { @load.is_finite() and @ambient.is_finite() }

// A line that's damaged, has a time that doesn't fit the interval, or comes after a gap that isn't
// filled.
pub data BadLine { line: Int, problem: Text }

// The readings before the first bad line. Nothing after that line can be replayed, since each
// interval starts from the temperatures of the one before.
pub data Stream { readings: List<Reading>, bad_line: BadLine? }

const columns: List<Text> = ["time", "load", "ambient"]

// No interval is repeated or left out.
pub spec fn is_regular(readings: [Reading], interval: Interval) -> Bool {
  every at in 1..readings.size { readings[at].time - readings[at - 1].time == interval }
}

spec fn recorded(readings: [Reading]) -> [Reading] {
  readings.filter(reading => not reading.is_filled)
}

spec fn are_first_rows(readings: [Reading]) -> Bool {
  readings.size <= read_row.calls.size
    and every at, reading in readings { identical(read_row.calls[at].result, some(reading)) }
}

// How many rows the CSV reader has given.
spec fn rows_given() -> Int {
  csv.LineReader.add_line.calls.count(call => call.result is some(:row))
}

pub fn parse(contents: [u8], interval: Interval, max_missing: MaxMissing = 0) -> Stream {
  claim is_regular(result.readings, interval)
  claim is_well_filled(result.readings, max_missing)

  // Apart from filled ones, the readings are the rows as they were read, in order, and none is
  // skipped in silence.
  claim are_first_rows(recorded(result.readings))
  claim if result.bad_line is none { recorded(result.readings).size == rows_given() }

  // No reading is made up for the time of a row that's past the first bad line.
  claim every reading in result.readings {
    not reading.is_filled
      or result.bad_line is none
      or last late_rows.read(source, _, _) returned later
        and source == contents
        and every row in later { row.time != reading.time }
  }

  var rows = csv.named_line_reader(','), stream = Stream { readings: [], bad_line: none }
  read_rows(contents, edit rows, interval, max_missing, edit stream.readings) catch bad_line {
    stream.bad_line = bad_line
  }

  // Readings that are one interval apart are in order, so a late row's gap can be searched for.
  proof late_rows.regular_times_rise(stream.readings, interval)
  stream.end_at_false_gap(contents, rows.names)
  stream
}

// A gap is really a wrong time if a later row has a time in it. So the stream ends at the first
// such gap, whose estimates are taken back. `names` are those in the header.
fn Stream.end_at_false_gap(edit self, contents: [u8], names: [Text]) {
  proved require late_rows.is_rising(@readings)
  proved require @readings.first() is not some(first) or not first.is_filled

  // Times only rise until the bad line, so no row before it can belong in an earlier gap.
  bad_line = @bad_line else return
  if not @readings.any(reading => reading.is_filled) { return }

  later = late_rows.read(contents, names, bad_line.line)
  clash = late_rows.first_clash(@readings, later) else return
  @bad_line = unfillable_gap(@readings[clash.gap], clash.row)
  @readings.truncate(clash.gap)
}

fn unfillable_gap(first: Reading, late: late_rows.Row) -> BadLine {
  reason = "line {late.line} is for {late.time}"
  problem = "expected the reading for {first.time}, and can't fill the gap, since {reason}"
  BadLine { line: first.line, problem }
}

fn read_rows(
  contents: [u8],
  edit rows: csv.LineReader,
  interval: Interval,
  max_missing: MaxMissing,
  edit readings: List<Reading>,
) {
  proved require readings.is_empty()
  claim is_regular(readings, interval) and is_well_filled(readings, max_missing)
  claim are_first_rows(recorded(readings))
  claim if succeeds { recorded(readings).size == rows_given() }

  whole_lines = contents.count(byte => byte == '\n')
  for index, line in contents.split('\n') {
    invariant are_first_rows(recorded(readings))
    invariant recorded(readings).size == read_row.calls.size
      and recorded(readings).size == rows_given()

    match rows.add_line(line.strip_suffix("\r") else line) {
      // A number that has lost its last digits is still a number, so nothing else would show it.
      :row if index == whole_lines => {
        fail BadLine { line: rows.line, problem: "it has no line break, so it may be cut short" }
      }
      :row => add_reading(edit readings, read_row(rows), interval, max_missing)
      :need_input => {}
      :invalid(reason) => fail bad_csv(rows, reason)
    }

    // A row is one line. CSV would let an open quote take the rows after it into its cell.
    if rows.end() is :invalid(reason) { fail bad_csv(rows, reason) }
  }

  if not columns.all(column => rows.names.has(column)) { fail bad_header() }
}

// A repeated row would count its interval twice, and a gap that isn't filled would leave one out.
fn add_reading(
  edit readings: List<Reading>,
  reading: Reading,
  interval: Interval,
  max_missing: MaxMissing,
) {
  proved require reading.is_finite() and not reading.is_filled
  proved require readings.last() is not some(latest) or latest.is_finite() and not latest.is_filled
  claim if is_regular(old readings, interval) { is_regular(readings, interval) }
  claim if is_well_filled(old readings, max_missing) { is_well_filled(readings, max_missing) }

  // A row is taken if it's the next interval's, or ends a short gap that isn't the stream's start.
  spec allowed = if (old readings).size >= 2 { max_missing } else { 0 }
  claim succeeds
    == ((old readings).last() is not some(previous) or any steps in 1..=allowed + 1 {
      (reading.time - previous.time).micros() == steps * interval.micros()
    })

  claim if succeeds {
    identical(readings.last(), some(reading))
      and identical(recorded(readings), recorded(old readings) + [reading])
  } else {
    identical(readings, old readings)
  }

  previous = readings.last() else return readings.push(reading)
  gap = reading.time - previous.time
  if gap == interval { return readings.push(reading) }

  // At the second reading, the interval is likelier to be wrong than the stream.
  if readings.size == 1 {
    problem = "this reading is {gap} after the first, but --interval is {interval}"
    fail BadLine { line: reading.line, problem }
  }

  if gaps.missing_between(previous, reading, interval) is some(missing) and missing <= max_missing {
    readings.append(gaps.fill(previous, reading, interval, missing))
    return readings.push(reading)
  }

  problem = "expected the reading for {previous.time + interval}, {interval} after the one before"
  fail BadLine { line: reading.line, problem }
}

fn bad_csv(rows: csv.LineReader, reason: csv.ErrorKind) -> BadLine {
  BadLine { line: rows.line, problem: "{reason.message()}" }
}

fn bad_header() -> BadLine {
  BadLine { line: 1, problem: "expected a header with the columns time, load and ambient" }
}

fn cell(rows: csv.LineReader, column: Str) -> Str {
  (rows.get(column) else fail bad_header()).trim()
}

fn read_row(rows: csv.LineReader) -> Reading {
  claim if succeeds { result.is_finite() and not result.is_filled }

  // The load and the ambient are the numbers in their cells, and are never clamped.
  claim if succeeds {
    result.line == rows.line
      and rows.get("load") is some(text)
      and identical(text.trim().to_float(), some(result.load))
  }

  claim if succeeds {
    rows.get("ambient") is some(text) and identical(text.trim().to_float(), some(result.ambient))
  }

  line = rows.line
  start = time.parse(cell(rows, "time"))
    else fail BadLine { line, problem: "the time isn't written like 2026-07-14T15:00:00Z" }

  load = finite_number(cell(rows, "load"))
    else fail BadLine { line, problem: "the load isn't a number" }
  ambient = finite_number(cell(rows, "ambient"))
    else fail BadLine { line, problem: "the ambient isn't a number" }
  Reading { line, time: start, load, ambient }
}

pub fn finite_number(text: Str) -> F64? {
  number = try text.to_float()
  if number.is_finite() { number } else { none }
}
