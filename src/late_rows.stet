// Finds the rows that belong in an earlier gap, and so show that it's a wrong time and not a gap.
import csv
import time
import ./gaps { begins_gap }
import ./stream { Interval, Reading, is_regular }

// A row whose time can be read, though the rest of it may be damaged.
pub data Row { line: Int, time: Moment }

// `row` belongs in the gap whose first reading has the index `gap`.
pub data Clash { gap: Int, row: Row }

// Returns the rows from this line to the file's end. `names` are those in its header.
pub fn read(contents: [u8], names: [Text], first_line: Int) -> List<Row> {
  column = names.find("time") else panic("a stream with a gap has a column of times")
  var rows = List<Row>()
  for index, line in contents.split('\n') {
    if index + 1 < first_line { continue }
    cells = cells_of(line.utf8_lossy())

    // Each cell too many or too few may have moved the time by one place.
    moved = column + cells.size - names.size
    for at, cell in cells {
      if min(column, moved) <= at <= max(column, moved) and time.parse(cell.trim()) is some(start) {
        rows.push(Row { line: index + 1, time: start })
      }
    }
  }

  rows
}

// A line that isn't good CSV is cut at each of its commas.
fn cells_of(line: Str) -> List<Text> {
  csv.rows(line.trim_suffix("\r"), ',').flat_map(row => row) catch _ {
    line.split(',').map(cell => cell.replace("\"", ""))
  }
}

// The time is after the reading before this index, and not after the one at it.
spec fn leads_to(readings: [Reading], at: Int, time: Moment) -> Bool {
  0 < at < readings.size and readings[at - 1].time < time <= readings[at].time
}

// No filled gap has this time in it, or in the row that ends it.
pub spec fn is_clear_of(readings: [Reading], time: Moment) -> Bool {
  every at in 1..readings.size {
    not leads_to(readings, at, time)
      or not readings[at].is_filled and not readings[at - 1].is_filled
  }
}

// A gap begins at this index, and the time is in it, or in the row that ends it.
spec fn is_in_gap(readings: [Reading], gap: Int, time: Moment) -> Bool {
  begins_gap(readings, gap) and any end in gap..readings.size {
    leads_to(readings, end, time) and every at in gap..end { readings[at].is_filled }
  }
}

pub spec fn is_rising(readings: [Reading]) -> Bool {
  every later in 0..readings.size {
    every at in 0..later { readings[at].time < readings[later].time }
  }
}

pub proof fn regular_times_rise(readings: [Reading], interval: Interval) {
  require is_regular(readings, interval)
  claim is_rising(readings)

  if readings.size > 0 { regular_times_rise(readings[..readings.size - 1], interval) }
}

// Returns the first gap that any of the rows belongs in, and the first such row.
pub fn first_clash(readings: [Reading], rows: [Row]) -> Clash? {
  proved require is_rising(readings) and readings.size > 0 and not readings[0].is_filled
  claim if result is some(clash) {
    rows.has(clash.row)
      and is_in_gap(readings, clash.gap, clash.row.time)
      and every row in rows { is_clear_of(readings[..clash.gap], row.time) }
  } else {
    every row in rows { is_clear_of(readings, row.time) }
  }

  var first: Clash? = none
  for row in rows {
    gap = gap_around(readings, row.time) else continue
    if first is not some(earlier) or gap < earlier.gap { first = Clash { gap, row } }
  }

  first
}

fn gap_around(readings: [Reading], time: Moment) -> Int? {
  proved require is_rising(readings) and readings.size > 0 and not readings[0].is_filled
  claim if result is some(gap) {
    is_in_gap(readings, gap, time) and is_clear_of(readings[..gap], time)
  } else {
    is_clear_of(readings, time)
  }

  end = readings.partition_point(reading => reading.time < time)
  if end == 0 or end == readings.size { return none }
  var gap = end
  while readings[gap - 1].is_filled { gap -= 1 }
  if readings[gap].is_filled { gap } else { none }
}
