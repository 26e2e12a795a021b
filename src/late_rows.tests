import ./stream

type Flaw =
  | no_flaw
  | blank_load
  | unreadable_time
  | open_quote
  | stray_quote
  | stray_comma
  | not_utf8
  | lost_cell

// A row whose note comes first or last. Another column has a time that isn't the row's own.
fn flawed_row(start: Moment, flaw: Flaw, is_note_first: Bool) -> List<u8> {
  written_time = if flaw is :unreadable_time { "noon" } else { "\"{start}\"" }
  load = match flaw {
    :blank_load => ","
    :lost_cell => ""
    else => ",1"
  }

  values = "{written_time}{load},30,{Moment.epoch() + 30m}"
  note: List<u8> = match flaw {
    :open_quote => concat(["\""])
    :stray_quote => concat(["6\" valve"])
    :stray_comma => concat(["a, b"])
    :not_utf8 => [0xe9]
    else => concat(["\"a, b\""])
  }

  if is_note_first { concat([note, ",{values}\n"]) } else { concat(["{values},", note, "\n"]) }
}

// In steps of 5 minutes, so that some times are between intervals.
type Tick = Int where -3 <= it <= 45
type FewSkipped = Int where 0 <= it <= 2
type Skips = List<FewSkipped> where it.size <= 5
type LateRows = List<(Tick, Flaw)> where it.size <= 4

test "whatever rows come later, a gap is filled exactly when none has a time in it" (
  skips: Skips,
  late_rows: LateRows,
  is_note_first: Bool,
  is_cut_short: Bool,
) {
  var rows: List<(Int, Flaw)> = [(0, :no_flaw), (15, :no_flaw)]
  for skipped in skips {
    rows.push((rows[rows.size - 1].0 + 15 * (skipped + 1), :no_flaw))
  }

  for (tick, flaw) in late_rows { rows.push((5 * tick, flaw)) }

  columns = "time,load,ambient,sent"
  var contents = concat([if is_note_first { "note,{columns}\n" } else { "{columns},note\n" }])
  for (minutes, flaw) in rows {
    contents.extend(flawed_row(Moment.epoch() + 1m * minutes, flaw, is_note_first))
  }

  if is_cut_short { _ = contents.pop() }
  found = stream.parse(contents, 15m, 2)

  // No reading is made up for a time that the file has a row for.
  for reading in found.readings.filter(reading => reading.is_filled) {
    expect not rows.any(
      ((minutes, flaw)) => flaw is not :unreadable_time
        and Moment.epoch() + 1m * minutes == reading.time
    )
  }

  // The stream stops at the first flawed row, bad step or gap that a later row has a time in. At
  // such a gap, the message names the first of those rows.
  var good = 1, late_line: Int? = none
  while good < rows.size {
    (from, to) = (rows[good - 1].0, rows[good].0)
    if rows[good].1 is not :no_flaw or is_cut_short and good == rows.size - 1 { break }
    if to - from is not 15 | 30 | 45 { break }
    if to - from > 15
        and rows[good + 1..].find_where(
          ((minutes, flaw)) => flaw is not :unreadable_time and from < minutes <= to
        ) is some(offset) {
      late_line = good + 3 + offset
      break
    }

    good += 1
  }

  expect found.readings.size == rows[good - 1].0 / 15 + 1
  expect found.bad_line?.line == if good < rows.size { good + 2 } else { none }
  if late_line is some(line) {
    expect found.bad_line is some(bad_line) and bad_line.problem.contains("line {line} ")
  }
}
