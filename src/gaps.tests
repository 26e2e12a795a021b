import csv
import server/scenarios { CommandResult, read_file, write_file }
import ./stream
import ./testing/commands { check_runs_at_once, row, saved_report, saved_units, thermal, with_tool }
import ./testing/streams { stream_text, test_time, timed_text }

fn parsed(minutes: [Int], max_missing: MaxMissing) -> stream.Stream {
  stream.parse(timed_text(minutes.map(minute => (minute, 1.0, 30.0))), 15m, max_missing)
}

test "a gap is filled evenly, with the line of the row after it" {
  text = timed_text([(0, 1.25, 31.0), (15, 1.0, 30.0), (75, 0.5, 36.0)])
  readings = stream.parse(text, 15m, each(3, 100)).readings
  expect readings.map(reading => reading.load) == [1.25, 1.0, 0.875, 0.75, 0.625, 0.5]
  expect readings.map(reading => reading.ambient) == [31.0, 30.0, 31.5, 33.0, 34.5, 36.0]
  expect readings.map(reading => reading.line) == [2, 3, 4, 4, 4, 4]
  expect readings.map(reading => reading.is_filled) == [false, false, true, true, true, false]
}

test "a gap at the limit is filled, and one that's longer isn't filled at all" {
  limit = each(0, 1, 2, 100)
  expect parsed([0, 15, 15 * (limit + 2)], limit).readings.size == limit + 3
  longer = [0, 15, 15 * (limit + 3)]
  expect parsed(longer, limit) == parsed(longer, 0) and parsed(longer, limit).readings.size == 2
}

test "a gap after the first reading, or a time that makes no gap, is as it is without filling" {
  minutes: List<Int> = each([0, 30, 45], [0, 15, 15], [0, 15, -15], [0, 15, 20], [0, 15, 50])
  expect parsed(minutes, 100) == parsed(minutes, 0) and parsed(minutes, 100).damage is not none
}

test "nothing is filled toward a row that's damaged or cut short" {
  text =
    timed_text([(0, 1.0, 30.0), (15, 1.0, 30.0)]) + "2026-07-14T00:45:00Z," + each(",30\n", "1,3")
  expect stream.parse(text, 15m, 100) == stream.parse(text, 15m, 0)
}

test "a filled value is never beyond its ends" (from: F64, to: F64, missing: MaxMissing) {
  if not from.is_finite() or not to.is_finite() { return }
  text = timed_text([(0, 1.0, 1.0), (15, from, to), (15 * (missing + 2), to, from)])
  for reading in stream.parse(text, 15m, missing).readings[1..] {
    expect min(from, to) <= reading.load <= max(from, to)
    expect min(from, to) <= reading.ambient <= max(from, to)
  }
}

test "equal ends fill with just their value, and huge ones don't overflow" {
  level = each(0.1, 1.1, -60.0, 5e-324, F64.max_value())
  step = each(1..101)
  expect along(level, level, step, 101) == level
  expect along(-F64.max_value(), level, step, 101) <= level
}

type Skipped = Int where 0 <= it <= 5

test "whichever rows are dropped, those that are left are kept, and the rest are on the line" (
  rows: List<(Skipped, u8, i8)>,
  max_missing: Skipped,
) {
  var written = List<(Int, F64, F64)>(), minutes = 0
  for (skipped, percent, degrees) in rows {
    minutes += 15 * (skipped + 1)
    written.push((minutes, F64(percent) / 100.0, F64(degrees) / 3.0))
  }

  is_too_long =
    List.filled_by(rows.size, at => at > 0 and rows[at].0 > if at == 1 { 0 } else { max_missing })
  good = is_too_long.find(true) else rows.size
  found = stream.parse(timed_text(written), 15m, max_missing)
  expect found.damage?.line == if good < rows.size { good + 2 } else { none }

  start = test_time("2026-07-14T00:00:00Z")
  var next = 0
  for at, (minute, load, ambient) in written[..good] {
    steps = if at == 0 { 1 } else { rows[at].0 + 1 }
    for step in 1..steps {
      (filled, earlier) = (found.readings[next], written[at - 1])
      share = F64(step) / F64(steps)
      expect filled.is_filled and filled.time == start + 1m * (earlier.0 + 15 * step)
      expect (filled.load - (earlier.1 * (1.0 - share) + load * share)).abs() < 1e-13
      expect (filled.ambient - (earlier.2 * (1.0 - share) + ambient * share)).abs() < 1e-13
      next += 1
    }

    expect found.readings[next]
      == Reading { line: at + 2, time: start + 1m * minute, load, ambient }
    next += 1
  }

  expect next == found.readings.size
}

type Flaw =
  | no_flaw
  | blank_load
  | unreadable_time
  | open_quote
  | stray_quote
  | stray_comma
  | not_utf8
  | lost_cell

// A row whose note comes first or last. Another column has a time that isn't the row's own.
fn flawed_row(start: Moment, flaw: Flaw, is_note_first: Bool) -> List<u8> {
  written_time = if flaw is :unreadable_time { "noon" } else { "\"{start}\"" }
  load = match flaw {
    :blank_load => ","
    :lost_cell => ""
    else => ",1"
  }

  values = "{written_time}{load},30,{Moment.epoch() + 30m}"
  note: List<u8> = match flaw {
    :open_quote => concat(["\""])
    :stray_quote => concat(["6\" valve"])
    :stray_comma => concat(["a, b"])
    :not_utf8 => [0xe9]
    else => concat(["\"a, b\""])
  }

  if is_note_first { concat([note, ",{values}\n"]) } else { concat(["{values},", note, "\n"]) }
}

// In steps of 5 minutes, so that some times are between intervals.
type Tick = Int where -3 <= it <= 45
type FewSkipped = Int where 0 <= it <= 2
type Skips = List<FewSkipped> where it.size <= 5
type LateRows = List<(Tick, Flaw)> where it.size <= 4

test "whatever rows come later, a gap is filled exactly when none has a time in it" (
  skips: Skips,
  late_rows: LateRows,
  is_note_first: Bool,
  is_cut_short: Bool,
) {
  var rows: List<(Int, Flaw)> = [(0, :no_flaw), (15, :no_flaw)]
  for skipped in skips {
    rows.push((rows[rows.size - 1].0 + 15 * (skipped + 1), :no_flaw))
  }

  for (tick, flaw) in late_rows { rows.push((5 * tick, flaw)) }

  columns = "time,load,ambient,sent"
  var contents = concat([if is_note_first { "note,{columns}\n" } else { "{columns},note\n" }])
  for (minutes, flaw) in rows {
    contents.extend(flawed_row(Moment.epoch() + 1m * minutes, flaw, is_note_first))
  }

  if is_cut_short { _ = contents.pop() }
  found = stream.parse(contents, 15m, 2)

  // No reading is made up for a time that the file has a row for.
  for reading in found.readings.filter(reading => reading.is_filled) {
    expect not rows.any(
      ((minutes, flaw)) => flaw is not :unreadable_time
        and Moment.epoch() + 1m * minutes == reading.time
    )
  }

  // The stream goes as far as the ticket's rule lets it, and names the first row that's in the way.
  var good = 1, late_line: Int? = none
  while good < rows.size {
    (from, to) = (rows[good - 1].0, rows[good].0)
    if rows[good].1 is not :no_flaw or is_cut_short and good == rows.size - 1 { break }
    if to - from is not 15 | 30 | 45 { break }
    if to - from > 15
        and rows[good + 1..].find_where(
          ((minutes, flaw)) => flaw is not :unreadable_time and from < minutes <= to
        ) is some(offset) {
      late_line = good + 3 + offset
      break
    }

    good += 1
  }

  expect found.readings.size == rows[good - 1].0 / 15 + 1
  expect found.damage?.line == if good < rows.size { good + 2 } else { none }
  if late_line is some(line) {
    expect found.damage is some(damage) and damage.problem.contains("line {line} ")
  }
}

// The rest of this file runs the real main on a simulated machine, as main.tests does.

test "a run fills each short gap and says so, and so does one that resumes its total"
    with scenarios {
  stderr = """
    thermal: A.csv: line 4, interval 3: filled 1 missing reading before this line
    thermal: A.csv: line 5, interval 5: filled 1 missing reading before this line

    """
  with_tool(() => {
    write_file("A.csv", timed_text([
      (0, 1.0, 30.0),
      (15, 1.0, 30.0),
      (45, 1.5, 35.0),
      (75, 1.25, 34.0),
      (90, 0.75, 33.0),
    ]))
    expect thermal("--fill-gaps 1 A.csv") == CommandResult {
      stdout: """
        unit  status    resume at  aging (h)  hottest interval          load  top oil  hot spot
        A     complete          8      9.399  2026-07-14T00:45:00.000Z   1.5     90.3     137.5

        """,
      stderr,
    }

    expect thermal("--fill-gaps 100 --show intervals A.csv") == CommandResult {
      stdout: """
        unit,interval,time,load,ambient,top_oil,hot_spot,aging_hours
        A,1,2026-07-14T00:00:00+00:00,1,30,85.0,110.0,0.250000000
        A,2,2026-07-14T00:15:00+00:00,1,30,85.0,110.0,0.250000000
        A,3,2026-07-14T00:30:00+00:00,1.25,32.5,86.8,121.9,0.817544899
        A,4,2026-07-14T00:45:00+00:00,1.5,35,90.3,137.5,3.459771805
        A,5,2026-07-14T01:00:00+00:00,1.375,34.5,92.7,134.6,2.653472589
        A,6,2026-07-14T01:15:00+00:00,1.25,34,94.0,130.0,1.743859715
        A,7,2026-07-14T01:30:00+00:00,0.75,33,92.2,109.0,0.224486042

        """,
      stderr,
    }
  })
}

test "a unit that stopped at a gap goes on once --fill-gaps is large enough" with scenarios {
  with_tool(() => {
    write_file("A.csv", timed_text([
      (0, 1.25, 31.0),
      (15, 1.0, 30.0),
      (75, 0.5, 36.0),
      (90, 0.5, 36.0),
    ]))
    expect thermal("{each("", "--fill-gaps 0", "--fill-gaps 2")} A.csv") == CommandResult {
      exit_code: 1,
      stdout: """
        unit  status   resume at  aging (h)  hottest interval          load  top oil  hot spot
        A     stopped          3      6.415  2026-07-14T00:00:00.000Z  1.25    105.5     141.2

        """,
      stderr: "thermal: A.csv: line 4, interval 3: expected the reading for 2026-07-14T00:30:00.000Z, 900s after the one before\n",
    }

    expect thermal("--fill-gaps 3 --show intervals A.csv") == CommandResult {
      stdout: """
        unit,interval,time,load,ambient,top_oil,hot_spot,aging_hours
        A,1,2026-07-14T00:00:00+00:00,1.25,31,105.5,141.2,4.769814744
        A,2,2026-07-14T00:15:00+00:00,1,30,103.8,129.4,1.644816802
        A,3,2026-07-14T00:30:00+00:00,0.875,31.5,101.7,122.2,0.837843473
        A,4,2026-07-14T00:45:00+00:00,0.75,33,99.3,115.3,0.428617809
        A,5,2026-07-14T01:00:00+00:00,0.625,34.5,96.7,108.7,0.218299073
        A,6,2026-07-14T01:15:00+00:00,0.5,36,93.9,102.3,0.112166682
        A,7,2026-07-14T01:30:00+00:00,0.5,36,91.3,99.6,0.083506014

        """,
      stderr: "thermal: A.csv: line 4, interval 3: filled 3 missing readings before this line\n",
    }
  })
}

test "other faults still stop their streams, at the file's own lines" with scenarios {
  with_tool(() => {
    write_file("A.csv", timed_text([
      (0, 1.0, 30.0),
      (15, 1.25, 32.0),
      (75, 0.75, 28.0),
      (110, 1.0, 30.0),
    ]))
    write_file("B.csv", timed_text([0, 15, 15, 30].map(minute => (minute, 1.0, 30.0))))
    write_file("C.csv", timed_text([0, 60, 120].map(minute => (minute, 1.0, 30.0))))
    write_file("D.csv", stream_text([0.5, 0.75, 7.0, 1.0]).replace(",7,", ",,"))
    expect thermal("--fill-gaps 4 A.csv B.csv C.csv D.csv") == CommandResult {
      exit_code: 1,
      stdout: """
        unit  status   resume at  aging (h)  hottest interval          load  top oil  hot spot
        A     stopped          7      2.207  2026-07-14T00:15:00.000Z  1.25     86.7     121.9
        B     stopped          3      0.500  2026-07-14T00:00:00.000Z     1     85.0     110.0
        D     stopped          3      0.005  2026-07-14T00:15:00.000Z  0.75     56.7      72.1
        C     stopped          1      0.000

        """,
      stderr: """
        thermal: A.csv: line 4, interval 3: filled 3 missing readings before this line
        thermal: A.csv: line 5, interval 7: expected the reading for 2026-07-14T01:30:00.000Z, 900s after the one before
        thermal: B.csv: line 4, interval 3: expected the reading for 2026-07-14T00:30:00.000Z, 900s after the one before
        thermal: C.csv: line 3, interval 2: this reading is 3600s after the first, but --interval is 900s
        thermal: D.csv: line 4, interval 3: the load isn't a number

        """,
    }
  })
}

test "filled intervals are in their days, and a run that leaves their unit alone says nothing of them"
    with scenarios {
  with_tool(() => {
    hourly = [
      (21, -1.0, 30.0),
      (22, -1.5, 36.0),
      (26, -1.25, 32.0),
      (27, -0.25, 24.0),
      (29, 0.25, 22.0),
    ]
    write_file(
      "R.csv",
      timed_text(hourly.map(((hour, load, ambient)) => (hour * 60, load, ambient))),
    )
    expect thermal("--interval 1h --fill-gaps 3 --show days R.csv") == CommandResult {
      stdout: """
        unit,day,hours,hours_over,aging_hours,life_percent,max_top_oil,max_hot_spot
        R,2026-07-14,3.000,2.000,74.641618091,0.041468,106.3,150.9
        R,2026-07-15,6.000,3.000,111.929812445,0.062183,110.7,151.5

        """,
      stderr: """
        thermal: R.csv: line 4, interval 3: filled 3 missing readings before this line
        thermal: R.csv: line 6, interval 8: filled 1 missing reading before this line

        """,
    }

    write_file("A.csv", timed_text([0, 60, 180].map(minute => (minute, 1.0, 30.0))))
    expect thermal("--interval 1h A.csv") == CommandResult {
      exit_code: 1,
      stdout: """
        unit  status    resume at  aging (h)  hottest interval            load  top oil  hot spot
        R     complete         10    186.571  2026-07-15T00:00:00.000Z  -1.375    109.9     151.5
        A     stopped           3      2.000  2026-07-14T00:00:00.000Z       1     85.0     110.0

        """,
      stderr: "thermal: A.csv: line 4, interval 3: expected the reading for 2026-07-14T02:00:00.000Z, 3600s after the one before\n",
    }
  })
}

test "a bad --fill-gaps ends the run with 2, before anything is forgotten or counted"
    with scenarios {
  value = each("101", "-1", "1.5", "1e1", "two", "99999999999999999999")
  with_tool(() => {
    _ = thermal("T1.csv")
    earlier = saved_report()
    result = thermal("--fill-gaps {value} --forget T1 {each("", "wave/T2.csv")}")
    expect result.exit_code == 2 and result.stdout == "" and result.stderr.contains("--fill-gaps")
    expect saved_report() == earlier
  })
}

test "a gap that's partly in the total has its line, and a later one doesn't" with scenarios {
  with_tool(() => {
    write_file("HUGE.csv", timed_text([
      (0, 1.0, 30.0),
      (15, 1.0, 30.0),
      (165, 21.0, 30.0),
      (195, 1.0, 30.0),
    ]))
    for _ in 0..2 {
      expect thermal("--fill-gaps 9 HUGE.csv").stderr.lines() == [
        "thermal: HUGE.csv: line 4, interval 3: filled 9 missing readings before this line",
        "thermal: HUGE.csv: line 4, interval 5: the aging is too large to count",
      ]
    }
  })
}

test "a total with a filled gap is only resumed with the same readings there" with scenarios {
  gapped = timed_text([(0, 1.0, 30.0), (15, 1.0, 30.0), (45, 1.0, 30.0)])
  (option, text, obstacle) = each(
    (
      "",
      gapped,
      "line 4, interval 3: expected the reading for 2026-07-14T00:30:00.000Z, 900s after the one before",
    ),
    (
      "--fill-gaps 1",
      stream_text([1.0, 1.0, 1.1, 1.0]),
      "the report's total is from other readings",
    ),
  )
  with_tool(() => {
    write_file("T1.csv", gapped)
    first = thermal("--fill-gaps 1 T1.csv")
    write_file("T1.csv", text)
    result = thermal("{option} T1.csv")
    expect result.exit_code == 1 and result.stderr == "thermal: T1.csv: can't resume: {obstacle}\n"
    expect row(result, "T1") == "stopped 5 1.000"

    write_file("T1.csv", gapped)
    expect thermal("--fill-gaps 1 T1.csv") == first
    write_file("T1.csv", stream_text([1.0, 1.0, 1.0, 1.0]))
    expect thermal("T1.csv") == CommandResult { stdout: first.stdout }
  })
}

test "no part of a gap is counted until the row after it is in range" with scenarios {
  (load, ambient, rejection) = each(
    (2.1, 30.0, "the load is outside the unit's range (2.1 isn't in 0 to 2)"),
    (9.6, 30.0, "the load is outside the unit's range (9.6 isn't in 0 to 2)"),
    (1.0, -999.0, "the ambient is outside the allowed range (-999 isn't in -60 to 60)"),
  )
  with_tool(() => {
    write_file("T1.csv", timed_text([(0, 1.0, 30.0), (15, 1.0, 30.0), (330, load, ambient)]))
    result = thermal("--fill-gaps 20 --save-every {each(1, 100)} T1.csv")
    expect result.exit_code == 1 and row(result, "T1") == "stopped 3 0.500"
    expect result.stderr.lines() == [
      "thermal: T1.csv: line 4, interval 3: the gap before this line ends in a reading that's out of range",
      "thermal: T1.csv: line 4, interval 23: {rejection}",
    ]

    write_file("T1.csv", timed_text([(0, 1.0, 30.0), (15, 1.0, 30.0), (330, 1.0, 30.0)]))
    mended = thermal("--fill-gaps 20 T1.csv")
    expect mended.exit_code == 0 and row(mended, "T1") == "complete 24 5.750"
  })
}

test "past a rejected row, recorded values are listed across gaps, and filled ones aren't"
    with scenarios {
  with_tool(() => {
    write_file("T1.csv", timed_text([
      (0, 1.0, 30.0),
      (15, 9.6, 30.0),
      (60, 1.0, 30.0),
      (105, 1.0, 999.0),
    ]))
    expect thermal("--fill-gaps 2 T1.csv").stderr.lines() == [
      "thermal: T1.csv: line 3, interval 2: the load is outside the unit's range (9.6 isn't in 0 to 2)",
      "thermal: T1.csv: line 5, interval 8: the ambient is outside the allowed range (999 isn't in -60 to 60)",
    ]
  })
}

test "a range may not be narrowed past the end of a gap that was counted" with scenarios {
  with_tool(() => {
    write_file("T2.csv", timed_text([(0, 1.0, 30.0), (15, 1.0, 30.0), (75, 1.9, 30.0)]))
    _ = thermal("--fill-gaps 3 T2.csv", constants: "refitted")
    earlier = saved_units()["T2"].tally
    expect thermal("--fill-gaps 3 T2.csv").stderr.lines() == [
      "thermal: T2.csv: can't resume: line 4, interval 3: the gap before this line ends in a reading that's out of range",
      "thermal: T2.csv: line 4, interval 6: the load is outside the unit's range (1.9 isn't in 0.1 to 1.5)",
    ]
    expect saved_units()["T2"].tally == earlier and earlier.resume_at == 7
  })
}

// Writes a unit's stream at an ambient of 30. Each row has its minutes after midnight, and its
// load.
fn write_loads(unit: Str, rows: [(Int, F64)]) {
  write_file("{unit}.csv", timed_text(rows.map(((minutes, load)) => (minutes, load, 30.0))))
}

test "a gap isn't filled if a later row has a time in it, and the mended stream goes on"
    with scenarios {
  arguments = "--fill-gaps 100 A.csv B.csv C.csv D.csv E.csv"
  with_tool(() => {
    write_loads("A", [(0, 1.0), (15, 1.0), (1440 + 30, 1.4), (45, 1.0)])
    write_loads("B", [(0, 1.0), (15, 1.25), (45, 1.0), (30, 1.4), (60, 1.0)])
    write_loads("C", [(0, 0.75), (15, 0.75), (45, 1.25), (75, 1.5), (75, 1.0)])
    write_loads("D", [(0, 0.5), (15, 1.0), (45, 1.5), (60 - 1440, 1.25), (75, 1.0)])
    with_blank = [
      (0, 0.75, 30.0),
      (15, 1.0, 30.0),
      (45, 1.0, 30.0),
      (60, 7.0, 30.0),
      (30, 1.25, 30.0),
    ]
    write_file("E.csv", timed_text(with_blank).replace(",7,", ",,"))
    expect thermal(arguments) == CommandResult {
      exit_code: 1,
      stdout: """
        unit  status   resume at  aging (h)  hottest interval          load  top oil  hot spot
        B     stopped          3      1.052  2026-07-14T00:15:00.000Z  1.25     86.6     121.7
        A     stopped          3      0.500  2026-07-14T00:00:00.000Z     1     85.0     110.0
        D     stopped          5      0.455  2026-07-14T00:45:00.000Z   1.5     66.9     114.1
        C     stopped          5      0.278  2026-07-14T00:45:00.000Z  1.25     72.7     107.8
        E     stopped          3      0.063  2026-07-14T00:15:00.000Z     1     69.9      94.4

        """,
      stderr: """
        thermal: A.csv: line 4, interval 3: expected the reading for 2026-07-14T00:30:00.000Z, and can't fill the gap, since line 5 is for 2026-07-14T00:45:00.000Z
        thermal: B.csv: line 4, interval 3: expected the reading for 2026-07-14T00:30:00.000Z, and can't fill the gap, since line 5 is for 2026-07-14T00:30:00.000Z
        thermal: C.csv: line 4, interval 3: filled 1 missing reading before this line
        thermal: C.csv: line 5, interval 5: expected the reading for 2026-07-14T01:00:00.000Z, and can't fill the gap, since line 6 is for 2026-07-14T01:15:00.000Z
        thermal: D.csv: line 4, interval 3: filled 1 missing reading before this line
        thermal: D.csv: line 5, interval 5: expected the reading for 2026-07-14T01:00:00.000Z, 900s after the one before
        thermal: E.csv: line 4, interval 3: expected the reading for 2026-07-14T00:30:00.000Z, and can't fill the gap, since line 6 is for 2026-07-14T00:30:00.000Z

        """,
    }

    write_loads("A", [(0, 1.0), (15, 1.0), (30, 1.4), (45, 1.0)])
    write_loads("B", [(0, 1.0), (15, 1.25), (30, 1.4), (45, 1.0), (60, 1.0)])
    write_loads("C", [(0, 0.75), (15, 0.75), (45, 1.25), (60, 1.5), (75, 1.0)])
    write_loads("D", [(0, 0.5), (15, 1.0), (45, 1.5), (60, 1.25), (75, 1.0)])
    write_loads("E", [(0, 0.75), (15, 1.0), (30, 1.25), (45, 1.0), (60, 1.0)])
    expect thermal(arguments) == CommandResult {
      stdout: """
        unit  status    resume at  aging (h)  hottest interval          load  top oil  hot spot
        B     complete          6      3.803  2026-07-14T00:30:00.000Z   1.4     89.0     131.5
        A     complete          5      2.520  2026-07-14T00:30:00.000Z   1.4     87.6     129.5
        C     complete          7      1.419  2026-07-14T01:00:00.000Z   1.5     77.0     124.2
        D     complete          7      0.686  2026-07-14T00:45:00.000Z   1.5     66.9     114.1
        E     complete          6      0.426  2026-07-14T00:30:00.000Z  1.25     72.7     107.8

        """,
      stderr: """
        thermal: C.csv: line 4, interval 3: filled 1 missing reading before this line
        thermal: D.csv: line 4, interval 3: filled 1 missing reading before this line

        """,
    }
  })
}

test "a total isn't resumed once a row turns up for a gap that it has counted" with scenarios {
  rows: List<(Int, F64)> = [(0, 0.5), (15, 1.0), (45, 1.5), (60, 1.25), (75, 1.0)]
  with_tool(() => {
    write_loads("D", rows)
    _ = thermal("--fill-gaps 100 D.csv")
    earlier = saved_units()["D"].tally
    write_loads("D", rows + [(90, 1.0), (30, 1.4)])
    result = thermal("--fill-gaps 100 D.csv")
    expect result.exit_code == 1 and row(result, "D") == "stopped 7 0.686"
    expect result.stderr
      == "thermal: D.csv: can't resume: line 4, interval 3: expected the reading for 2026-07-14T00:30:00.000Z, and can't fill the gap, since line 8 is for 2026-07-14T00:30:00.000Z\n"
    expect saved_units()["D"].tally == earlier
  })
}

test "ditto marks stop a stream at the first, and other quotes still work" with scenarios {
  with_tool(() => {
    write_file(
      "A.csv",
      """
        time,load,ambient,note
        2026-07-14T00:00:00Z,1,30,
        2026-07-14T00:15:00Z,1,30,fans on
        2026-07-14T00:30:00Z,1,30,"
        2026-07-14T00:45:00Z,9.6,30,"

        """,
    )
    write_file(
      "B.csv",
      """
        time,load,ambient,note
        2026-07-14T00:00:00Z,0.75,30,
        2026-07-14T00:15:00Z,1,30,fans on
        2026-07-14T00:30:00Z,1,30,"
        2026-07-14T00:45:00Z,1.5,30,"
        2026-07-14T01:00:00Z,1,30,

        """,
    )
    write_file(
      "C.csv",
      """
        time,load,ambient,note
        2026-07-14T00:00:00Z,1,30,"fans on, both"
        2026-07-14T00:15:00Z,1.25,30,"6"" valve shut"
        2026-07-14T00:30:00Z,1,30,""

        """,
    )
    unclosed = csv.ErrorKind.unclosed_quote.message()
    expect thermal("--fill-gaps 2 A.csv B.csv C.csv") == CommandResult {
      exit_code: 1,
      stdout: """
        unit  status    resume at  aging (h)  hottest interval          load  top oil  hot spot
        C     complete          4      1.356  2026-07-14T00:15:00.000Z  1.25     86.6     121.7
        A     stopped           3      0.500  2026-07-14T00:00:00.000Z     1     85.0     110.0
        B     stopped           3      0.063  2026-07-14T00:15:00.000Z     1     69.9      94.4

        """,
      stderr: """
        thermal: A.csv: line 4, interval 3: {unclosed}
        thermal: B.csv: line 4, interval 3: {unclosed}

        """,
    }
  })
}

const two_gaps: List<(Int, F64, F64)> = [
  (0, 1.0, 30.0),
  (15, 1.1, 31.0),
  (60, 0.7, 29.0),
  (105, 1.3, 33.3),
]

test "after a kill, a power loss or a failing disk inside a gap, the next run ends the same"
    with scenarios {
  arguments = "--fill-gaps 2 --save-every 3 T1.csv"
  with_tool(() => {
    write_file("T1.csv", timed_text(two_gaps))
    at_once = thermal("--fill-gaps 2 T1.csv", folder: "new")
    rough = simulate(() => thermal(arguments))
    if rough.exit_code == 0 { expect rough == at_once }
    expect thermal(arguments) == at_once and saved_report() == saved_report("new")
    expect read_file("T1.csv") == timed_text(two_gaps)
  })
}

test "a run that fills gaps and another run act as if one ran after the other" with scenarios {
  second = each("T1.csv", "--fill-gaps 2 T1.csv")
  with_tool(() => {
    write_file("T1.csv", timed_text(two_gaps))
    check_runs_at_once("--fill-gaps 2 T1.csv", second)
  })
}
