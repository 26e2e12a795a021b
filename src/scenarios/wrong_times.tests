// Runs with --fill-gaps, where a later row shows that a gap is really a wrong time.
import server/scenarios { CommandResult, write_file }
import ../testing/commands { row, saved_units, thermal, with_tool }
import ../testing/streams { timed_text }

// Writes a unit's stream at an ambient of 30. Each row has its minutes after midnight, and its
// load.
fn write_loads(unit: Str, rows: [(Int, F64)]) {
  write_file("{unit}.csv", timed_text(rows.map(((minutes, load)) => (minutes, load, 30.0))))
}

test "a gap isn't filled if a later row has a time in it, and the mended stream goes on"
    with scenarios {
  arguments = "--fill-gaps 100 A.csv B.csv C.csv D.csv E.csv"
  with_tool(() => {
    write_loads("A", [(0, 1.0), (15, 1.0), (1440 + 30, 1.4), (45, 1.0)])
    write_loads("B", [(0, 1.0), (15, 1.25), (45, 1.0), (30, 1.4), (60, 1.0)])
    write_loads("C", [(0, 0.75), (15, 0.75), (45, 1.25), (75, 1.5), (75, 1.0)])
    write_loads("D", [(0, 0.5), (15, 1.0), (45, 1.5), (60 - 1440, 1.25), (75, 1.0)])
    with_blank = [
      (0, 0.75, 30.0),
      (15, 1.0, 30.0),
      (45, 1.0, 30.0),
      (60, 7.0, 30.0),
      (30, 1.25, 30.0),
    ]
    write_file("E.csv", timed_text(with_blank).replace(",7,", ",,"))
    expect thermal(arguments) == CommandResult {
      exit_code: 1,
      stdout: """
        unit  status   resume at  aging (h)  hottest interval          load  top oil  hot spot
        B     stopped          3      1.052  2026-07-14T00:15:00.000Z  1.25     86.6     121.7
        A     stopped          3      0.500  2026-07-14T00:00:00.000Z     1     85.0     110.0
        D     stopped          5      0.455  2026-07-14T00:45:00.000Z   1.5     66.9     114.1
        C     stopped          5      0.278  2026-07-14T00:45:00.000Z  1.25     72.7     107.8
        E     stopped          3      0.063  2026-07-14T00:15:00.000Z     1     69.9      94.4

        """,
      stderr: """
        thermal: A.csv: line 4, interval 3: expected the reading for 2026-07-14T00:30:00.000Z, and can't fill the gap, since line 5 is for 2026-07-14T00:45:00.000Z
        thermal: B.csv: line 4, interval 3: expected the reading for 2026-07-14T00:30:00.000Z, and can't fill the gap, since line 5 is for 2026-07-14T00:30:00.000Z
        thermal: C.csv: line 4, interval 3: filled 1 missing reading before this line
        thermal: C.csv: line 5, interval 5: expected the reading for 2026-07-14T01:00:00.000Z, and can't fill the gap, since line 6 is for 2026-07-14T01:15:00.000Z
        thermal: D.csv: line 4, interval 3: filled 1 missing reading before this line
        thermal: D.csv: line 5, interval 5: expected the reading for 2026-07-14T01:00:00.000Z, 900s after the one before
        thermal: E.csv: line 4, interval 3: expected the reading for 2026-07-14T00:30:00.000Z, and can't fill the gap, since line 6 is for 2026-07-14T00:30:00.000Z

        """,
    }

    write_loads("A", [(0, 1.0), (15, 1.0), (30, 1.4), (45, 1.0)])
    write_loads("B", [(0, 1.0), (15, 1.25), (30, 1.4), (45, 1.0), (60, 1.0)])
    write_loads("C", [(0, 0.75), (15, 0.75), (45, 1.25), (60, 1.5), (75, 1.0)])
    write_loads("D", [(0, 0.5), (15, 1.0), (45, 1.5), (60, 1.25), (75, 1.0)])
    write_loads("E", [(0, 0.75), (15, 1.0), (30, 1.25), (45, 1.0), (60, 1.0)])
    expect thermal(arguments) == CommandResult {
      stdout: """
        unit  status    resume at  aging (h)  hottest interval          load  top oil  hot spot
        B     complete          6      3.803  2026-07-14T00:30:00.000Z   1.4     89.0     131.5
        A     complete          5      2.520  2026-07-14T00:30:00.000Z   1.4     87.6     129.5
        C     complete          7      1.419  2026-07-14T01:00:00.000Z   1.5     77.0     124.2
        D     complete          7      0.686  2026-07-14T00:45:00.000Z   1.5     66.9     114.1
        E     complete          6      0.426  2026-07-14T00:30:00.000Z  1.25     72.7     107.8

        """,
      stderr: """
        thermal: C.csv: line 4, interval 3: filled 1 missing reading before this line
        thermal: D.csv: line 4, interval 3: filled 1 missing reading before this line

        """,
    }
  })
}

test "a total isn't resumed once a row turns up for a gap that it has counted" with scenarios {
  rows: List<(Int, F64)> = [(0, 0.5), (15, 1.0), (45, 1.5), (60, 1.25), (75, 1.0)]
  with_tool(() => {
    write_loads("D", rows)
    _ = thermal("--fill-gaps 100 D.csv")
    earlier = saved_units()["D"].tally
    write_loads("D", rows + [(90, 1.0), (30, 1.4)])
    result = thermal("--fill-gaps 100 D.csv")
    expect result.exit_code == 1 and row(result, "D") == "stopped 7 0.686"
    expect result.stderr
      == "thermal: D.csv: can't resume: line 4, interval 3: expected the reading for 2026-07-14T00:30:00.000Z, and can't fill the gap, since line 8 is for 2026-07-14T00:30:00.000Z\n"
    expect saved_units()["D"].tally == earlier
  })
}
