// Runs with --fill-gaps.
import server/scenarios { CommandResult, read_file, write_file }
import ../testing/commands {
  check_runs_at_once, row, saved_report, saved_units, thermal, with_tool,
}
import ../testing/streams { stream_text, timed_text, weather_text }

test "a run fills each short gap and says so, and so does one that resumes its total"
    with scenarios {
  stderr = """
    thermal: A.csv: line 4, interval 3: filled 1 missing reading before this line
    thermal: A.csv: line 5, interval 5: filled 1 missing reading before this line

    """
  with_tool(() => {
    write_file("A.csv", timed_text([
      (0, 1.0, 30.0),
      (15, 1.0, 30.0),
      (45, 1.5, 35.0),
      (75, 1.25, 34.0),
      (90, 0.75, 33.0),
    ]))
    expect thermal("--fill-gaps 1 A.csv") == CommandResult {
      stdout: """
        unit  status    resume at  aging (h)  hottest interval          load  top oil  hot spot
        A     complete          8      9.399  2026-07-14T00:45:00.000Z   1.5     90.3     137.5

        """,
      stderr,
    }

    expect thermal("--fill-gaps 100 --show intervals A.csv") == CommandResult {
      stdout: """
        unit,interval,time,load,ambient,top_oil,hot_spot,aging_hours
        A,1,2026-07-14T00:00:00+00:00,1,30,85.0,110.0,0.250000000
        A,2,2026-07-14T00:15:00+00:00,1,30,85.0,110.0,0.250000000
        A,3,2026-07-14T00:30:00+00:00,1.25,32.5,86.8,121.9,0.817544899
        A,4,2026-07-14T00:45:00+00:00,1.5,35,90.3,137.5,3.459771805
        A,5,2026-07-14T01:00:00+00:00,1.375,34.5,92.7,134.6,2.653472589
        A,6,2026-07-14T01:15:00+00:00,1.25,34,94.0,130.0,1.743859715
        A,7,2026-07-14T01:30:00+00:00,0.75,33,92.2,109.0,0.224486042

        """,
      stderr,
    }
  })
}

test "a unit that stopped at a gap goes on once --fill-gaps is large enough" with scenarios {
  with_tool(() => {
    write_file("A.csv", timed_text([
      (0, 1.25, 31.0),
      (15, 1.0, 30.0),
      (75, 0.5, 36.0),
      (90, 0.5, 36.0),
    ]))
    expect thermal("{each("", "--fill-gaps 0", "--fill-gaps 2")} A.csv") == CommandResult {
      exit_code: 1,
      stdout: """
        unit  status   resume at  aging (h)  hottest interval          load  top oil  hot spot
        A     stopped          3      6.415  2026-07-14T00:00:00.000Z  1.25    105.5     141.2

        """,
      stderr: "thermal: A.csv: line 4, interval 3: expected the reading for 2026-07-14T00:30:00.000Z, 900s after the one before\n",
    }

    expect thermal("--fill-gaps 3 --show intervals A.csv") == CommandResult {
      stdout: """
        unit,interval,time,load,ambient,top_oil,hot_spot,aging_hours
        A,1,2026-07-14T00:00:00+00:00,1.25,31,105.5,141.2,4.769814744
        A,2,2026-07-14T00:15:00+00:00,1,30,103.8,129.4,1.644816802
        A,3,2026-07-14T00:30:00+00:00,0.875,31.5,101.7,122.2,0.837843473
        A,4,2026-07-14T00:45:00+00:00,0.75,33,99.3,115.3,0.428617809
        A,5,2026-07-14T01:00:00+00:00,0.625,34.5,96.7,108.7,0.218299073
        A,6,2026-07-14T01:15:00+00:00,0.5,36,93.9,102.3,0.112166682
        A,7,2026-07-14T01:30:00+00:00,0.5,36,91.3,99.6,0.083506014

        """,
      stderr: "thermal: A.csv: line 4, interval 3: filled 3 missing readings before this line\n",
    }
  })
}

test "other faults still stop their streams, at the file's own lines" with scenarios {
  with_tool(() => {
    write_file("A.csv", timed_text([
      (0, 1.0, 30.0),
      (15, 1.25, 32.0),
      (75, 0.75, 28.0),
      (110, 1.0, 30.0),
    ]))
    write_file("B.csv", timed_text([0, 15, 15, 30].map(minute => (minute, 1.0, 30.0))))
    write_file("C.csv", timed_text([0, 60, 120].map(minute => (minute, 1.0, 30.0))))
    write_file("D.csv", stream_text([0.5, 0.75, 7.0, 1.0]).replace(",7,", ",,"))
    expect thermal("--fill-gaps 4 A.csv B.csv C.csv D.csv") == CommandResult {
      exit_code: 1,
      stdout: """
        unit  status   resume at  aging (h)  hottest interval          load  top oil  hot spot
        A     stopped          7      2.207  2026-07-14T00:15:00.000Z  1.25     86.7     121.9
        B     stopped          3      0.500  2026-07-14T00:00:00.000Z     1     85.0     110.0
        D     stopped          3      0.005  2026-07-14T00:15:00.000Z  0.75     56.7      72.1
        C     stopped          1      0.000

        """,
      stderr: """
        thermal: A.csv: line 4, interval 3: filled 3 missing readings before this line
        thermal: A.csv: line 5, interval 7: expected the reading for 2026-07-14T01:30:00.000Z, 900s after the one before
        thermal: B.csv: line 4, interval 3: expected the reading for 2026-07-14T00:30:00.000Z, 900s after the one before
        thermal: C.csv: line 3, interval 2: this reading is 3600s after the first, but --interval is 900s
        thermal: D.csv: line 4, interval 3: the load isn't a number

        """,
    }
  })
}

test "filled intervals are in their days, and a run that leaves their unit alone says nothing of them"
    with scenarios {
  with_tool(() => {
    hourly = [
      (21, -1.0, 30.0),
      (22, -1.5, 36.0),
      (26, -1.25, 32.0),
      (27, -0.25, 24.0),
      (29, 0.25, 22.0),
    ]
    write_file(
      "R.csv",
      timed_text(hourly.map(((hour, load, ambient)) => (hour * 60, load, ambient))),
    )
    expect thermal("--interval 1h --fill-gaps 3 --show days R.csv") == CommandResult {
      stdout: """
        unit,day,hours,hours_over,aging_hours,life_percent,max_top_oil,max_hot_spot
        R,2026-07-14,3.000,2.000,74.641618091,0.041468,106.3,150.9
        R,2026-07-15,6.000,3.000,111.929812445,0.062183,110.7,151.5

        """,
      stderr: """
        thermal: R.csv: line 4, interval 3: filled 3 missing readings before this line
        thermal: R.csv: line 6, interval 8: filled 1 missing reading before this line

        """,
    }

    write_file("A.csv", timed_text([0, 60, 180].map(minute => (minute, 1.0, 30.0))))
    expect thermal("--interval 1h A.csv") == CommandResult {
      exit_code: 1,
      stdout: """
        unit  status    resume at  aging (h)  hottest interval            load  top oil  hot spot
        R     complete         10    186.571  2026-07-15T00:00:00.000Z  -1.375    109.9     151.5
        A     stopped           3      2.000  2026-07-14T00:00:00.000Z       1     85.0     110.0

        """,
      stderr: "thermal: A.csv: line 4, interval 3: expected the reading for 2026-07-14T02:00:00.000Z, 3600s after the one before\n",
    }
  })
}

test "a bad --fill-gaps ends the run with 2, before anything is forgotten or counted"
    with scenarios {
  value = each("101", "-1", "1.5", "1e1", "two", "99999999999999999999")
  with_tool(() => {
    _ = thermal("T1.csv")
    earlier = saved_report()
    result = thermal("--fill-gaps {value} --forget T1 {each("", "wave/T2.csv")}")
    expect result.exit_code == 2 and result.stdout == "" and result.stderr.contains("--fill-gaps")
    expect saved_report() == earlier
  })
}

test "a gap that's partly in the total has its line, and a later one doesn't" with scenarios {
  with_tool(() => {
    write_file("HUGE.csv", timed_text([
      (0, 1.0, 30.0),
      (15, 1.0, 30.0),
      (165, 21.0, 30.0),
      (195, 1.0, 30.0),
    ]))
    for _ in 0..2 {
      expect thermal("--fill-gaps 9 HUGE.csv").stderr.lines() == [
        "thermal: HUGE.csv: line 4, interval 3: filled 9 missing readings before this line",
        "thermal: HUGE.csv: line 4, interval 5: the aging is too large to count",
      ]
    }
  })
}

test "a total with a filled gap is only resumed with the same readings there" with scenarios {
  gapped = timed_text([(0, 1.0, 30.0), (15, 1.0, 30.0), (45, 1.0, 30.0)])
  (option, text, obstacle) = each(
    (
      "",
      gapped,
      "line 4, interval 3: expected the reading for 2026-07-14T00:30:00.000Z, 900s after the one before",
    ),
    (
      "--fill-gaps 1",
      stream_text([1.0, 1.0, 1.1, 1.0]),
      "the report's total is from other readings",
    ),
  )
  with_tool(() => {
    write_file("T1.csv", gapped)
    first = thermal("--fill-gaps 1 T1.csv")
    write_file("T1.csv", text)
    result = thermal("{option} T1.csv")
    expect result.exit_code == 1 and result.stderr == "thermal: T1.csv: can't resume: {obstacle}\n"
    expect row(result, "T1") == "stopped 5 1.000"

    write_file("T1.csv", gapped)
    expect thermal("--fill-gaps 1 T1.csv") == first
    write_file("T1.csv", stream_text([1.0, 1.0, 1.0, 1.0]))
    expect thermal("T1.csv") == CommandResult { stdout: first.stdout }
  })
}

test "no part of a gap is counted until the row after it is in range" with scenarios {
  (load, ambient, rejection) = each(
    (2.1, 30.0, "the load is outside the unit's range (2.1 isn't in 0 to 2)"),
    (9.6, 30.0, "the load is outside the unit's range (9.6 isn't in 0 to 2)"),
    (1.0, -999.0, "the ambient is outside the allowed range (-999 isn't in -60 to 60)"),
  )
  with_tool(() => {
    write_file("T1.csv", timed_text([(0, 1.0, 30.0), (15, 1.0, 30.0), (330, load, ambient)]))
    result = thermal("--fill-gaps 20 --save-every {each(1, 100)} T1.csv")
    expect result.exit_code == 1 and row(result, "T1") == "stopped 3 0.500"
    expect result.stderr.lines() == [
      "thermal: T1.csv: line 4, interval 3: the gap before this line ends in a reading that's out of range",
      "thermal: T1.csv: line 4, interval 23: {rejection}",
    ]

    write_file("T1.csv", timed_text([(0, 1.0, 30.0), (15, 1.0, 30.0), (330, 1.0, 30.0)]))
    mended = thermal("--fill-gaps 20 T1.csv")
    expect mended.exit_code == 0 and row(mended, "T1") == "complete 24 5.750"
  })
}

test "past a rejected row, recorded values are listed across gaps, and filled ones aren't"
    with scenarios {
  with_tool(() => {
    write_file("T1.csv", timed_text([
      (0, 1.0, 30.0),
      (15, 9.6, 30.0),
      (60, 1.0, 30.0),
      (105, 1.0, 999.0),
    ]))
    expect thermal("--fill-gaps 2 T1.csv").stderr.lines() == [
      "thermal: T1.csv: line 3, interval 2: the load is outside the unit's range (9.6 isn't in 0 to 2)",
      "thermal: T1.csv: line 5, interval 8: the ambient is outside the allowed range (999 isn't in -60 to 60)",
    ]
  })
}

test "widening a range lets a gap be filled, while a unit that was refitted with it stops"
    with scenarios {
  arguments = "--fill-gaps 2 A.csv B.csv"
  with_tool(() => {
    write_file("A.csv", timed_text([
      (0, 1.0, 30.0),
      (15, 1.0, 30.0),
      (60, 1.75, 33.0),
      (75, 1.0, 33.0),
    ]))
    write_file("B.csv", weather_text([(0.75, 28.0), (1.25, 29.0)]))
    expect thermal(arguments) == CommandResult {
      exit_code: 1,
      stdout: """
        unit  status    resume at  aging (h)  hottest interval          load  top oil  hot spot
        A     stopped           3      0.500  2026-07-14T00:00:00.000Z     1     85.0     110.0
        B     complete          3      0.150  2026-07-14T00:15:00.000Z  1.25     69.5     104.3

        """,
      stderr: """
        thermal: A.csv: line 4, interval 3: the gap before this line ends in a reading that's out of range
        thermal: A.csv: line 4, interval 5: the load is outside the unit's range (1.75 isn't in 0 to 1.5)

        """,
    }

    write_file("B.csv", weather_text([(0.75, 28.0), (1.25, 29.0), (1.0, 30.0)]))
    expect thermal(arguments, constants: "refitted") == CommandResult {
      exit_code: 1,
      stdout: """
        unit  status    resume at  aging (h)  hottest interval          load  top oil  hot spot
        A     complete          7     21.618  2026-07-14T01:00:00.000Z  1.75     95.1     155.6
        B     stopped           3      0.150  2026-07-14T00:15:00.000Z  1.25     69.5     104.3

        """,
      stderr: """
        thermal: A.csv: line 4, interval 3: filled 2 missing readings before this line
        thermal: B.csv: can't resume: the report's total is from other constants

        """,
    }
  })
}

test "a range may not be narrowed past the end of a gap that was counted" with scenarios {
  with_tool(() => {
    write_file("T2.csv", timed_text([(0, 1.0, 30.0), (15, 1.0, 30.0), (75, 1.9, 30.0)]))
    _ = thermal("--fill-gaps 3 T2.csv", constants: "refitted")
    earlier = saved_units()["T2"].tally
    expect thermal("--fill-gaps 3 T2.csv").stderr.lines() == [
      "thermal: T2.csv: can't resume: line 4, interval 3: the gap before this line ends in a reading that's out of range",
      "thermal: T2.csv: line 4, interval 6: the load is outside the unit's range (1.9 isn't in 0.1 to 1.5)",
    ]
    expect saved_units()["T2"].tally == earlier and earlier.resume_at == 7
  })
}

const two_gaps: List<(Int, F64, F64)> = [
  (0, 1.0, 30.0),
  (15, 1.1, 31.0),
  (60, 0.7, 29.0),
  (105, 1.3, 33.3),
]

test "after a kill, a power loss or a failing disk inside a gap, the next run ends the same"
    with scenarios {
  arguments = "--fill-gaps 2 --save-every 3 T1.csv"
  with_tool(() => {
    write_file("T1.csv", timed_text(two_gaps))
    at_once = thermal("--fill-gaps 2 T1.csv", folder: "new")
    rough = simulate(() => thermal(arguments))
    if rough.exit_code == 0 { expect rough == at_once }
    expect thermal(arguments) == at_once and saved_report() == saved_report("new")
    expect read_file("T1.csv") == timed_text(two_gaps)
  })
}

test "a run that fills gaps and another run act as if one ran after the other" with scenarios {
  second = each("T1.csv", "--fill-gaps 2 T1.csv")
  with_tool(() => {
    write_file("T1.csv", timed_text(two_gaps))
    check_runs_at_once("--fill-gaps 2 T1.csv", second)
  })
}
