// Runs with --forget.
import server/scenarios { CommandResult, write_file }
import ../testing/commands {
  check_runs_at_once, row, saved_report, saved_units, thermal, with_tool,
}
import ../testing/old_reports { report_with_999, report_with_minus_zero_ambient }
import ../testing/streams { stream_text, weather_text }

test "a corrected unit is started over, and a mistyped one is removed" with scenarios {
  header =
    "unit  status    resume at  aging (h)  hottest interval          load  top oil  hot spot\n"
  b = "B     complete          2      3.870  2026-07-14T00:00:00.000Z   1.2    105.3     138.8\n"
  a = "A     complete          4      0.750  2026-07-14T00:00:00.000Z     1     85.0     110.0\n"
  aa = "AA    stopped           1      0.000\n"
  hourly_b =
    "B     complete          4     54.399  2026-07-14T01:00:00.000Z   1.3    108.0     146.0\n"
  with_tool(() => {
    write_file("out/report.json", report_with_999)
    write_file("A.csv", stream_text([1.0, 1.0, 1.0]))
    expect thermal("A.csv").stderr.contains("the report's total is from other readings")
    expect thermal("--forget A A.csv") == CommandResult { stdout: header + b + a + aa }

    expect thermal("--forget B --forget NOPE") == CommandResult {
      exit_code: 2,
      stderr: "thermal: can't forget NOPE: no entry in the report, and no stream in this run\n",
    }

    expect thermal("--forget AA") == CommandResult { stdout: header + b + a }
    expect saved_units().keys() == ["B", "A"]

    write_file("B.csv", weather_text([(1.2, 35.0), (1.3, 36.0), (1.1, 34.0)], minutes_apart: 60))
    expect thermal("--forget B --interval 1h B.csv")
      == CommandResult { stdout: header + hourly_b + a }
  })
}

test "a forgotten unit gets the entry that a new report would, even if its stream stops"
    with scenarios {
  (arguments, constants) = each(
    ("T1.csv", "refitted"),
    ("T1.csv", "without-t1"),
    ("--interval 1h T1.csv", "constants"),
    ("missing/T1.csv", "constants"),
  )
  with_tool(() => {
    _ = thermal("T1.csv")
    expect thermal("--forget T1 --forget T1 {arguments}", constants)
      == thermal(arguments, constants, folder: "new")
    expect saved_report() == saved_report("new")
  })
}

test "a unit may be forgotten if it has just a stream, or just an entry" with scenarios {
  with_tool(() => {
    expect row(thermal("--forget T1 T1.csv"), "T1") == "complete 5 1.000"
    expect thermal("--forget T1 --forget T1").exit_code == 0 and saved_units().is_empty()
    expect thermal("--forget T1").exit_code == 2
  })
}

test "a run that can't start forgets nothing" with scenarios {
  (arguments, constants, problem) = each(
    ("--forget T8 --forget T2 --forget T9 --forget T8 T1.csv", "constants", "forget T8, T2, T9: "),
    ("T1.csv wave/T1.csv", "constants", "more than one stream"),
    ("--interval 0s", "constants", "longer than 0s"),
    ("", "duplicate", "already declared"),
  )
  with_tool(() => {
    _ = thermal("T1.csv")
    earlier = saved_report()
    result = thermal("--forget T1 {arguments}", constants)
    expect result.exit_code == 2 and result.stdout == "" and result.stderr.contains(problem)
    expect saved_report() == earlier
  })
}

test "a unit isn't forgotten if the report can't be saved, and the run ends with 3" with scenarios {
  with_tool(() => {
    _ = thermal("T1.csv")
    earlier = saved_report()
    scenarios.set_disk_fault(:full)
    result = thermal(each("--forget T1", "--forget T1 T1.csv"))
    expect result.exit_code == 3 and result.stdout == "" and saved_report() == earlier
  })
}

test "a kill, a power loss or a failing disk never mixes a forgotten unit's totals" with scenarios {
  corrected = [1.2, 0.9, 1.1]
  with_tool(() => {
    _ = thermal("T1.csv wave/T2.csv")
    earlier = saved_units()

    // The tallies that a new report has after each of the corrected stream's intervals.
    new_tallies = List.filled_by(corrected.size + 1, count => {
      rejected = List.filled(corrected.size - count, 2.5)
      write_file("T1.csv", stream_text(corrected[..count] + rejected))
      _ = thermal("T1.csv", folder: "new")
      saved_units("new")["T1"].tally
    })

    exit_code = simulate(() => thermal("--forget T1 --save-every 1 T1.csv").exit_code)
    later = saved_units()
    expect later["T2"] == earlier["T2"]
    if exit_code == 0 { expect later["T1"] == saved_units("new")["T1"] }
    if later.get("T1") is some(entry) {
      expect entry == earlier["T1"] or new_tallies.has(entry.tally)
    }

    // Once the old entry is gone, a plain run finishes the work.
    again = if later.get("T1") == earlier["T1"] { "--forget T1 T1.csv" } else { "T1.csv" }
    expect thermal(again).exit_code == 0 and saved_units()["T1"] == saved_units("new")["T1"]
  })
}

test "a run that forgets a unit and another run act as if one ran after the other" with scenarios {
  second = each("T1.csv", "wave/T2.csv", "--forget T1")
  with_tool(() => {
    _ = thermal("T1.csv")
    check_runs_at_once("--forget T1", second)
  })
}

test "forgetting the unit whose entry was edited doesn't get past a damaged report" with scenarios {
  // A's entry comes first.
  (head, some(tail)) = report_with_minus_zero_ambient.cut_bytes(`"resume_at": 3`)
    else panic("A has counted two intervals")
  damaged = concat([head, `"resume_at": 2`, tail]).utf8_lossy()
  with_tool(() => {
    write_file("out/report.json", damaged)
    write_file("A.csv", stream_text([1.25, 1.5]))
    result = thermal("--forget A A.csv")
    expect result.exit_code == 2 and result.stdout == "" and saved_report() == damaged
    expect result.stderr.contains("doesn't match its checksum")
  })
}
