// These tests run the real main on a simulated machine, with the real library.
import csv
import json
import server/scenarios { CommandResult, start_command, write_file }
import ./aging
import ./report
import ./testing/commands {
  check_runs_at_once, command_line, needs_second, row, saved_report, saved_units, thermal,
  with_tool,
}
import ./testing/old_reports {
  report_v1, report_v2, report_with_999, report_with_lone_row, report_with_minus_zero,
}
import ./testing/streams { Percent, loads_of, stream_text, test_readings, timed_text, weather_text }

test "the summary has each unit's total and its hottest interval, most aged first" with scenarios {
  with_tool(() => {
    expect thermal("T1.csv wave/T2.csv") == CommandResult {
      stdout: """
        unit  status    resume at  aging (h)  hottest interval          load  top oil  hot spot
        T2    complete          5      4.283  2026-07-14T00:30:00.000Z   1.5     71.5     137.2
        T1    complete          5      1.000  2026-07-14T00:00:00.000Z     1     85.0     110.0

        """,
    }
  })
}

test "each load out of range is rejected with its stream and position, and other streams go on"
    with scenarios {
  with_tool(() => {
    write_file("T1.csv", stream_text([1.0, 2.5, 1.0, -0.1]))
    result = thermal("T1.csv wave/T2.csv")
    expect result.exit_code == 1
      and result.stderr.lines() == [
        "thermal: T1.csv: line 3, interval 2: the load is outside the unit's range (2.5 isn't in 0 to 2)",
        "thermal: T1.csv: line 5, interval 4: the load is outside the unit's range (-0.1 isn't in 0 to 2)",
      ]
    expect row(result, "T1") == "stopped 2 0.250" and row(result, "T2").starts_with("complete 5")
  })
}

test "a logger's code for no data stops its stream, until the reading is mended" with scenarios {
  with_tool(() => {
    write_file("T1.csv", weather_text([(1.0, 30.0), (1.0, 999.0), (1.0, 30.0)]))
    result = thermal("T1.csv")
    expect row(result, "T1") == "stopped 2 0.250" and result.exit_code == 1
    expect result.stderr
      == "thermal: T1.csv: line 3, interval 2: the ambient is outside the allowed range (999 isn't in -60 to 60)\n"

    write_file("T1.csv", stream_text([1.0, 1.0, 1.0]))
    mended = thermal("T1.csv")
    expect row(mended, "T1") == "complete 4 0.750" and mended.exit_code == 0
  })
}

test "a stream in Fahrenheit counts nothing" with scenarios {
  with_tool(() => {
    write_file("T1.csv", weather_text(List.filled(3, (1.0, 86.0))))
    result = thermal("T1.csv")
    expect row(result, "T1") == "stopped 1 0.000" and result.exit_code == 1
  })
}

test "ambients are listed among the loads, and -999 is rejected like any other" with scenarios {
  with_tool(() => {
    write_file("A.csv", weather_text([(1.0, -60.0), (1.2, 60.0), (1.0, 60.1), (9.6, -60.1)]))
    write_file("B.csv", weather_text([(1.0, 30.0), (1.0, -999.0), (1.0, 30.0)]))
    expect thermal("A.csv B.csv") == CommandResult {
      exit_code: 1,
      stdout: """
        unit  status   resume at  aging (h)  hottest interval          load  top oil  hot spot
        B     stopped          2      0.250  2026-07-14T00:00:00.000Z     1     85.0     110.0
        A     stopped          3      0.000  2026-07-14T00:15:00.000Z   1.2      5.8      38.9

        """,
      stderr: """
        thermal: A.csv: line 4, interval 3: the ambient is outside the allowed range (60.1 isn't in -60 to 60)
        thermal: A.csv: line 5, interval 4: the load is outside the unit's range (9.6 isn't in 0 to 1.5)
        thermal: A.csv: line 5, interval 4: the ambient is outside the allowed range (-60.1 isn't in -60 to 60)
        thermal: B.csv: line 3, interval 2: the ambient is outside the allowed range (-999 isn't in -60 to 60)

        """,
    }
  })
}

test "a total that already counts an impossible ambient is kept, and its unit stops"
    with scenarios {
  with_tool(() => {
    write_file("out/report.json", report_with_999)
    earlier = saved_units()["A"]
    write_file("A.csv", weather_text([(1.0, 30.0), (1.0, 999.0), (1.0, 30.0), (1.0, 86.0)]))
    result = thermal("A.csv")
    expect result.exit_code == 1 and row(result, "A") == "stopped 4 298.755"
    expect result.stderr.lines() == [
      "thermal: A.csv: can't resume: line 3, interval 2: the ambient is outside the allowed range (999 isn't in -60 to 60)",
      "thermal: A.csv: line 5, interval 4: the ambient is outside the allowed range (86 isn't in -60 to 60)",
    ]
    expect saved_units()["A"].tally == earlier.tally
  })
}

test "whatever the ambients, each that's out of range is listed, and none is counted" (
  rows: List<(Bool, i8, F64?)>,
) with scenarios {
  weather = rows.map(
    ((is_overloaded, degrees, any_number)) => (
      if is_overloaded { 2.5 } else { 1.0 },
      if any_number is some(number) and number.is_finite() { number } else { F64(degrees) / 2.0 },
    )
  )

  var expected = List<Text>(), good_rows = 0
  for at, (load, ambient) in weather {
    place = "thermal: T1.csv: line {at + 2}, interval {at + 1}"
    if load > 2.0 {
      expected.push("{place}: the load is outside the unit's range (2.5 isn't in 0 to 2)")
    }

    if ambient.abs() > 60.0 {
      expected.push(
        "{place}: the ambient is outside the allowed range ({ambient} isn't in -60 to 60)"
      )
    }

    if expected.is_empty() { good_rows += 1 }
  }

  if weather.size == 1 and good_rows == 1 {
    expected.push("thermal: T1.csv: line 2, {needs_second}")
    good_rows = 0
  }

  with_tool(() => {
    write_file("T1.csv", weather_text(weather))
    result = thermal("T1.csv")
    expect result.stderr.lines().map(line => copy line) == expected
    expect result.exit_code == if expected.is_empty() { 0 } else { 1 }

    // The total is that of the rows before the first rejection, and it goes on from there.
    good = stream.parse(weather_text(weather[..good_rows]), 15m).readings
    expect saved_units()["T1"].tally == replay.replayed(good)
    write_file("T1.csv", weather_text(weather[..good_rows] + [(1.0, 30.0), (1.0, 30.0)]))
    expect row(thermal("T1.csv"), "T1").starts_with("complete {good_rows + 3} ")
  })
}

type Row = in_range | too_high | too_low | blank | with_a_quoted_note

test "each rejection has its own line and interval, wherever the report was saved" (
  rows: List<Row>,
  is_saved_often: Bool,
) with scenarios {
  var text = "time,load,ambient,note\n", interval = 1, expected = List<Text>()
  for kind in rows {
    if kind is :blank {
      text.add("\n")
      continue
    }

    load = match kind {
      :too_high => "2.01"
      :too_low => "-0.01"
      else => "1"
    }

    if load != "1" {
      expected.push(
        "thermal: T1.csv: line {text.count("\n") + 1}, interval {interval}: "
          + "the load is outside the unit's range ({load} isn't in 0 to 2)"
      )
    }

    note = if kind is :with_a_quoted_note { "\"a,b\"" } else { "" }
    text.add("{Moment.epoch() + 15m * interval},{load},30,{note}\n")
    interval += 1
  }

  if interval == 2
      and expected.is_empty()
      and rows.find_where(kind => kind is not :blank) is some(at) {
    expected.push("thermal: T1.csv: line {at + 2}, {needs_second}")
  }

  with_tool(() => {
    write_file("T1.csv", text)
    result = thermal(if is_saved_often { "--save-every 2 T1.csv" } else { "T1.csv" })
    expect result.stderr.lines().map(line => copy line) == expected
    expect result.exit_code == if expected.is_empty() { 0 } else { 1 }
  })
}

test "a damaged line stops its stream there" with scenarios {
  with_tool(() => {
    write_file("T1.csv", stream_text([1.0, 1.0]) + "\n2026-07-14T00:30:00Z,?,30\n")
    result = thermal("T1.csv")
    expect result.stderr == "thermal: T1.csv: line 5, interval 3: the load isn't a number\n"
    expect result.exit_code == 1 and row(result, "T1") == "stopped 3 0.500"
  })
}

test "the interval sets how long each reading lasts" with scenarios {
  with_tool(() => {
    write_file("T1.csv", stream_text([1.0, 1.0], minutes_apart: 120))
    expect row(thermal("--interval 2h T1.csv"), "T1") == "complete 3 4.000"
  })
}

test "a run with the wrong interval counts nothing, so it can be run again" with scenarios {
  with_tool(() => {
    result = thermal("--interval 1m T1.csv")
    expect result.exit_code == 1 and row(result, "T1") == "stopped 1 0.000"
    expect result.stderr
      == "thermal: T1.csv: line 3, interval 2: this reading is 900s after the first, but --interval is 60s\n"
    expect row(thermal("T1.csv"), "T1") == "complete 5 1.000"
  })
}

test "a run with the wrong interval counts nothing, even if the second row is damaged"
    with scenarios {
  whole = stream_text([1.0, 1.0, 1.0, 1.0])
  with_tool(() => {
    write_file("T1.csv", whole.replace("00:15:00.000Z,1,", "00:15:00.000Z,,"))
    result = thermal("--interval 1m T1.csv")
    expect result.stderr == "thermal: T1.csv: line 3, interval 2: the load isn't a number\n"
    expect result.exit_code == 1 and row(result, "T1") == "stopped 1 0.000"

    write_file("T1.csv", whole)
    expect row(thermal("T1.csv"), "T1") == "complete 5 1.000"
  })
}

test "a lone row counts nothing, so its stream goes on at the right interval" with scenarios {
  with_tool(() => {
    write_file("A.csv", stream_text([1.0]))
    expect thermal("A.csv") == CommandResult {
      exit_code: 1,
      stdout: """
        unit  status   resume at  aging (h)  hottest interval  load  top oil  hot spot
        A     stopped          1      0.000

        """,
      stderr: "thermal: A.csv: line 2, {needs_second}\n",
    }

    write_file("A.csv", stream_text([1.0, 1.0], minutes_apart: 60))
    expect thermal("--interval 1h A.csv") == CommandResult {
      stdout: """
        unit  status    resume at  aging (h)  hottest interval          load  top oil  hot spot
        A     complete          3      2.000  2026-07-14T00:00:00.000Z     1     85.0     110.0

        """,
    }
  })
}

test "a total that already counts a lone row is kept, and goes on with the second" with scenarios {
  with_tool(() => {
    write_file("out/report.json", report_with_lone_row)
    earlier = saved_units()["A"].tally
    write_file("A.csv", stream_text([1.0]))
    result = thermal("A.csv")
    expect result.exit_code == 1 and result.stderr == "thermal: A.csv: line 2, {needs_second}\n"
    expect row(result, "A") == "stopped 2 0.250" and saved_units()["A"].tally == earlier

    write_file("A.csv", stream_text([1.0, 1.0]))
    expect row(thermal("A.csv"), "A") == "complete 3 0.500"
  })
}

test "a lone row that's out of range is rejected, and a stream with no rows is complete"
    with scenarios {
  with_tool(() => {
    write_file("A.csv", weather_text([(9.6, 999.0)]))
    write_file("B.csv", stream_text([]))
    result = thermal("A.csv B.csv")
    expect result.stderr.lines() == [
      "thermal: A.csv: line 2, interval 1: the load is outside the unit's range (9.6 isn't in 0 to 1.5)",
      "thermal: A.csv: line 2, interval 1: the ambient is outside the allowed range (999 isn't in -60 to 60)",
    ]
    expect row(result, "A") == "stopped 1 0.000" and row(result, "B") == "complete 1 0.000"
  })
}

test "a first load that's out of range is rejected, whatever is wrong with the second row"
    with scenarios {
  (second_load, interval) = each((F64.infinity(), "15m"), (1.0, "1m"))
  with_tool(() => {
    write_file("T1.csv", stream_text([2.5, second_load]))
    expect thermal("--interval {interval} T1.csv").stderr
      .starts_with("thermal: T1.csv: line 2, interval 1: the load is outside")
  })
}

test "so is a first ambient that's out of range" with scenarios {
  (second_load, interval) = each((F64.infinity(), "15m"), (1.0, "1m"))
  with_tool(() => {
    write_file("T1.csv", weather_text([(1.0, -999.0), (second_load, 30.0)]))
    expect thermal("--interval {interval} T1.csv").stderr
      .starts_with("thermal: T1.csv: line 2, interval 1: the ambient is outside")
  })
}

test "a stream with no file or no unit is shown as stopped" with scenarios {
  with_tool(() => {
    write_file("T9.csv", stream_text([1.0]))
    result = thermal("T2.csv T9.csv")
    expect result.exit_code == 1
      and result.stderr.lines() == [
        "thermal: T2.csv: no such file or folder",
        "thermal: T9.csv: the constants file has no unit named T9",
      ]
    expect row(result, each("T2", "T9")) == "stopped 1 0.000"
  })
}

test "a mistake in the command line or the constants ends the run with 2" with scenarios {
  with_tool(() => {
    expect thermal("").exit_code == 2 and thermal("--interval 0s T1.csv").exit_code == 2
    expect thermal("T1.csv wave/T1.csv")
      == CommandResult { exit_code: 2, stderr: "thermal: there's more than one stream for T1\n" }
    expect thermal("T1.csv", constants: "duplicate") == CommandResult {
      exit_code: 2,
      stderr: "thermal: testdata/duplicate.txt: line 3: this unit is already declared\n",
    }
  })
}

test "a reader that goes away ends the tool with 141" with scenarios {
  with_tool(() => {
    process = start_command(command_line("T1.csv"))
    process.close_output()
    expect process.wait_for_exit(1m) == 141
  })
}

test "the report has the total, the resume point and why a stream stopped" with scenarios {
  with_tool(() => {
    write_file("T1.csv", stream_text([1.0, 1.0, 2.5]))
    _ = thermal("T1.csv")
    saved = json.parse(saved_report())
    unit = saved.at("units").at("T1")
    expect unit.at("status").at("stopped").text().starts_with("T1.csv: line 4, interval 3: ")
    expect unit.at("tally").at("resume_at").int() == 3
    expect unit.at("tally").at("aging_hours").float() == 0.5
    expect unit.at("tally").at("hottest").at("temperatures").at("hot_spot").float() == 110.0
  })
}

test "a stream that's mended or has grown ends as if it had been replayed at once" (
  percents: List<Percent>,
  cut: u8,
  is_rejected: Bool,
) with scenarios {
  loads = loads_of(percents)
  var first_loads = copy loads[..Int(cut) % (loads.size + 1)]
  if is_rejected { first_loads += [7.0, 1.0] }
  with_tool(() => {
    write_file("T1.csv", stream_text(first_loads))
    expect thermal("T1.csv").exit_code == if is_rejected or first_loads.size == 1 { 1 } else { 0 }
    write_file("T1.csv", stream_text(loads))

    // A first reading that was counted stays so, though a new report wouldn't count it by itself.
    if loads.size == 1 and first_loads.size == 3 {
      expect row(thermal("T1.csv"), "T1").starts_with("stopped 2 ")
      write_file("T1.csv", stream_text(loads + [1.0]))
    }

    at_once = thermal("T1.csv", folder: "new")
    for _ in 0..2 {
      expect thermal("T1.csv") == at_once and saved_report() == saved_report("new")
    }
  })
}

test "a line that's still being written isn't counted, and its stream goes on once it's whole"
    with scenarios {
  whole = stream_text([1.0, 1.0, 1.0, 1.0])
  with_tool(() => {
    write_file("T1.csv", whole.trim_suffix("0\n"))  // The last ambient, 30, is 3 so far.
    result = thermal("T1.csv")
    expect result.exit_code == 1 and row(result, "T1") == "stopped 4 0.750"
    expect result.stderr
      == "thermal: T1.csv: line 5, interval 4: it has no line break, so it may be cut short\n"

    write_file("T1.csv", whole)
    expect row(thermal("T1.csv"), "T1") == "complete 5 1.000"
  })
}

test "a unit that isn't named keeps its entry" with scenarios {
  with_tool(() => {
    _ = thermal("T1.csv")
    expect row(thermal("wave/T2.csv"), "T1") == "complete 5 1.000"
  })
}

test "a total isn't continued with other readings, constants or intervals" with scenarios {
  whole = stream_text([1.0, 1.0, 1.0, 1.0])
  is_from = "the report's total is from"
  (option, constants, text, obstacle) = each(
    ("", "constants", stream_text([1.0, 1.1, 1.0, 1.0, 1.0]), "{is_from} other readings"),
    ("", "constants", stream_text([1.0, 1.0]), "{is_from} other readings"),
    ("", "constants", whole.replace(",1,", ",x,"), "line 2, interval 1: the load isn't a number"),
    ("--interval 5m", "constants", whole, "{is_from} another --interval"),
    ("", "refitted", whole, "{is_from} other constants"),
  )
  with_tool(() => {
    first = thermal("T1.csv")
    write_file("T1.csv", text)
    result = thermal("{option} T1.csv", constants)
    expect result.exit_code == 1 and result.stderr == "thermal: T1.csv: can't resume: {obstacle}\n"
    expect row(result, "T1") == "stopped 5 1.000"

    write_file("T1.csv", whole)
    expect thermal("T1.csv") == first
  })
}

test "minus zero is the same reading as zero, and no temperature is printed as it" with scenarios {
  with_tool(() => {
    write_file(
      "A.csv",
      """
        time,load,ambient
        2026-07-14T00:00:00Z,1,-0.0
        2026-07-14T00:15:00Z,-0.0,0
        2026-07-14T00:30:00Z,9.6,0.5

        """,
    )
    write_file("B.csv", weather_text([(0.0, -14.09), (0.0, -14.09)]))
    summary = thermal("A.csv B.csv").stdout
    write_file(
      "A.csv",
      """
        time,load,ambient
        2026-07-14T00:00:00Z,1,0
        2026-07-14T00:15:00Z,0,-0.0
        2026-07-14T00:30:00Z,0.96,0.5

        """,
    )
    expect thermal("--show intervals A.csv B.csv") == CommandResult {
      stdout: """
        unit,interval,time,load,ambient,top_oil,hot_spot,aging_hours
        A,1,2026-07-14T00:00:00+00:00,1,0,55.0,80.0,0.008962363
        A,2,2026-07-14T00:15:00+00:00,0,0,51.7,53.0,0.000264388
        A,3,2026-07-14T00:30:00+00:00,0.96,0.5,51.8,74.1,0.004361498
        B,1,2026-07-14T00:00:00+00:00,0,-14.09,0.0,0.0,0.000000035
        B,2,2026-07-14T00:15:00+00:00,0,-14.09,0.0,0.0,0.000000035

        """,
    }

    expect summary == """
      unit  status    resume at  aging (h)  hottest interval          load  top oil  hot spot
      A     stopped           3      0.009  2026-07-14T00:00:00.000Z     1     55.0      80.0
      B     complete          3      0.000  2026-07-14T00:00:00.000Z     0      0.0       0.0

      """
  })
}

test "an earlier build's total of minus zeros is resumed, and then they may be rewritten"
    with scenarios {
  signed = """
    time,load,ambient
    2026-07-14T00:00:00Z,1,-0.0
    2026-07-14T00:15:00Z,-0.0,-0.0
    2026-07-14T00:45:00Z,0,-0.0

    """
  growth = each("", "2026-07-14T01:00:00Z,-0.0,1\n")
  arguments = "--fill-gaps 1 A.csv Z.csv"
  with_tool(() => {
    write_file("A.csv", signed + growth)
    write_file("Z.csv", stream_text([1.0, 1.0]))
    at_once = thermal(arguments, constants: "minus-zero", folder: "new")
    write_file("out/report.json", report_with_minus_zero)
    expect thermal(arguments, constants: "minus-zero") == at_once
    expect at_once.exit_code == 0 and saved_report() == saved_report("new")

    write_file("A.csv", (signed + growth).replace("-0.0", "0"))
    expect thermal(arguments, constants: "minus-zero") == at_once
  })
}

test "a range may be widened, but not narrowed past a load that was counted" with scenarios {
  with_tool(() => {
    write_file("T2.csv", stream_text([1.0, 1.8, 1.0]))
    expect row(thermal("T2.csv"), "T2").starts_with("stopped 2")
    widened = thermal("T2.csv", constants: "refitted")
    expect row(widened, "T2").starts_with("complete 4")
    expect thermal("T2.csv").stderr
      .starts_with("thermal: T2.csv: can't resume: line 3, interval 2: the load is outside")
  })
}

test "a range that was narrowed rejects every load outside it, counted or not" with scenarios {
  with_tool(() => {
    write_file("T2.csv", stream_text([1.0, 1.8, 1.9]))
    _ = thermal("T2.csv", constants: "refitted")
    write_file("T2.csv", stream_text([1.0, 1.8, 1.9, 1.0, 1.7]))
    outside = "the load is outside the unit's range"
    expect thermal("T2.csv").stderr.lines() == [
      "thermal: T2.csv: can't resume: line 3, interval 2: {outside} (1.8 isn't in 0.1 to 1.5)",
      "thermal: T2.csv: line 4, interval 3: {outside} (1.9 isn't in 0.1 to 1.5)",
      "thermal: T2.csv: line 6, interval 5: {outside} (1.7 isn't in 0.1 to 1.5)",
    ]
  })
}

test "a damaged report is refused and left as it is" with scenarios {
  (good, bad) = each(
    ("units", "unit"),
    (`"hot_spot": 110`, `"hot_spot": 80`),
    (`"resume_at": 5`, `"resume_at": 1`),
    (`"resume_at": 5`, `"resume_at": 4`),
    (`"aging_hours": 1.0`, `"aging_hours": 7.5`),
    (`"top_oil": 85`, `"top_oil": 84`),
    (`"complete"`, `"unfinished"`),
    (`"T1"`, `"T2"`),
    (`"crc32c": `, `"crc32c": 1`),
    (`"stet_version": 2,`, ""),
  )
  with_tool(() => {
    _ = thermal("T1.csv")
    damaged = saved_report().replace(good, bad)
    write_file("out/report.json", damaged)
    result = thermal("T1.csv")
    expect result.exit_code == 2 and result.stderr.contains("report.json is damaged")
    expect saved_report() == damaged
  })
}

test "a report that an earlier build saved is resumed" with scenarios {
  earlier = each(report_v1, report_v2)
  with_tool(() => {
    at_once = thermal("T1.csv", folder: "new")
    write_file("out/report.json", earlier)
    expect thermal("T1.csv") == at_once and saved_report() == saved_report("new")
    expect Thermal.step.calls.size == 4 + 2
  })
}

test "two runs at once act as if one ran after the other" with scenarios {
  second = each("T1.csv", "wave/T2.csv")
  with_tool(() => check_runs_at_once("T1.csv", second))
}

test "after a kill, a power loss or a failing disk, the next run reaches the same report"
    with scenarios {
  with_tool(() => {
    streams = "T1.csv wave/T2.csv"
    at_once = thermal(streams, folder: "new")
    write_file("T1.csv", stream_text([1.0, 2.5]))
    _ = thermal("T1.csv")
    write_file("T1.csv", stream_text([1.0, 1.0, 1.0, 1.0]))
    exit_code = simulate(() => thermal("--save-every 2 {streams}").exit_code)
    if exit_code == 0 { expect saved_report() == saved_report("new") }

    // Each of T1's intervals is a quarter of an hour at the normal rate.
    saved = saved_units()["T1"]
    expect saved.tally.counted() >= 1
      and saved.tally.aging_hours == aging.Hours.units(250_000_000) * saved.tally.counted()

    expect thermal(streams) == at_once and saved_report() == saved_report("new")
  })
}

test "a report that can't be saved ends the run with 3, and the earlier one is kept"
    with scenarios {
  with_tool(() => {
    _ = thermal("T1.csv")
    earlier = saved_report()
    scenarios.set_disk_fault(:full)
    result = thermal("--save-every {each(1, 100)} wave/T2.csv")
    expect result.exit_code == 3 and result.stdout == ""
    expect result.stderr.starts_with("thermal: the report wasn't saved: ")
    expect saved_report() == earlier
  })
}

test "aging that's too large stops its stream there, and later bad readings are still rejected"
    with scenarios {
  with_tool(() => {
    write_file("HUGE.csv", weather_text([(1.0, 30.0), (50.0, 30.0), (250.0, 30.0), (1.0, 1e5)]))
    result = thermal("HUGE.csv")
    expect result.stderr.lines() == [
      "thermal: HUGE.csv: line 3, interval 2: the aging is too large to count",
      "thermal: HUGE.csv: line 4, interval 3: the load is outside the unit's range (250 isn't in 0 to 100)",
      "thermal: HUGE.csv: line 5, interval 4: the ambient is outside the allowed range (100000 isn't in -60 to 60)",
    ]
    expect result.exit_code == 1 and row(result, "HUGE") == "stopped 2 0.250"
  })
}

test "finished work isn't stepped again" with scenarios {
  with_tool(() => {
    _ = thermal("--save-every 3 T1.csv wave/T2.csv")
    _ = thermal("T1.csv wave/T2.csv")
    expect Thermal.step.calls.size == 8
  })
}

test "a corrected unit is started over, and a mistyped one is removed" with scenarios {
  header =
    "unit  status    resume at  aging (h)  hottest interval          load  top oil  hot spot\n"
  b = "B     complete          2      3.870  2026-07-14T00:00:00.000Z   1.2    105.3     138.8\n"
  a = "A     complete          4      0.750  2026-07-14T00:00:00.000Z     1     85.0     110.0\n"
  aa = "AA    stopped           1      0.000\n"
  hourly_b =
    "B     complete          4     54.399  2026-07-14T01:00:00.000Z   1.3    108.0     146.0\n"
  with_tool(() => {
    write_file("out/report.json", report_with_999)
    write_file("A.csv", stream_text([1.0, 1.0, 1.0]))
    expect thermal("A.csv").stderr.contains("the report's total is from other readings")
    expect thermal("--forget A A.csv") == CommandResult { stdout: header + b + a + aa }

    expect thermal("--forget B --forget NOPE") == CommandResult {
      exit_code: 2,
      stderr: "thermal: can't forget NOPE: no entry in the report, and no stream in this run\n",
    }

    expect thermal("--forget AA") == CommandResult { stdout: header + b + a }
    expect saved_units().keys() == ["B", "A"]

    write_file("B.csv", weather_text([(1.2, 35.0), (1.3, 36.0), (1.1, 34.0)], minutes_apart: 60))
    expect thermal("--forget B --interval 1h B.csv")
      == CommandResult { stdout: header + hourly_b + a }
  })
}

test "a forgotten unit gets the entry that a new report would, even if its stream stops"
    with scenarios {
  (arguments, constants) = each(
    ("T1.csv", "refitted"),
    ("T1.csv", "without-t1"),
    ("--interval 1h T1.csv", "constants"),
    ("missing/T1.csv", "constants"),
  )
  with_tool(() => {
    _ = thermal("T1.csv")
    expect thermal("--forget T1 --forget T1 {arguments}", constants)
      == thermal(arguments, constants, folder: "new")
    expect saved_report() == saved_report("new")
  })
}

test "a unit may be forgotten if it has just a stream, or just an entry" with scenarios {
  with_tool(() => {
    expect row(thermal("--forget T1 T1.csv"), "T1") == "complete 5 1.000"
    expect thermal("--forget T1 --forget T1").exit_code == 0 and saved_units().is_empty()
    expect thermal("--forget T1").exit_code == 2
  })
}

test "a run that can't start forgets nothing" with scenarios {
  (arguments, constants, problem) = each(
    ("--forget T8 --forget T2 --forget T9 --forget T8 T1.csv", "constants", "forget T8, T2, T9: "),
    ("T1.csv wave/T1.csv", "constants", "more than one stream"),
    ("--interval 0s", "constants", "longer than 0s"),
    ("", "duplicate", "already declared"),
  )
  with_tool(() => {
    _ = thermal("T1.csv")
    earlier = saved_report()
    result = thermal("--forget T1 {arguments}", constants)
    expect result.exit_code == 2 and result.stdout == "" and result.stderr.contains(problem)
    expect saved_report() == earlier
  })
}

test "a unit isn't forgotten if the report can't be saved, and the run ends with 3" with scenarios {
  with_tool(() => {
    _ = thermal("T1.csv")
    earlier = saved_report()
    scenarios.set_disk_fault(:full)
    result = thermal(each("--forget T1", "--forget T1 T1.csv"))
    expect result.exit_code == 3 and result.stdout == "" and saved_report() == earlier
  })
}

test "a kill, a power loss or a failing disk never mixes a forgotten unit's totals" with scenarios {
  corrected = [1.2, 0.9, 1.1]
  with_tool(() => {
    _ = thermal("T1.csv wave/T2.csv")
    earlier = saved_units()

    // The tallies that a new report has after each of the corrected stream's intervals.
    new_tallies = List.filled_by(corrected.size + 1, count => {
      rejected = List.filled(corrected.size - count, 2.5)
      write_file("T1.csv", stream_text(corrected[..count] + rejected))
      _ = thermal("T1.csv", folder: "new")
      saved_units("new")["T1"].tally
    })

    exit_code = simulate(() => thermal("--forget T1 --save-every 1 T1.csv").exit_code)
    later = saved_units()
    expect later["T2"] == earlier["T2"]
    if exit_code == 0 { expect later["T1"] == saved_units("new")["T1"] }
    if later.get("T1") is some(entry) {
      expect entry == earlier["T1"] or new_tallies.has(entry.tally)
    }

    // Once the old entry is gone, a plain run finishes the work.
    again = if later.get("T1") == earlier["T1"] { "--forget T1 T1.csv" } else { "T1.csv" }
    expect thermal(again).exit_code == 0 and saved_units()["T1"] == saved_units("new")["T1"]
  })
}

test "a run that forgets a unit and another run act as if one ran after the other" with scenarios {
  second = each("T1.csv", "wave/T2.csv", "--forget T1")
  with_tool(() => {
    _ = thermal("T1.csv")
    check_runs_at_once("--forget T1", second)
  })
}

// The rest of this file compares any series of edits and runs with a plain model of the report.

// T1 is refitted in the second constants file, and T2's range is widened to take an overload.
table Transformer | unit_name: Str {
  t1              | "T1"
  t2              | "T2"
}

table Level | load: F64 {
  light     | 0.5
  heavy     | 1.2
  overload  | 1.8
  absurd    | 2.5
}

type FewMissing = Int where 0 <= it <= 2

type Action =
  | append(Transformer, List<Level>)
  | append_after_gap(Transformer, FewMissing, Level)
  | change(Transformer, u8, Level)
  | cut(Transformer)
  | drop_row(Transformer, u8)
  | set_fill_gaps(FewMissing)
  | swap_constants
  | run_one(Transformer)
  | run_both
  | forget(Transformer, and_run: Transformer?)

type Actions = List<Action> where it.size <= 12

data PlainUnit {
  in_file: List<F64?> = [],  // none for a row that the logger dropped
  counted: List<F64> = [],
  filled_gaps: List<Int> = [],  // the first interval of each
  constants: List<F64> = [],
  is_complete: Bool = false,
  was_resumed: Bool = false,
  has_entry: Bool = false,
}

fn PlainUnit.file(self) -> Text {
  var rows = List<(Int, F64, F64)>()
  for at, written in @in_file {
    if written is some(load) { rows.push((15 * at, load, 30.0)) }
  }

  timed_text(rows)
}

// Runs a unit as NOTES.md says.
fn PlainUnit.run(edit self, transformer: Transformer, is_refitted: Bool, fill_gaps: Int) {
  constants: List<F64> = match transformer {
    :t1 => [if is_refitted { 56.0 } else { 55.0 }, 25.0, 5.0, 0.8, 0.8, 180.0, 5.0]
    :t2 => [45.0, 35.0, 4.5, 0.9, 0.8, 150.0, 7.0]
  }

  max_load = if transformer is :t2 and not is_refitted { 1.5 } else { 2.0 }
  var good = List<F64>(), filled_gaps = List<Int>(), missing = 0, is_whole = true
  for written in @in_file {
    load = written else {
      missing += 1
      continue
    }

    if load > max_load or missing > fill_gaps or missing > 0 and good.size == 1 {
      is_whole = false
      break
    }

    if missing > 0 {
      filled_gaps.push(good.size + 1)
      from = good[good.size - 1]
      for step in 1..=missing {
        good.push(from + (load - from) * F64(step) / F64(missing + 1))
      }
    }

    good.push(load)
    missing = 0
  }

  // A first reading that's alone or is followed by a gap isn't counted, unless it already was.
  if good.size == 1 and (is_whole or missing > 0) {
    is_whole = false
    if @counted.is_empty() { good.clear() }
  }

  can_resume =
    @counted.is_empty() or @constants == constants and good.first_items(@counted.size) == @counted
  @has_entry = true
  @was_resumed = can_resume
  @is_complete = can_resume and is_whole
  if can_resume {
    @counted = good
    @filled_gaps = filled_gaps
    @constants = constants
  }
}

// Each counted interval's hot spot, by the standard's equations.
fn PlainUnit.hot_spots(self) -> List<F64> {
  [oil_rise, winding_rise, ratio, n, m, oil_minutes, winding_minutes] = @constants else return []
  var hot_spots = List<F64>(), oil = 0.0, winding = 0.0
  for at, load in @counted {
    final_oil = oil_rise * ((load * load * ratio + 1.0) / (ratio + 1.0)).pow(n)
    final_winding = winding_rise * load.pow(2.0 * m)
    if at == 0 { (oil, winding) = (final_oil, final_winding) }
    oil += (final_oil - oil) * (1.0 - (-15.0 / oil_minutes).exp())
    winding += (final_winding - winding) * (1.0 - (-15.0 / winding_minutes).exp())
    hot_spots.push(30.0 + oil + winding)
  }

  hot_spots
}

fn expect_entry(entry: report.Entry, plain: PlainUnit) {
  expect if plain.is_complete { entry.status is :complete } else { entry.status is :stopped(_) }
  expect entry.tally.resume_at == plain.counted.size + 1

  hot_spots = plain.hot_spots()
  hours = hot_spots.sum(hot_spot => 0.25 * (15_000.0 / 383.0 - 15_000.0 / (hot_spot + 273.0)).exp())
  found = F64(entry.tally.aging_hours.units) / 1e9
  expect (found - hours).abs() <= 1e-9 * (F64(hot_spots.size) + hours)

  expect (entry.tally.hottest is none) == hot_spots.is_empty()
  peak = entry.tally.hottest else return
  reading = test_readings(plain.counted)[peak.interval - 1]
  expect peak.time == reading.time and peak.load == reading.load
  expect (peak.temperatures.hot_spot - hot_spots[peak.interval - 1]).abs() < 1e-9
  expect hot_spots.all(hot_spot => hot_spot < peak.temperatures.hot_spot + 1e-9)
}

// Checks the rows that `--show intervals` printed for one unit.
fn expect_rows(rows: [List<Text>], entry: report.Entry, plain: PlainUnit) {
  hot_spots = plain.hot_spots()
  var total: aging.Hours = 0
  for at, cells in rows {
    expect cells[1] == "{at + 1}" and cells[3] == "{plain.counted[at]}"
    expect cells[6].to_float() is some(printed) and (printed - hot_spots[at]).abs() < 0.05 + 1e-9
    total += aging.Hours.read(cells[7]) else panic("the aging isn't a number")
  }

  expect total == entry.tally.aging_hours
}

// Returns the stream and the interval of each line that says that a gap was filled.
fn told_gaps(result: CommandResult) -> List<Text> {
  result.stderr.lines().filter(line => line.contains("filled")).map(line => {
    words = line.replace(":", "")
    "{words.words().list()[1]} {words.words().list()[5]}"
  })
}

type FewIntervals = Int where 1 <= it <= 5

test "after any edits and runs, the report and the rows agree with a plain model" (
  actions: Actions,
  save_every: FewIntervals,
  first_fill_gaps: FewMissing,
  is_shown: Bool,
) with scenarios {
  with_tool(() => {
    var units = List.filled(2, PlainUnit { in_file: [0.5, 1.2] }), is_refitted = false
    var fill_gaps = first_fill_gaps
    for action in [Action.run_both] + actions + [Action.run_both] {
      var named = List<Transformer>(), forgotten: Transformer? = none
      match action {
        :append(to, levels) => units[Int(to)].in_file += levels.map(level => some(level.load))
        :append_after_gap(to, missing, level) => {
          edit loads = units[Int(to)].in_file
          if loads.size > 0 { loads.grow_by(missing, none) }
          loads.push(level.load)
        }
        :change(which, at, level) => {
          edit loads = units[Int(which)].in_file
          if loads.size > 0 { loads[Int(at) % loads.size] = level.load }
        }
        :cut(which) => _ = units[Int(which)].in_file.pop()
        :drop_row(which, at) => {
          edit loads = units[Int(which)].in_file
          if loads.size > 1 { loads[1 + Int(at) % (loads.size - 1)] = none }
        }
        :set_fill_gaps(most) => fill_gaps = most
        :swap_constants => is_refitted = not is_refitted
        :run_one(which) => named = [which]
        :run_both => named = [:t1, :t2]
        :forget(which, and_run) => {
          forgotten = which
          if and_run is some(replayed) { named = [replayed] }
        }
      }

      if named.is_empty() and forgotten is none { continue }
      constants = if is_refitted { "refitted" } else { "constants" }
      var command = "--save-every {save_every}"
      if fill_gaps > 0 { command.add(" --fill-gaps {fill_gaps}") }
      if is_shown { command.add(" --show intervals") }
      if forgotten is some(which) {
        command.add(" --forget {which.unit_name}")
        if not units[Int(which)].has_entry and not named.has(which) {
          earlier = saved_report()
          streams = named.map(other => " {other.unit_name}.csv").join("")
          expect thermal(command + streams, constants).exit_code == 2 and saved_report() == earlier
          continue
        }

        units[Int(which)] = PlainUnit { in_file: units[Int(which)].in_file }
      }

      for which in named {
        write_file("{which.unit_name}.csv", units[Int(which)].file())
        command.add(" {which.unit_name}.csv")
        units[Int(which)].run(which, is_refitted, fill_gaps)
      }

      is_complete = named.all(which => units[Int(which)].is_complete)
      result = thermal(command, constants)
      expect result.exit_code == if is_complete { 0 } else { 1 }
      saved = saved_units()
      for which in Transformer.all {
        plain = units[Int(which)]
        expect saved.has(which.unit_name) == plain.has_entry
        if plain.has_entry { expect_entry(saved[which.unit_name], plain) }
      }

      resumed = named.filter(which => units[Int(which)].was_resumed)
      expect told_gaps(result) == resumed.flat_map(
        which => units[Int(which)].filled_gaps.map(first => "{which.unit_name}.csv {first}")
      )

      if not is_shown { continue }
      rows = csv.rows(result.stdout, ',')
      var next = 1
      for which in resumed {
        plain = units[Int(which)]
        own = rows[next..next + plain.counted.size]
        expect own.all(cells => cells[0] == which.unit_name)
        expect_rows(own, saved[which.unit_name], plain)
        next += own.size
      }

      expect next == rows.size
    }
  })
}
