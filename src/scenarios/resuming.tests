// When a total is resumed, and when it's only kept.
import server/scenarios { CommandResult, write_file }
import ../thermal as library { Thermal }
import ../testing/commands { row, saved_report, thermal, with_tool }
import ../testing/streams { Percent, loads_of, stream_text, weather_text }

test "a stream that's mended or has grown ends as if it had been replayed at once" (
  percents: List<Percent>,
  cut: u8,
  is_rejected: Bool,
) with scenarios {
  loads = loads_of(percents)
  var first_loads = copy loads[..Int(cut) % (loads.size + 1)]
  if is_rejected { first_loads += [7.0, 1.0] }
  with_tool(() => {
    write_file("T1.csv", stream_text(first_loads))
    expect thermal("T1.csv").exit_code == if is_rejected or first_loads.size == 1 { 1 } else { 0 }
    write_file("T1.csv", stream_text(loads))

    // A first reading that was counted stays so, though a new report wouldn't count it by itself.
    if loads.size == 1 and first_loads.size == 3 {
      expect row(thermal("T1.csv"), "T1").starts_with("stopped 2 ")
      write_file("T1.csv", stream_text(loads + [1.0]))
    }

    at_once = thermal("T1.csv", folder: "new")
    for _ in 0..2 {
      expect thermal("T1.csv") == at_once and saved_report() == saved_report("new")
    }
  })
}

test "finished work isn't stepped again" with scenarios {
  with_tool(() => {
    _ = thermal("--save-every 3 T1.csv wave/T2.csv")
    _ = thermal("T1.csv wave/T2.csv")
    expect Thermal.step.calls.size == 8
  })
}

test "a unit that isn't named keeps its entry" with scenarios {
  with_tool(() => {
    _ = thermal("T1.csv")
    expect row(thermal("wave/T2.csv"), "T1") == "complete 5 1.000"
  })
}

test "a total isn't continued with other readings, constants or intervals" with scenarios {
  whole = stream_text([1.0, 1.0, 1.0, 1.0])
  is_from = "the report's total is from"
  (option, constants, text, obstacle) = each(
    ("", "constants", stream_text([1.0, 1.1, 1.0, 1.0, 1.0]), "{is_from} other readings"),
    ("", "constants", stream_text([1.0, 1.0]), "{is_from} other readings"),
    ("", "constants", whole.replace(",1,", ",x,"), "line 2, interval 1: the load isn't a number"),
    ("--interval 5m", "constants", whole, "{is_from} another --interval"),
    ("", "refitted", whole, "{is_from} other constants"),
  )
  with_tool(() => {
    first = thermal("T1.csv")
    write_file("T1.csv", text)
    result = thermal("{option} T1.csv", constants)
    expect result.exit_code == 1 and result.stderr == "thermal: T1.csv: can't resume: {obstacle}\n"
    expect row(result, "T1") == "stopped 5 1.000"

    write_file("T1.csv", whole)
    expect thermal("T1.csv") == first
  })
}

test "minus zero is the same reading as zero, and no temperature is printed as it" with scenarios {
  with_tool(() => {
    write_file(
      "A.csv",
      """
        time,load,ambient
        2026-07-14T00:00:00Z,1,-0.0
        2026-07-14T00:15:00Z,-0.0,0
        2026-07-14T00:30:00Z,9.6,0.5

        """,
    )
    write_file("B.csv", weather_text([(0.0, -14.09), (0.0, -14.09)]))
    summary = thermal("A.csv B.csv").stdout
    write_file(
      "A.csv",
      """
        time,load,ambient
        2026-07-14T00:00:00Z,1,0
        2026-07-14T00:15:00Z,0,-0.0
        2026-07-14T00:30:00Z,0.96,0.5

        """,
    )
    expect thermal("--show intervals A.csv B.csv") == CommandResult {
      stdout: """
        unit,interval,time,load,ambient,top_oil,hot_spot,aging_hours
        A,1,2026-07-14T00:00:00+00:00,1,0,55.0,80.0,0.008962363
        A,2,2026-07-14T00:15:00+00:00,0,0,51.7,53.0,0.000264388
        A,3,2026-07-14T00:30:00+00:00,0.96,0.5,51.8,74.1,0.004361498
        B,1,2026-07-14T00:00:00+00:00,0,-14.09,0.0,0.0,0.000000035
        B,2,2026-07-14T00:15:00+00:00,0,-14.09,0.0,0.0,0.000000035

        """,
    }

    expect summary == """
      unit  status    resume at  aging (h)  hottest interval          load  top oil  hot spot
      A     stopped           3      0.009  2026-07-14T00:00:00.000Z     1     55.0      80.0
      B     complete          3      0.000  2026-07-14T00:00:00.000Z     0      0.0       0.0

      """
  })
}

test "a range may be widened, but not narrowed past a load that was counted" with scenarios {
  with_tool(() => {
    write_file("T2.csv", stream_text([1.0, 1.8, 1.0]))
    expect row(thermal("T2.csv"), "T2").starts_with("stopped 2")
    widened = thermal("T2.csv", constants: "refitted")
    expect row(widened, "T2").starts_with("complete 4")
    expect thermal("T2.csv").stderr
      .starts_with("thermal: T2.csv: can't resume: line 3, interval 2: the load is outside")
  })
}

test "a range that was narrowed rejects every load outside it, counted or not" with scenarios {
  with_tool(() => {
    write_file("T2.csv", stream_text([1.0, 1.8, 1.9]))
    _ = thermal("T2.csv", constants: "refitted")
    write_file("T2.csv", stream_text([1.0, 1.8, 1.9, 1.0, 1.7]))
    outside = "the load is outside the unit's range"
    expect thermal("T2.csv").stderr.lines() == [
      "thermal: T2.csv: can't resume: line 3, interval 2: {outside} (1.8 isn't in 0.1 to 1.5)",
      "thermal: T2.csv: line 4, interval 3: {outside} (1.9 isn't in 0.1 to 1.5)",
      "thermal: T2.csv: line 6, interval 5: {outside} (1.7 isn't in 0.1 to 1.5)",
    ]
  })
}
