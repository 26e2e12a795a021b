// Runs that start from a report that an earlier build saved.
import server/scenarios { CommandResult, write_file }
import ../thermal as library { Thermal }
import ../testing/commands { needs_second, row, saved_report, saved_units, thermal, with_tool }
import ../testing/old_reports {
  report_v1, report_v2, report_with_999, report_with_lone_row, report_with_minus_zero,
  report_with_minus_zero_ambient,
}
import ../testing/streams { stream_text, weather_text }

test "a report that an earlier build saved is resumed" with scenarios {
  earlier = each(report_v1, report_v2)
  with_tool(() => {
    at_once = thermal("T1.csv", folder: "new")
    write_file("out/report.json", earlier)
    expect thermal("T1.csv") == at_once and saved_report() == saved_report("new")
    expect Thermal.step.calls.size == 4 + 2
  })
}

test "an earlier build's total of minus zeros is resumed, and then they may be rewritten"
    with scenarios {
  signed = """
    time,load,ambient
    2026-07-14T00:00:00Z,1,-0.0
    2026-07-14T00:15:00Z,-0.0,-0.0
    2026-07-14T00:45:00Z,0,-0.0

    """
  growth = each("", "2026-07-14T01:00:00Z,-0.0,1\n")
  arguments = "--fill-gaps 1 A.csv Z.csv"
  with_tool(() => {
    write_file("A.csv", signed + growth)
    write_file("Z.csv", stream_text([1.0, 1.0]))
    at_once = thermal(arguments, constants: "minus-zero", folder: "new")
    write_file("out/report.json", report_with_minus_zero)
    expect thermal(arguments, constants: "minus-zero") == at_once
    expect at_once.exit_code == 0 and saved_report() == saved_report("new")

    write_file("A.csv", (signed + growth).replace("-0.0", "0"))
    expect thermal(arguments, constants: "minus-zero") == at_once
  })
}

test "a total that already counts an impossible ambient is kept, and its unit stops"
    with scenarios {
  with_tool(() => {
    write_file("out/report.json", report_with_999)
    earlier = saved_units()["A"]
    write_file("A.csv", weather_text([(1.0, 30.0), (1.0, 999.0), (1.0, 30.0), (1.0, 86.0)]))
    result = thermal("A.csv")
    expect result.exit_code == 1 and row(result, "A") == "stopped 4 298.755"
    expect result.stderr.lines() == [
      "thermal: A.csv: can't resume: line 3, interval 2: the ambient is outside the allowed range (999 isn't in -60 to 60)",
      "thermal: A.csv: line 5, interval 4: the ambient is outside the allowed range (86 isn't in -60 to 60)",
    ]
    expect saved_units()["A"].tally == earlier.tally
  })
}

test "a total that already counts a lone row is kept, and goes on with the second" with scenarios {
  with_tool(() => {
    write_file("out/report.json", report_with_lone_row)
    earlier = saved_units()["A"].tally
    write_file("A.csv", stream_text([1.0]))
    result = thermal("A.csv")
    expect result.exit_code == 1 and result.stderr == "thermal: A.csv: line 2, {needs_second}\n"
    expect row(result, "A") == "stopped 2 0.250" and saved_units()["A"].tally == earlier

    write_file("A.csv", stream_text([1.0, 1.0]))
    expect row(thermal("A.csv"), "A") == "complete 3 0.500"
  })
}

test "once an earlier build's total is resumed, a constant of minus zero may be rewritten too"
    with scenarios {
  with_tool(() => {
    write_file("out/report.json", report_with_minus_zero_ambient)
    signed = weather_text([(1.25, 7.0), (1.5, 0.5), (1.5, 1.0)]).replace(",7\n", ",-0.0\n")
    write_file("A.csv", signed)
    write_file("Z.csv", weather_text([(1.0, 30.0), (1.1, 31.0)]))
    expect thermal("A.csv Z.csv", constants: "minus-zero") == CommandResult {
      stdout: """
        unit  status    resume at  aging (h)  hottest interval          load  top oil  hot spot
        A     complete          4      2.380  2026-07-14T00:30:00.000Z   1.5     78.0     125.8
        Z     complete          3      0.625  2026-07-14T00:15:00.000Z   1.1     85.1     114.0

        """,
    }

    write_file("A.csv", weather_text([(1.25, 0.0), (1.5, 0.5), (1.5, 1.0), (1.0, 2.0)]))
    write_file("Z.csv", weather_text([(1.0, 30.0), (1.1, 31.0), (1.2, 32.0)]))
    expect thermal("A.csv Z.csv") == CommandResult {
      stdout: """
        unit  status    resume at  aging (h)  hottest interval          load  top oil  hot spot
        A     complete          5      2.493  2026-07-14T00:30:00.000Z   1.5     78.0     125.8
        Z     complete          4      1.208  2026-07-14T00:30:00.000Z   1.2     85.2     118.5

        """,
    }
  })
}
