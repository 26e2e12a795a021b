// These tests run the real main on a simulated machine, with the real library.
import server/scenarios { CommandResult, run_command, start_command, write_file }
import ./stream { stream_text }

const options = "--constants testdata/constants.txt"

// Runs a test's commands on a machine that has streams for two units.
fn with_tool(scene: fn()) {
  t1 = stream_text([1.0, 1.0, 1.0, 1.0])
  t2 = stream_text([0.8, 1.4, 1.5, 0.6])
  scenarios.run(main, autostart: false, files: [("T1.csv", t1), ("wave/T2.csv", t2)], scene)
}

fn thermal(arguments: Str) -> CommandResult { run_command("{options} {arguments}") }

// Returns the status, the resume point and the aging from a unit's row in the summary.
fn row(result: CommandResult, unit: Str) -> Text {
  line = result.stdout.lines().first_where(line => line.starts_with("{unit} ")) else return "no row"
  line.words().list()[1..4].join(" ")
}

test "the summary has each unit's total and its hottest interval, most aged first" with scenarios {
  with_tool(() => {
    expect thermal("T1.csv wave/T2.csv") == CommandResult {
      stdout: """
        unit  status    resume at  aging (h)  hottest interval          load  top oil  hot spot
        T2    complete          5      4.283  2026-07-14T00:30:00.000Z   1.5     71.5     137.2
        T1    complete          5      1.000  2026-07-14T00:00:00.000Z     1     85.0     110.0

        """,
    }
  })
}

test "each load out of range is rejected with its stream and position, and other streams go on"
    with scenarios {
  with_tool(() => {
    write_file("T1.csv", stream_text([1.0, 2.5, 1.0, -0.1]))
    result = thermal("T1.csv wave/T2.csv")
    expect result.exit_code == 1
      and result.stderr.lines() == [
        "thermal: T1.csv: line 3, interval 2: the load is outside the unit's range (2.5 isn't in 0 to 2)",
        "thermal: T1.csv: line 5, interval 4: the load is outside the unit's range (-0.1 isn't in 0 to 2)",
      ]
    expect row(result, "T1") == "stopped 2 0.250" and row(result, "T2").starts_with("complete 5")
  })
}

test "a damaged line stops its stream there" with scenarios {
  with_tool(() => {
    write_file("T1.csv", stream_text([1.0, 1.0]) + "\n2026-07-14T00:30:00Z,?,30\n")
    result = thermal("T1.csv")
    expect result.stderr == "thermal: T1.csv: line 5, interval 3: the load isn't a number\n"
    expect result.exit_code == 1 and row(result, "T1") == "stopped 3 0.500"
  })
}

test "the interval sets how long each reading lasts" with scenarios {
  with_tool(() => {
    write_file("T1.csv", "time,load,ambient\n2026-07-14T00:00:00Z,1,30\n2026-07-14T02:00:00Z,1,30")
    expect row(thermal("--interval 2h T1.csv"), "T1") == "complete 3 4.000"
  })
}

test "a stream with no file or no unit is shown as stopped" with scenarios {
  with_tool(() => {
    write_file("T9.csv", stream_text([1.0]))
    result = thermal("T2.csv T9.csv")
    expect result.exit_code == 1
      and result.stderr.lines() == [
        "thermal: T2.csv: no such file or folder",
        "thermal: T9.csv: the constants file has no unit named T9",
      ]
    expect row(result, each("T2", "T9")) == "stopped 1 0.000"
  })
}

test "a mistake in the command line or the constants ends the run with 2" with scenarios {
  with_tool(() => {
    expect thermal("").exit_code == 2 and thermal("--interval 0s T1.csv").exit_code == 2
    expect thermal("T1.csv wave/T1.csv")
      == CommandResult { exit_code: 2, stderr: "thermal: there's more than one stream for T1\n" }
    expect run_command("--constants testdata/duplicate.txt T1.csv") == CommandResult {
      exit_code: 2,
      stderr: "thermal: testdata/duplicate.txt: line 3: this unit is already declared\n",
    }
  })
}

test "a reader that goes away ends the tool with 141" with scenarios {
  with_tool(() => {
    process = start_command("{options} T1.csv")
    process.close_output()
    expect process.wait_for_exit(1m) == 141
  })
}
