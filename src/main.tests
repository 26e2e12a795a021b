// The command line, the summary and the exit codes. scenarios/ runs main on the other subjects.
import server/scenarios { CommandResult, start_command, write_file }
import ./testing/commands { command_line, row, thermal, with_tool }
import ./testing/streams { stream_text }

test "the summary has each unit's total and its hottest interval, most aged first" with scenarios {
  with_tool(() => {
    expect thermal("T1.csv wave/T2.csv") == CommandResult {
      stdout: """
        unit  status    resume at  aging (h)  hottest interval          load  top oil  hot spot
        T2    complete          5      4.283  2026-07-14T00:30:00.000Z   1.5     71.5     137.2
        T1    complete          5      1.000  2026-07-14T00:00:00.000Z     1     85.0     110.0

        """,
    }
  })
}

test "the interval sets how long each reading lasts" with scenarios {
  with_tool(() => {
    write_file("T1.csv", stream_text([1.0, 1.0], minutes_apart: 120))
    expect row(thermal("--interval 2h T1.csv"), "T1") == "complete 3 4.000"
  })
}

test "a stream with no file or no unit is shown as stopped" with scenarios {
  with_tool(() => {
    write_file("T9.csv", stream_text([1.0]))
    result = thermal("T2.csv T9.csv")
    expect result.exit_code == 1
      and result.stderr.lines() == [
        "thermal: T2.csv: no such file or folder",
        "thermal: T9.csv: the constants file has no unit named T9",
      ]
    expect row(result, each("T2", "T9")) == "stopped 1 0.000"
  })
}

test "a mistake in the command line or the constants ends the run with 2" with scenarios {
  with_tool(() => {
    expect thermal("").exit_code == 2 and thermal("--interval 0s T1.csv").exit_code == 2
    expect thermal("T1.csv wave/T1.csv")
      == CommandResult { exit_code: 2, stderr: "thermal: there's more than one stream for T1\n" }
    expect thermal("T1.csv", constants: "duplicate") == CommandResult {
      exit_code: 2,
      stderr: "thermal: testdata/duplicate.txt: line 3: this unit is already declared\n",
    }
  })
}

test "a reader that goes away ends the tool with 141" with scenarios {
  with_tool(() => {
    process = start_command(command_line("T1.csv"))
    process.close_output()
    expect process.wait_for_exit(1m) == 141
  })
}
