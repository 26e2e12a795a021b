// Lines that stop a stream, and first readings that nothing shows the interval of.
import csv
import server/scenarios { CommandResult, write_file }
import ../testing/commands { needs_second, row, thermal, with_tool }
import ../testing/streams { stream_text, weather_text }

test "a damaged line stops its stream there" with scenarios {
  with_tool(() => {
    write_file("T1.csv", stream_text([1.0, 1.0]) + "\n2026-07-14T00:30:00Z,?,30\n")
    result = thermal("T1.csv")
    expect result.stderr == "thermal: T1.csv: line 5, interval 3: the load isn't a number\n"
    expect result.exit_code == 1 and row(result, "T1") == "stopped 3 0.500"
  })
}

test "a line that's still being written isn't counted, and its stream goes on once it's whole"
    with scenarios {
  whole = stream_text([1.0, 1.0, 1.0, 1.0])
  with_tool(() => {
    write_file("T1.csv", whole.trim_suffix("0\n"))  // The last ambient, 30, is 3 so far.
    result = thermal("T1.csv")
    expect result.exit_code == 1 and row(result, "T1") == "stopped 4 0.750"
    expect result.stderr
      == "thermal: T1.csv: line 5, interval 4: it has no line break, so it may be cut short\n"

    write_file("T1.csv", whole)
    expect row(thermal("T1.csv"), "T1") == "complete 5 1.000"
  })
}

test "ditto marks stop a stream at the first, and other quotes still work" with scenarios {
  with_tool(() => {
    write_file(
      "A.csv",
      """
        time,load,ambient,note
        2026-07-14T00:00:00Z,1,30,
        2026-07-14T00:15:00Z,1,30,fans on
        2026-07-14T00:30:00Z,1,30,"
        2026-07-14T00:45:00Z,9.6,30,"

        """,
    )
    write_file(
      "B.csv",
      """
        time,load,ambient,note
        2026-07-14T00:00:00Z,0.75,30,
        2026-07-14T00:15:00Z,1,30,fans on
        2026-07-14T00:30:00Z,1,30,"
        2026-07-14T00:45:00Z,1.5,30,"
        2026-07-14T01:00:00Z,1,30,

        """,
    )
    write_file(
      "C.csv",
      """
        time,load,ambient,note
        2026-07-14T00:00:00Z,1,30,"fans on, both"
        2026-07-14T00:15:00Z,1.25,30,"6"" valve shut"
        2026-07-14T00:30:00Z,1,30,""

        """,
    )
    unclosed = csv.ErrorKind.unclosed_quote.message()
    expect thermal("--fill-gaps 2 A.csv B.csv C.csv") == CommandResult {
      exit_code: 1,
      stdout: """
        unit  status    resume at  aging (h)  hottest interval          load  top oil  hot spot
        C     complete          4      1.356  2026-07-14T00:15:00.000Z  1.25     86.6     121.7
        A     stopped           3      0.500  2026-07-14T00:00:00.000Z     1     85.0     110.0
        B     stopped           3      0.063  2026-07-14T00:15:00.000Z     1     69.9      94.4

        """,
      stderr: """
        thermal: A.csv: line 4, interval 3: {unclosed}
        thermal: B.csv: line 4, interval 3: {unclosed}

        """,
    }
  })
}

test "a run with the wrong interval counts nothing, so it can be run again" with scenarios {
  with_tool(() => {
    result = thermal("--interval 1m T1.csv")
    expect result.exit_code == 1 and row(result, "T1") == "stopped 1 0.000"
    expect result.stderr
      == "thermal: T1.csv: line 3, interval 2: this reading is 900s after the first, but --interval is 60s\n"
    expect row(thermal("T1.csv"), "T1") == "complete 5 1.000"
  })
}

test "a run with the wrong interval counts nothing, even if the second row is damaged"
    with scenarios {
  whole = stream_text([1.0, 1.0, 1.0, 1.0])
  with_tool(() => {
    write_file("T1.csv", whole.replace("00:15:00.000Z,1,", "00:15:00.000Z,,"))
    result = thermal("--interval 1m T1.csv")
    expect result.stderr == "thermal: T1.csv: line 3, interval 2: the load isn't a number\n"
    expect result.exit_code == 1 and row(result, "T1") == "stopped 1 0.000"

    write_file("T1.csv", whole)
    expect row(thermal("T1.csv"), "T1") == "complete 5 1.000"
  })
}

test "a lone row counts nothing, so its stream goes on at the right interval" with scenarios {
  with_tool(() => {
    write_file("A.csv", stream_text([1.0]))
    expect thermal("A.csv") == CommandResult {
      exit_code: 1,
      stdout: """
        unit  status   resume at  aging (h)  hottest interval  load  top oil  hot spot
        A     stopped          1      0.000

        """,
      stderr: "thermal: A.csv: line 2, {needs_second}\n",
    }

    write_file("A.csv", stream_text([1.0, 1.0], minutes_apart: 60))
    expect thermal("--interval 1h A.csv") == CommandResult {
      stdout: """
        unit  status    resume at  aging (h)  hottest interval          load  top oil  hot spot
        A     complete          3      2.000  2026-07-14T00:00:00.000Z     1     85.0     110.0

        """,
    }
  })
}

test "a spreadsheet's export goes on once its last row ends, and the other entries are kept"
    with scenarios {
  unended = [
    "\u{feff}ambient,note,time,load",
    "",
    "31,ok,2026-07-13T17:00:00-07:00,0.9",
    "32.5,ok,2026-07-13T17:15:00-07:00,1.25",
    "33,ok,2026-07-13T17:30:00-07:00,1.1",
    "34,ok,2026-07-13T17:45:00-07:00,1.4",
  ].join("\r\n")
  with_tool(() => {
    write_file("wave/A.csv", unended)
    write_file("B.csv", stream_text([]))
    write_file("X.csv", weather_text([(0.9, 31.0), (1.25, 32.5), (1.1, 33.0), (1.4, 34.0)]))
    expect thermal("wave/A.csv B.csv C.csv X.csv") == CommandResult {
      exit_code: 1,
      stdout: """
        unit  status    resume at  aging (h)  hottest interval          load  top oil  hot spot
        A     stopped           4      0.860  2026-07-14T00:15:00.000Z  1.25     81.3     116.3
        B     complete          1      0.000
        C     stopped           1      0.000
        X     stopped           1      0.000

        """,
      stderr: """
        thermal: wave/A.csv: line 6, interval 4: it has no line break, so it may be cut short
        thermal: C.csv: no such file or folder
        thermal: X.csv: the constants file has no unit named X

        """,
    }

    write_file("wave/A.csv", unended + "\r\n")
    expect thermal("wave/A.csv") == CommandResult {
      stdout: """
        unit  status    resume at  aging (h)  hottest interval          load  top oil  hot spot
        A     complete          5      2.269  2026-07-14T00:45:00.000Z   1.4     85.5     127.7
        B     complete          1      0.000
        C     stopped           1      0.000
        X     stopped           1      0.000

        """,
    }
  })
}
