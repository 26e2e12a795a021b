// Loads and ambients that are out of range.
import server/scenarios { CommandResult, write_file }
import ../replay
import ../stream
import ../testing/commands { needs_second, row, saved_units, thermal, with_tool }
import ../testing/streams { stream_text, weather_text }

test "each load out of range is rejected with its stream and position, and other streams go on"
    with scenarios {
  with_tool(() => {
    write_file("T1.csv", stream_text([1.0, 2.5, 1.0, -0.1]))
    result = thermal("T1.csv wave/T2.csv")
    expect result.exit_code == 1
      and result.stderr.lines() == [
        "thermal: T1.csv: line 3, interval 2: the load is outside the unit's range (2.5 isn't in 0 to 2)",
        "thermal: T1.csv: line 5, interval 4: the load is outside the unit's range (-0.1 isn't in 0 to 2)",
      ]
    expect row(result, "T1") == "stopped 2 0.250" and row(result, "T2").starts_with("complete 5")
  })
}

test "a logger's code for no data stops its stream, until the reading is mended" with scenarios {
  with_tool(() => {
    write_file("T1.csv", weather_text([(1.0, 30.0), (1.0, 999.0), (1.0, 30.0)]))
    result = thermal("T1.csv")
    expect row(result, "T1") == "stopped 2 0.250" and result.exit_code == 1
    expect result.stderr
      == "thermal: T1.csv: line 3, interval 2: the ambient is outside the allowed range (999 isn't in -60 to 60)\n"

    write_file("T1.csv", stream_text([1.0, 1.0, 1.0]))
    mended = thermal("T1.csv")
    expect row(mended, "T1") == "complete 4 0.750" and mended.exit_code == 0
  })
}

test "a stream in Fahrenheit counts nothing" with scenarios {
  with_tool(() => {
    write_file("T1.csv", weather_text(List.filled(3, (1.0, 86.0))))
    result = thermal("T1.csv")
    expect row(result, "T1") == "stopped 1 0.000" and result.exit_code == 1
  })
}

test "ambients are listed among the loads, and -999 is rejected like any other" with scenarios {
  with_tool(() => {
    write_file("A.csv", weather_text([(1.0, -60.0), (1.2, 60.0), (1.0, 60.1), (9.6, -60.1)]))
    write_file("B.csv", weather_text([(1.0, 30.0), (1.0, -999.0), (1.0, 30.0)]))
    expect thermal("A.csv B.csv") == CommandResult {
      exit_code: 1,
      stdout: """
        unit  status   resume at  aging (h)  hottest interval          load  top oil  hot spot
        B     stopped          2      0.250  2026-07-14T00:00:00.000Z     1     85.0     110.0
        A     stopped          3      0.000  2026-07-14T00:15:00.000Z   1.2      5.8      38.9

        """,
      stderr: """
        thermal: A.csv: line 4, interval 3: the ambient is outside the allowed range (60.1 isn't in -60 to 60)
        thermal: A.csv: line 5, interval 4: the load is outside the unit's range (9.6 isn't in 0 to 1.5)
        thermal: A.csv: line 5, interval 4: the ambient is outside the allowed range (-60.1 isn't in -60 to 60)
        thermal: B.csv: line 3, interval 2: the ambient is outside the allowed range (-999 isn't in -60 to 60)

        """,
    }
  })
}

test "whatever the ambients, each that's out of range is listed, and none is counted" (
  rows: List<(Bool, i8, F64?)>,
) with scenarios {
  weather = rows.map(
    ((is_overloaded, degrees, any_number)) => (
      if is_overloaded { 2.5 } else { 1.0 },
      if any_number is some(number) and number.is_finite() { number } else { F64(degrees) / 2.0 },
    )
  )

  var expected = List<Text>(), good_rows = 0
  for at, (load, ambient) in weather {
    place = "thermal: T1.csv: line {at + 2}, interval {at + 1}"
    if load > 2.0 {
      expected.push("{place}: the load is outside the unit's range (2.5 isn't in 0 to 2)")
    }

    if ambient.abs() > 60.0 {
      expected.push(
        "{place}: the ambient is outside the allowed range ({ambient} isn't in -60 to 60)"
      )
    }

    if expected.is_empty() { good_rows += 1 }
  }

  if weather.size == 1 and good_rows == 1 {
    expected.push("thermal: T1.csv: line 2, {needs_second}")
    good_rows = 0
  }

  with_tool(() => {
    write_file("T1.csv", weather_text(weather))
    result = thermal("T1.csv")
    expect result.stderr.lines().map(line => copy line) == expected
    expect result.exit_code == if expected.is_empty() { 0 } else { 1 }

    // The total is that of the rows before the first rejection, and it goes on from there.
    good = stream.parse(weather_text(weather[..good_rows]), 15m).readings
    expect saved_units()["T1"].tally == replay.replayed(good)
    write_file("T1.csv", weather_text(weather[..good_rows] + [(1.0, 30.0), (1.0, 30.0)]))
    expect row(thermal("T1.csv"), "T1").starts_with("complete {good_rows + 3} ")
  })
}

type Row = in_range | too_high | too_low | blank | with_a_quoted_note

test "each rejection has its own line and interval, wherever the report was saved" (
  rows: List<Row>,
  is_saved_often: Bool,
) with scenarios {
  var text = "time,load,ambient,note\n", interval = 1, expected = List<Text>()
  for kind in rows {
    if kind is :blank {
      text.add("\n")
      continue
    }

    load = match kind {
      :too_high => "2.01"
      :too_low => "-0.01"
      else => "1"
    }

    if load != "1" {
      expected.push(
        "thermal: T1.csv: line {text.count("\n") + 1}, interval {interval}: "
          + "the load is outside the unit's range ({load} isn't in 0 to 2)"
      )
    }

    note = if kind is :with_a_quoted_note { "\"a,b\"" } else { "" }
    text.add("{Moment.epoch() + 15m * interval},{load},30,{note}\n")
    interval += 1
  }

  if interval == 2
      and expected.is_empty()
      and rows.find_where(kind => kind is not :blank) is some(at) {
    expected.push("thermal: T1.csv: line {at + 2}, {needs_second}")
  }

  with_tool(() => {
    write_file("T1.csv", text)
    result = thermal(if is_saved_often { "--save-every 2 T1.csv" } else { "T1.csv" })
    expect result.stderr.lines().map(line => copy line) == expected
    expect result.exit_code == if expected.is_empty() { 0 } else { 1 }
  })
}

test "a lone row that's out of range is rejected, and a stream with no rows is complete"
    with scenarios {
  with_tool(() => {
    write_file("A.csv", weather_text([(9.6, 999.0)]))
    write_file("B.csv", stream_text([]))
    result = thermal("A.csv B.csv")
    expect result.stderr.lines() == [
      "thermal: A.csv: line 2, interval 1: the load is outside the unit's range (9.6 isn't in 0 to 1.5)",
      "thermal: A.csv: line 2, interval 1: the ambient is outside the allowed range (999 isn't in -60 to 60)",
    ]
    expect row(result, "A") == "stopped 1 0.000" and row(result, "B") == "complete 1 0.000"
  })
}

test "a first load that's out of range is rejected, whatever is wrong with the second row"
    with scenarios {
  (second_load, interval) = each((F64.infinity(), "15m"), (1.0, "1m"))
  with_tool(() => {
    write_file("T1.csv", stream_text([2.5, second_load]))
    expect thermal("--interval {interval} T1.csv").stderr
      .starts_with("thermal: T1.csv: line 2, interval 1: the load is outside")
  })
}

test "a first ambient that's out of range is rejected, whatever is wrong with the second row"
    with scenarios {
  (second_load, interval) = each((F64.infinity(), "15m"), (1.0, "1m"))
  with_tool(() => {
    write_file("T1.csv", weather_text([(1.0, -999.0), (second_load, 30.0)]))
    expect thermal("--interval {interval} T1.csv").stderr
      .starts_with("thermal: T1.csv: line 2, interval 1: the ambient is outside")
  })
}

test "aging that's too large stops its stream there, and later bad readings are still rejected"
    with scenarios {
  with_tool(() => {
    write_file("HUGE.csv", weather_text([(1.0, 30.0), (50.0, 30.0), (250.0, 30.0), (1.0, 1e5)]))
    result = thermal("HUGE.csv")
    expect result.stderr.lines() == [
      "thermal: HUGE.csv: line 3, interval 2: the aging is too large to count",
      "thermal: HUGE.csv: line 4, interval 3: the load is outside the unit's range (250 isn't in 0 to 100)",
      "thermal: HUGE.csv: line 5, interval 4: the ambient is outside the allowed range (100000 isn't in -60 to 60)",
    ]
    expect result.exit_code == 1 and row(result, "HUGE") == "stopped 2 0.250"
  })
}
