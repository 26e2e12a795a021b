// These tests run the real main, as those in scenarios/ do.
import tzdata
import server/scenarios { CommandResult, start_command, write_file }
import ./aging { Hours }
import ./testing/commands {
  check_runs_at_once, command_line, needs_second, saved_report, saved_units, thermal, with_tool,
}
import ./testing/old_reports { report_v1, report_v2, report_with_999 }
import ./testing/streams { stream_text, weather_text }

const intervals_header = "unit,interval,time,load,ambient,top_oil,hot_spot,aging_hours\n"

test "intervals come in the streams' order, up to the resume point, and include earlier runs'"
    with scenarios {
  with_tool(() => {
    mistyped = weather_text([(0.8, 28.0), (1.1, 29.0), (9.6, 29.0), (1.25, 30.5)])
    write_file("C,2.csv", mistyped)
    write_file("A.csv", weather_text([(1.0, 30.0), (1.2, 31.5), (0.9, 30.0)]))
    expect thermal("--show intervals C,2.csv A.csv") == CommandResult {
      exit_code: 1,
      stdout: """
        unit,interval,time,load,ambient,top_oil,hot_spot,aging_hours
        "C,2",1,2026-07-14T00:00:00+00:00,0.8,28,60.9,85.4,0.016929601
        "C,2",2,2026-07-14T00:15:00+00:00,1.1,29,62.8,101.6,0.104272355
        A,1,2026-07-14T00:00:00+00:00,1,30,85.0,110.0,0.250000000
        A,2,2026-07-14T00:15:00+00:00,1.2,31.5,86.3,119.4,0.638388473
        A,3,2026-07-14T00:30:00+00:00,0.9,30,85.7,107.4,0.191248868

        """,
      stderr: "thermal: C,2.csv: line 4, interval 3: the load is outside the unit's range (9.6 isn't in 0 to 1.5)\n",
    }

    write_file("C,2.csv", mistyped.replace("9.6", "0.96"))
    expect thermal("--show intervals --zone Asia/Kolkata C,2.csv") == CommandResult {
      stdout: """
        unit,interval,time,load,ambient,top_oil,hot_spot,aging_hours
        "C,2",1,2026-07-14T05:30:00+05:30,0.8,28,60.9,85.4,0.016929601
        "C,2",2,2026-07-14T05:45:00+05:30,1.1,29,62.8,101.6,0.104272355
        "C,2",3,2026-07-14T06:00:00+05:30,0.96,29,63.6,97.1,0.063822457
        "C,2",4,2026-07-14T06:15:00+05:30,1.25,30.5,66.5,114.5,0.395919248

        """,
    }
  })
}

test "a total that can't be resumed gets no rows, and other units get theirs" with scenarios {
  with_tool(() => {
    write_file("out/report.json", report_with_999)
    write_file("A.csv", weather_text([(1.0, 30.0), (1.0, 999.0), (1.0, 30.0)]))
    write_file("B.csv", weather_text([(1.2, 35.0), (1.1, 35.0), (1.0, 34.0)]))
    expect thermal("--show intervals A.csv B.csv") == CommandResult {
      exit_code: 1,
      stdout: """
        unit,interval,time,load,ambient,top_oil,hot_spot,aging_hours
        B,1,2026-07-14T00:00:00+00:00,1.2,35,105.3,138.8,3.870307920
        B,2,2026-07-14T00:15:00+00:00,1.1,35,104.7,134.0,2.526809537
        B,3,2026-07-14T00:30:00+00:00,1,34,103.5,128.7,1.543142101

        """,
      stderr: "thermal: A.csv: can't resume: line 3, interval 2: the ambient is outside the allowed range (999 isn't in -60 to 60)\n",
    }
  })
}

test "whatever keeps a total from being resumed, the unit gets the usual message and no rows"
    with scenarios {
  (arguments, constants) = each(
    ("changed/T1.csv", "constants"),
    ("short/T1.csv", "constants"),
    ("missing/T1.csv", "constants"),
    ("--interval 5m T1.csv", "constants"),
    ("T1.csv", "refitted"),
    ("T1.csv", "without-t1"),
  )
  with_tool(() => {
    _ = thermal("T1.csv")
    write_file("changed/T1.csv", stream_text([1.0, 1.0, 1.0, 1.1]))
    write_file("short/T1.csv", stream_text([1.0, 1.0]))
    result = thermal("--show intervals {arguments}", constants)
    expect result.exit_code == 1 and result.stderr.contains("T1.csv: ")
    expect result == CommandResult { ..thermal(arguments, constants), stdout: intervals_header }
  })
}

test "a report that an earlier build saved has all its rows" with scenarios {
  earlier = each(report_v1, report_v2)
  with_tool(() => {
    at_once = thermal("--show intervals T1.csv", folder: "new")
    write_file("out/report.json", earlier)
    expect thermal("--show intervals T1.csv") == at_once and at_once.stdout.lines().size == 5
  })
}

test "a unit whose rows wouldn't add up to its total gets none, and keeps its total"
    with scenarios {
  with_tool(() => {
    for folder in ["out", "plain"] {
      write_file("{folder}/report.json", report_v1.replace("0.500000000", "0.500000001"))
    }

    expect thermal("--show intervals T1.csv wave/T2.csv") == CommandResult {
      exit_code: 1,
      stdout: thermal("--show intervals wave/T2.csv").stdout,
      stderr: "thermal: T1.csv: no rows: they'd add up to 1.000000000 hours, but the report has 1.000000001\n",
    }

    plain = thermal("T1.csv wave/T2.csv", folder: "plain")
    expect plain.exit_code == 0 and saved_report() == saved_report("plain")
  })
}

test "a unit with a time that can't be written in the zone gets no rows" with scenarios {
  with_tool(() => {
    write_file("T1.csv", stream_text([1.0, 1.0], start: "9999-12-31T14:45:00Z"))
    expect thermal("--show intervals T1.csv").exit_code == 0
    expect thermal("--show intervals --zone Asia/Tokyo T1.csv") == CommandResult {
      exit_code: 1,
      stdout: intervals_header,
      stderr: "thermal: T1.csv: no rows: line 3, interval 2: its time in --zone is outside the years 0 to 9999\n",
    }
  })
}

test "with no stream, or nothing counted, there's just the header" with scenarios {
  with_tool(() => {
    _ = thermal("T1.csv wave/T2.csv")
    write_file("T1.csv", stream_text([]))
    expect thermal("--show intervals --forget T1 {each("", "T1.csv")}")
      == CommandResult { stdout: intervals_header }
  })
}

test "a bad setting ends the run with 2, before anything is forgotten or counted" with scenarios {
  (arguments, message) = each(
    ("--show weeks", `--show: "weeks" isn't one of intervals, days, spells`),
    ("--show days --hot-spot-limit nan", `--hot-spot-limit: "nan" isn't a finite number`),
    ("--show days --top-oil-limit 1e999", `--top-oil-limit: "1e999" isn't a finite number`),
    ("--top-oil-limit 105C", `--top-oil-limit: "105C" isn't a finite number`),
    (
      "--show intervals --zone America/Nowhere",
      `--zone: "America/Nowhere" isn't a known time zone`,
    ),
    ("--zone ../UTC", `--zone: "../UTC" isn't a known time zone`),
  )
  with_tool(() => {
    _ = thermal("T1.csv")
    earlier = saved_report()
    expect thermal("--forget T1 {arguments} wave/T2.csv")
      == CommandResult { exit_code: 2, stderr: "thermal: {message}\n" }
    expect saved_report() == earlier
  })
}

test "no rows are printed if the report can't be saved" with scenarios {
  with_tool(() => {
    _ = thermal("T1.csv")
    scenarios.set_disk_fault(:full)
    result = thermal("--show intervals T1.csv wave/T2.csv")
    expect result.exit_code == 3 and result.stdout == ""
  })
}

test "a reader that goes away doesn't cost the report" with scenarios {
  with_tool(() => {
    _ = thermal("T1.csv wave/T2.csv", folder: "plain")
    process = start_command(command_line("--show intervals T1.csv wave/T2.csv"))
    process.close_output()
    expect process.wait_for_exit(1m) == 141 and saved_report() == saved_report("plain")
  })
}

// Hourly streams for H and O, across the night when California's clocks go back.
fn write_autumn_streams() {
  h = [
    (1.0, 30.0),
    (1.25, 30.0),
    (1.3, 29.0),
    (1.25, 29.0),
    (1.2, 28.0),
    (0.7, 28.0),
    (0.6, 27.0),
    (0.6, 27.0),
    (0.6, 27.0),
    (0.7, 28.0),
    (0.8, 29.0),
    (0.8, 30.0),
    (0.9, 31.0),
    (0.9, 32.0),
    (1.0, 33.0),
    (1.0, 34.0),
    (1.05, 35.0),
    (1.4, 36.0),
    (0.9, 36.0),
    (0.9, 35.0),
    (0.8, 34.0),
    (0.8, 33.0),
    (0.8, 32.0),
    (0.9, 31.0),
    (1.0, 31.0),
    (1.1, 30.0),
    (1.3, 30.0),
    (1.3, 30.0),
  ]
  o = [(1.0, 38.0), (1.1, 40.0), (1.1, 40.0), (0.8, 36.0), (0.7, 34.0)]
  start = "2026-11-01T05:00:00Z"
  write_file("H.csv", weather_text(h, minutes_apart: 60, start: start))
  write_file("O.csv", weather_text(o, minutes_apart: 60, start: start))
}

test "days are those of the zone, and one has 25 hours" with scenarios {
  with_tool(() => {
    write_autumn_streams()
    expect thermal("--interval 1h --show days --zone America/Los_Angeles H.csv O.csv")
      == CommandResult {
        stdout: """
          unit,day,hours,hours_over,aging_hours,life_percent,max_top_oil,max_hot_spot
          H,2026-10-31,2.000,1.000,5.919938107,0.003289,90.5,126.2
          H,2026-11-01,25.000,5.000,58.561601268,0.032534,97.9,138.6
          H,2026-11-02,1.000,1.000,10.410975239,0.005784,96.3,134.4
          O,2026-10-31,2.000,1.000,2.521541101,0.001401,107.8,114.8
          O,2026-11-01,3.000,1.000,2.856383761,0.001587,110.7,117.7

          """,
      }

    refused = thermal("--interval 1h --forget O --show days --zone America/Nowhere H.csv")
    expect refused.exit_code == 2 and refused.stdout == "" and refused.stderr.contains("Nowhere")

    // Without --show, the other settings change nothing.
    settings = each("", "--zone Asia/Tokyo --hot-spot-limit -5 --top-oil-limit 0")
    expect thermal("--interval 1h {settings} H.csv") == CommandResult {
      stdout: """
        unit  status    resume at  aging (h)  hottest interval          load  top oil  hot spot
        H     complete         29     74.893  2026-11-01T22:00:00.000Z   1.4     95.7     138.6
        O     complete          6      5.378  2026-11-01T07:00:00.000Z   1.1    110.7     117.7

        """,
    }
  })
}

test "hours and percents are rounded once, with a half going up" {
  expect hours(1, 20m) == 0.333 and hours(2, 20m) == 0.667 and hours(3, 20m) == 1
  expect hours(0, 1h) == 0 and hours(1, 9s) == 0.003
  expect life_percent(180_000) == 100 and life_percent(0.0009) == 0.000001
  expect life_percent(0.000899999) == 0 and life_percent(9_000_000_000) == 5_000_000
}

test "spells cross midnight and clock changes, and the limits may change between runs"
    with scenarios {
  with_tool(() => {
    write_autumn_streams()
    spells = "--interval 1h --show spells H.csv O.csv"
    expect thermal("{spells} --zone America/Los_Angeles") == CommandResult {
      stdout: """
        unit,start,end,hours,aging_hours,max_top_oil,max_hot_spot
        H,2026-10-31T23:00:00-07:00,2026-11-01T02:00:00-08:00,4.000,31.900147631,97.9,133.4
        H,2026-11-01T14:00:00-08:00,2026-11-01T15:00:00-08:00,1.000,15.139382418,95.7,138.6
        H,2026-11-01T23:00:00-08:00,,2.000,17.068560025,96.3,134.4
        O,2026-10-31T23:00:00-07:00,2026-11-01T01:00:00-07:00,2.000,3.776558426,110.7,117.7

        """,
    }

    expect thermal("{spells} --hot-spot-limit 133.4 --top-oil-limit 115") == CommandResult {
      stdout: """
        unit,start,end,hours,aging_hours,max_top_oil,max_hot_spot
        H,2026-11-01T22:00:00+00:00,2026-11-01T23:00:00+00:00,1.000,15.139382418,95.7,138.6
        H,2026-11-02T08:00:00+00:00,,1.000,10.410975239,96.3,134.4

        """,
    }
  })
}

test "a spell has no end where its stream stopped, and goes on once that's resumed" with scenarios {
  header = "unit,start,end,hours,aging_hours,max_top_oil,max_hot_spot\n"
  spells = "--show spells --hot-spot-limit 109.9 T1.csv"
  with_tool(() => {
    write_file("T1.csv", stream_text([1.0, 1.0, 2.5, 0.5]))
    expect thermal(spells).stdout
      == header + "T1,2026-07-14T00:00:00+00:00,,0.500,0.500000000,85.0,110.0\n"

    write_file("T1.csv", stream_text([1.0, 1.0, 1.0, 0.5]))
    expect thermal(spells).stdout
      == header
        + "T1,2026-07-14T00:00:00+00:00,2026-07-14T00:45:00+00:00,0.750,0.750000000,85.0,110.0\n"
  })
}

// With no load, A's oil is about 14.06 degrees above the ambient.
type Hundredths = Int where -1425 <= it <= -1395

test "the summary and every view print a temperature near zero to the nearest tenth" (
  ambient: Hundredths,
) with scenarios {
  (view, size) = each(("", 2), ("--show intervals", 3), ("--show days", 2), ("--show spells", 2))
  with_tool(() => {
    write_file("A.csv", weather_text(List.filled(2, (0.0, F64(ambient) / 100.0))))
    printed = thermal("{view} --top-oil-limit -1 A.csv").stdout.replace(",", " ")
    peak = saved_units()["A"].tally.hottest else panic("two intervals were counted")
    nearest = (peak.temperatures.top_oil * 10.0).round().to_int() else panic("it's near zero")
    expected = if nearest < 0 { "-{tenths(-nearest)}" } else { tenths(nearest) }
    expect printed.lines()[1].words().list().last_items(size)[..2].all(cell => cell == expected)
  })
}

test "after a kill, a power loss or a failing disk, the rows and the report are the same"
    with scenarios {
  arguments = "--save-every 2 --show {each(View.all).name} T1.csv wave/T2.csv"
  with_tool(() => {
    at_once = thermal(arguments, folder: "new")
    _ = thermal("T1.csv wave/T2.csv", folder: "plain")
    rough = simulate(() => thermal(arguments))
    if rough.exit_code == 0 { expect rough == at_once }
    expect thermal(arguments) == at_once and saved_report() == saved_report("plain")
  })
}

test "a run that shows a unit and another run act as if one ran after the other" with scenarios {
  second = each("--show spells wave/T2.csv", "--forget T1")
  with_tool(() => {
    _ = thermal("T1.csv")
    check_runs_at_once("--show days T1.csv", second)
  })
}

// The rest of this file works days and spells out from the printed intervals, as a user could.

// A temperature is in tenths of a degree.
data PlainRow { time: Text, top_oil: Int, hot_spot: Int, aging: Hours, is_over: Bool }

fn plain_rows(printed: Str, top_oil_limit: Int, hot_spot_limit: Int) -> List<PlainRow> {
  printed.lines()[1..].map(line => {
    cells = line.split(',').list()
    top_oil = cells[5].replace(".", "").to_int() else panic("the top oil isn't a number")
    hot_spot = cells[6].replace(".", "").to_int() else panic("the hot spot isn't a number")
    PlainRow {
      time: cells[2],
      top_oil,
      hot_spot,
      aging: Hours.read(cells[7]) else panic("the aging isn't a number"),
      is_over: top_oil > top_oil_limit or hot_spot > hot_spot_limit,
    }
  })
}

fn tenths(count: Int) -> Text { "{count / 10}.{count % 10}" }

fn plain_maximums(rows: [PlainRow]) -> Text {
  top_oil = rows.map(row => row.top_oil).max() else panic("there are no rows")
  hot_spot = rows.map(row => row.hot_spot).max() else panic("there are no rows")
  "{tenths(top_oil)},{tenths(hot_spot)}"
}

fn plain_days(rows: [PlainRow], hours_each: Int) -> Text {
  var text = "unit,day,hours,hours_over,aging_hours,life_percent,max_top_oil,max_hot_spot\n"
  for day in Set.of(rows.map(row => copy row.time[..10])).keys().sorted() {
    own = rows.filter(row => row.time.starts_with(day))
    lengths = "{own.size * hours_each}.000,{own.count(row => row.is_over) * hours_each}.000"
    total = own.sum(row => row.aging)
    millionths = (total.units + 900_000) / 1_800_000
    percent = "{millionths / 1_000_000}.{(millionths % 1_000_000).zero_pad(6)}"
    text.add("T1,{day},{lengths},{total},{percent},{plain_maximums(own)}\n")
  }

  text
}

fn plain_spells(rows: [PlainRow], hours_each: Int) -> Text {
  var text = "unit,start,end,hours,aging_hours,max_top_oil,max_hot_spot\n"
  for at, first in rows {
    if not first.is_over or at > 0 and rows[at - 1].is_over { continue }
    size = rows[at..].find_where(row => not row.is_over) else rows.size - at
    own = rows[at..at + size]
    end = if at + size < rows.size { rows[at + size].time } else { "" }
    total = own.sum(row => row.aging)
    text.add("T1,{first.time},{end},{size * hours_each}.000,{total},{plain_maximums(own)}\n")
  }

  text
}

type LoadTenths = Int where 5 <= it <= 15
type WholeHours = Int where 1 <= it <= 30

test "days and spells agree with the intervals, wherever a run was resumed" (
  load_tenths: List<LoadTenths>,
  hours_each: WholeHours,
  zone_number: u16,
  cut: u8,
  oil_row: u8,
  hot_spot_row: u8,
) with scenarios {
  zones = tzdata.names()
  zone = zones[Int(zone_number) % zones.size]
  settings = "--interval {hours_each}h --zone {zone} T1.csv"
  start = "2026-10-31T20:00:00Z"
  loads = load_tenths.map(count => F64(count) / 10.0)
  with_tool(() => {
    write_file("T1.csv", stream_text(loads.first_items(cut), 60 * hours_each, start))
    _ = thermal(settings)
    write_file("T1.csv", stream_text(loads, 60 * hours_each, start))
    is_lone = loads.size == 1
    ending = if is_lone {
      CommandResult { exit_code: 1, stderr: "thermal: T1.csv: line 2, {needs_second}\n" }
    } else {
      CommandResult {}
    }

    printed = thermal("--show intervals {settings}").stdout

    // Each limit is some row's own temperature, so that there are ties.
    unmarked = plain_rows(printed, 0, 0)
    expect unmarked.size == if is_lone { 0 } else { loads.size }
    oil_limit = unmarked.get(Int(oil_row) % (loads.size + 1))?.top_oil else 1050
    hot_spot_limit = unmarked.get(Int(hot_spot_row) % (loads.size + 1))?.hot_spot else 1200
    limits = "--top-oil-limit {tenths(oil_limit)} --hot-spot-limit {tenths(hot_spot_limit)}"

    rows = plain_rows(printed, oil_limit, hot_spot_limit)
    expect rows.sum(row => row.aging) == saved_units()["T1"].tally.aging_hours
    expect thermal("--show days {limits} {settings}")
      == CommandResult { ..ending, stdout: plain_days(rows, hours_each) }
    expect thermal("--show spells {limits} {settings}")
      == CommandResult { ..ending, stdout: plain_spells(rows, hours_each) }
  })
}
