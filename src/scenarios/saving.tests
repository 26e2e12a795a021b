// What the report holds, and how it stands up to damage, kills and other runs.
import json
import server/scenarios { write_file }
import ../aging
import ../testing/commands { check_runs_at_once, saved_report, saved_units, thermal, with_tool }
import ../testing/streams { stream_text }

test "the report has the total, the resume point and why a stream stopped" with scenarios {
  with_tool(() => {
    write_file("T1.csv", stream_text([1.0, 1.0, 2.5]))
    _ = thermal("T1.csv")
    saved = json.parse(saved_report())
    unit = saved.at("units").at("T1")
    expect unit.at("status").at("stopped").text().starts_with("T1.csv: line 4, interval 3: ")
    expect unit.at("tally").at("resume_at").int() == 3
    expect unit.at("tally").at("aging_hours").float() == 0.5
    expect unit.at("tally").at("hottest").at("temperatures").at("hot_spot").float() == 110.0
  })
}

test "a damaged report is refused and left as it is" with scenarios {
  (good, bad) = each(
    ("units", "unit"),
    (`"hot_spot": 110`, `"hot_spot": 80`),
    (`"resume_at": 5`, `"resume_at": 1`),
    (`"resume_at": 5`, `"resume_at": 4`),
    (`"aging_hours": 1.0`, `"aging_hours": 7.5`),
    (`"top_oil": 85`, `"top_oil": 84`),
    (`"complete"`, `"unfinished"`),
    (`"T1"`, `"T2"`),
    (`"crc32c": `, `"crc32c": 1`),
    (`"stet_version": 2,`, ""),
  )
  with_tool(() => {
    _ = thermal("T1.csv")
    damaged = saved_report().replace(good, bad)
    write_file("out/report.json", damaged)
    result = thermal("T1.csv")
    expect result.exit_code == 2 and result.stderr.contains("report.json is damaged")
    expect saved_report() == damaged
  })
}

test "a report that can't be saved ends the run with 3, and the earlier one is kept"
    with scenarios {
  with_tool(() => {
    _ = thermal("T1.csv")
    earlier = saved_report()
    scenarios.set_disk_fault(:full)
    result = thermal("--save-every {each(1, 100)} wave/T2.csv")
    expect result.exit_code == 3 and result.stdout == ""
    expect result.stderr.starts_with("thermal: the report wasn't saved: ")
    expect saved_report() == earlier
  })
}

test "after a kill, a power loss or a failing disk, the next run reaches the same report"
    with scenarios {
  with_tool(() => {
    streams = "T1.csv wave/T2.csv"
    at_once = thermal(streams, folder: "new")
    write_file("T1.csv", stream_text([1.0, 2.5]))
    _ = thermal("T1.csv")
    write_file("T1.csv", stream_text([1.0, 1.0, 1.0, 1.0]))
    exit_code = simulate(() => thermal("--save-every 2 {streams}").exit_code)
    if exit_code == 0 { expect saved_report() == saved_report("new") }

    // Each of T1's intervals is a quarter of an hour at the normal rate.
    saved = saved_units()["T1"]
    expect saved.tally.counted() >= 1
      and saved.tally.aging_hours == aging.Hours.units(250_000_000) * saved.tally.counted()

    expect thermal(streams) == at_once and saved_report() == saved_report("new")
  })
}

test "two runs at once act as if one ran after the other" with scenarios {
  second = each("T1.csv", "wave/T2.csv")
  with_tool(() => check_runs_at_once("T1.csv", second))
}
