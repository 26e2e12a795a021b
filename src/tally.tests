import ./testing/streams { test_readings }
import ./thermal { Celsius }

fn tally_of(readings: [Reading], hot_spots: [Celsius]) -> Tally {
  require hot_spots.size <= readings.size
  require every at, hot_spot in hot_spots { hot_spot >= 60.0 + F64(at) }

  var tally = Tally.new()
  for at, hot_spot in hot_spots {
    temperatures = Temperatures { top_oil: 60.0 + F64(at), hot_spot }
    tally.count(readings[at], Outcome { temperatures, aging: 0.1 })
  }

  tally
}

test "the peak is the first of the hottest intervals, with its own load and top oil" {
  readings = test_readings([0.5, 1.2, 1.1, 0.7])
  tally = tally_of(readings, [80.0, 120.0, 120.0, 90.0])
  temperatures = Temperatures { top_oil: 61.0, hot_spot: 120.0 }
  expect tally.hottest == Peak { interval: 2, time: readings[1].time, load: 1.2, temperatures }
  expect tally.latest == Temperatures { top_oil: 63.0, hot_spot: 90.0 }
  expect tally.resume_at == 5 and tally.aging_hours == 0.4
}

fn can_resume(tally: Tally, readings: [Reading]) -> Bool {
  tally.has_current_or_legacy_checksum(readings)
}

test "a stream may grow, but what was counted may not change" {
  readings = test_readings([0.5, 1.2])
  tally = tally_of(readings, [80.0, 120.0])
  expect can_resume(tally, readings) and can_resume(tally, test_readings([0.5, 1.2, 9.0]))
  expect can_resume(tally, [readings[0], Reading { ..readings[1], line: 40 }])

  expect not can_resume(tally, readings[..1])
  expect not can_resume(tally, test_readings([1.2, 0.5]))
  expect not can_resume(tally, [readings[0], Reading { ..readings[1], ambient: 31.0 }])
  expect not can_resume(tally, readings.map(reading => Reading {
    ..reading,
    time: reading.time + 24h,
  }))
}
