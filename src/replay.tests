import ./stream { test_readings }
import ./thermal { test_model, test_unit }

type Percent = Int where 0 <= it <= 200

fn replayed(readings: [Reading]) -> Tally {
  var tally = Tally.new()
  replay(test_model(), test_unit("T1"), 15m, readings, edit tally)
  tally
}

// T1's aging in hours, by the standard's equations, with none of the program's code.
fn plain_aging(loads: [F64]) -> F64 {
  var total = 0.0, oil = 0.0, winding = 0.0
  for at, load in loads {
    final_oil = 55.0 * ((load * load * 5.0 + 1.0) / 6.0).pow(0.8)
    final_winding = 25.0 * load.pow(1.6)
    if at == 0 { (oil, winding) = (final_oil, final_winding) }
    oil += (final_oil - oil) * (1.0 - (-15.0 / 180.0).exp())
    winding += (final_winding - winding) * (1.0 - (-15.0 / 5.0).exp())
    total += 0.25 * (15_000.0 / 383.0 - 15_000.0 / (30.0 + oil + winding + 273.0)).exp()
  }

  total
}

test "a day at rated load and 30 degrees uses a day of life" {
  tally = replayed(test_readings(List.filled(96, 1.0)))
  expect tally.aging_hours == 24 and tally.resume_at == 97
}

test "the total matches a plain model" (percents: List<Percent>) {
  loads = percents.map(percent => F64(percent) / 100.0)
  total = F64(replayed(test_readings(loads)).aging_hours.units) / 1e9
  expected = plain_aging(loads)
  expect (total - expected).abs() <= 1e-9 * (F64(loads.size) + expected)
}

test "stopping anywhere and going on gives the same tally" (percents: List<Percent>, cut: u8) {
  readings = test_readings(percents.map(percent => F64(percent) / 100.0))
  var tally = replayed(readings.first_items(cut))
  for _ in 0..2 {
    replay(test_model(), test_unit("T1"), 15m, readings, edit tally)
  }

  expect tally == replayed(readings)
}

test "both ends of the range are accepted, and a load just beyond either isn't" {
  readings = test_readings([0.0, 2.0, each(-1e-300, 2.0000000000000004, 1e300), 1.0])
  var tally = Tally.new()
  expect replay(test_model(), test_unit("T1"), 15m, readings, edit tally) fails :out_of_range
  expect tally == replayed(readings[..2])
}

test "aging that doesn't fit, alone or in the total, is refused" {
  (ambient, counted) = each((2000.0, 0), (630.0, 1))
  readings = test_readings([1.0, 1.0]).map(reading => Reading { ..reading, ambient })
  var tally = Tally.new()
  expect replay(test_model(), test_unit("T1"), 15m, readings, edit tally) fails :too_much_aging
  expect tally == replayed(readings[..counted])
}
