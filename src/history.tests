import sim
import ./aging
import ./replay { FaultList, Faults, FaultyLibrary, replayed }
import ./testing/streams { Percent, loads_of, test_readings }
import ./thermal { Thermal, test_model, test_unit }

fn retraced(readings: [Reading], saved: Tally) -> List<Step> {
  retrace(test_model(), test_unit("T1"), 15m, readings, saved)
}

test "each counted interval is retraced as it was counted, and no later one is" (
  percents: List<Percent>,
  cut: u8,
) {
  readings = test_readings(loads_of(percents))
  saved = replayed(readings.first_items(cut))
  steps = retraced(readings, saved)
  expect steps.map(step => step.reading) == readings.first_items(cut)
  expect steps.sum(step => step.aging.units) == saved.aging_hours.units
  for at, step in steps {
    expect step.temperatures == replayed(readings[..at + 1]).latest
    expect step.aging == aging.during(15m, step.temperatures.hot_spot)
  }
}

test "intervals that don't add up to the saved total are refused" {
  saved = replayed(test_readings([1.0, each(0.999999, 1.000001)]))
  expect retraced(test_readings([1.0, 1.0]), saved) fails :other_total(0.5)
}

test "a crash changes no interval, and one that keeps coming back gives none" {
  readings = test_readings([0.9, 1.3, 1.0])
  (model, unit, saved) = (test_model(), test_unit("T1"), replayed(readings))
  calm = retraced(readings, saved)
  crash = each(replay.Fault.crashes_first, replay.Fault.crashes_after_stepping)
  sim.allow_panics(5)
  with Faults = FaultList { faults: [:works, crash, crash] }, Thermal = FaultyLibrary {} {
    expect retrace(model, unit, 15m, readings, saved) == calm
  }

  with Faults = FaultList { faults: [:works, crash, crash, crash] }, Thermal = FaultyLibrary {} {
    expect retrace(model, unit, 15m, readings, saved) fails :halted(:library_failed, 1)
  }
}
