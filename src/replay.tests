import sim
import ./testing/streams { Percent, loads_of, test_readings, weather_text }
import ./thermal { test_model, test_unit }

pub fn replayed(readings: [Reading], unit_name: Str = "T1") -> Tally {
  var tally = Tally.new()
  replay(test_model(), test_unit(unit_name), 15m, readings, edit tally)
  tally
}

// T1's aging in hours, by the standard's equations, with none of the program's code.
fn plain_aging(loads: [F64]) -> F64 {
  var total = 0.0, oil = 0.0, winding = 0.0
  for at, load in loads {
    final_oil = 55.0 * ((load * load * 5.0 + 1.0) / 6.0).pow(0.8)
    final_winding = 25.0 * load.pow(1.6)
    if at == 0 { (oil, winding) = (final_oil, final_winding) }
    oil += (final_oil - oil) * (1.0 - (-15.0 / 180.0).exp())
    winding += (final_winding - winding) * (1.0 - (-15.0 / 5.0).exp())
    total += 0.25 * (15_000.0 / 383.0 - 15_000.0 / (30.0 + oil + winding + 273.0)).exp()
  }

  total
}

test "a day at rated load and 30 degrees uses a day of life" {
  tally = replayed(test_readings(List.filled(96, 1.0)))
  expect tally.aging_hours == 24 and tally.resume_at == 97
}

test "the total matches a plain model" (percents: List<Percent>) {
  loads = loads_of(percents)
  total = F64(replayed(test_readings(loads)).aging_hours.units) / 1e9
  expected = plain_aging(loads)
  expect (total - expected).abs() <= 1e-9 * (F64(loads.size) + expected)
}

test "stopping anywhere and going on gives the same tally" (percents: List<Percent>, cut: u8) {
  readings = test_readings(loads_of(percents))
  var tally = replayed(readings.first_items(cut))
  for _ in 0..2 {
    replay(test_model(), test_unit("T1"), 15m, readings, edit tally)
  }

  expect tally == replayed(readings)
}

test "both ends of the range are accepted, and a load just beyond either isn't" {
  readings = test_readings([0.0, 2.0, each(-1e-300, 2.0000000000000004, 1e300), 1.0])
  var tally = Tally.new()
  expect replay(test_model(), test_unit("T1"), 15m, readings, edit tally) fails :out_of_range
  expect tally == replayed(readings[..2])
}

test "ambients of -60 and 60 are accepted, and one just beyond either isn't" {
  beyond = each(-60.00000000000001, 60.00000000000001, -273.0, -999.0, 1e300)
  text = weather_text([(1.0, -60.0), (1.0, 60.0), (1.0, beyond), (1.0, 30.0)])
  readings = stream.parse(text, 15m).readings
  var tally = Tally.new()
  expect replay(test_model(), test_unit("T1"), 15m, readings, edit tally) fails :out_of_range
  expect tally == replayed(readings[..2])
}

test "aging that doesn't fit, alone or in the total, is refused" {
  (load, counted) = each((10.0, 0), (4.08, 1))
  readings = test_readings([load, load])
  var tally = Tally.new()
  expect replay(test_model(), test_unit("HUGE"), 15m, readings, edit tally) fails :too_much_aging
  expect tally == replayed(readings[..counted], "HUGE")
}

// What the next call of a faulty library does.
pub type Fault = works | crashes_first | crashes_after_stepping | swaps_temperatures

// This is apart from the library, since a panic while a shared value is edited would end the test.
pub port Faults {
  next() -> Fault
}

pub shared type FaultList { pub faults: List<Fault> }

pub FaultList is Faults {
  fn next(edit self) -> Fault {
    if @faults.is_empty() { :works } else { @faults.remove(0) }
  }
}

// Stands in front of the real library. A test can't survive the real one's crash, so
// test/crashes.py tries that.
pub data FaultyLibrary {}

pub FaultyLibrary is Thermal {
  forward open

  fn load(self, model: Model, names: [Text]) -> Map<Text, Unit> {
    if Faults.next() is :crashes_first { panic("the library crashed") }
    model.load(names)
  }

  fn step(
    self,
    model: Model,
    unit: Unit,
    start: Temperatures?,
    load: F64,
    ambient: thermal.Celsius,
    length: Duration,
  ) -> Temperatures {
    fault = Faults.next()
    if fault is :crashes_first { panic("the library crashed") }
    answer = model.step(unit, start, load, ambient, length)
    if fault is :crashes_after_stepping { panic("the library crashed") }
    if fault is not :swaps_temperatures { return answer }
    Temperatures { top_oil: answer.hot_spot, hot_spot: answer.top_oil }
  }
}

// Replays the readings as far as it can with these faults, and says why it stopped.
fn replayed_with(faults: [Fault], readings: [Reading]) -> (Tally, Halt?) {
  (model, unit) = (test_model(), test_unit("T1"))
  var tally = Tally.new()
  sim.allow_panics(faults.count(fault => fault is not :works))
  with Faults = FaultList { faults }, Thermal = FaultyLibrary {} {
    replay(model, unit, 15m, readings, edit tally) catch halt { return (tally, halt) }
  }

  (tally, none)
}

type Crashes = Int where 0 <= it < max_tries

test "crashes change nothing in the tally" (steps: List<(Percent, Crashes, Bool)>) {
  readings = test_readings(loads_of(steps.map(step => step.0)))
  var faults = List<Fault>()
  for (_, crashes, is_late) in steps {
    faults.grow_by(crashes, if is_late { :crashes_after_stepping } else { :crashes_first })
    faults.push(:works)
  }

  expect replayed_with(faults, readings) == (replayed(readings), none)
}

test "an interval that always crashes is left as the resume point" {
  readings = test_readings([0.9, 1.3, 1.0])
  faults: List<Fault> = [:works, :crashes_first, :crashes_after_stepping, :crashes_first]
  expect replayed_with(faults, readings) == (replayed(readings[..1]), :library_failed)
}

test "a hot spot below its top oil is refused as it arrives" {
  readings = test_readings([0.9, 1.3, 1.0])
  expect replayed_with([:works, :swaps_temperatures], readings)
    == (replayed(readings[..1]), :hot_spot_below_top_oil)
}

test "loading the units survives a crash too" {
  sim.allow_panics(1)
  with Faults = FaultList { faults: [:crashes_first] }, Thermal = FaultyLibrary {} {
    expect load_units(test_model(), ["T2"])["T2"] == test_unit("T2")
  }
}
