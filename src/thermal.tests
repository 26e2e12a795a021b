// These tests call the real C library, in its sandbox.

pub fn test_model() -> Model { Model.open(grants.readable("testdata/constants.txt")) }

pub fn test_unit(name: Str) -> Unit { test_model().load([name])[name] }

test "a unit is found by its whole name" {
  found = test_model().load(["T2", "", "T", "t1", "T1\0x", "#", "T1"])
  expect found.keys() == ["T2", "T1"]
  expect found["T2"].min_load == 0.1 and found["T2"].max_load == 1.5
  expect found["T1"].name == "T1"
}

test "the checksum covers the constants, and not the name or the range" {
  expect test_unit("T1").constants_checksum != test_unit("T2").constants_checksum
  expect test_unit("T1").constants_checksum == test_unit("WIDE").constants_checksum
}

test "a mistake in the file is reported with its line" {
  expect Model.open(grants.readable("testdata/duplicate.txt"))
    .load(["T2"]) fails glue.LibraryError { message: "line 3: this unit is already declared" }
}

fn is_near(found: Temperatures, top_oil: F64, hot_spot: F64) -> Bool {
  (found.top_oil - top_oil).abs() < 1e-6 and (found.hot_spot - hot_spot).abs() < 1e-6
}

test "rated load gives the rated rises, in either direction" {
  expect is_near(
    test_model().step(test_unit("WIDE"), none, each(1.0, -1.0), 30.0, 15m),
    85.0,
    110.0,
  )
}

test "a step starts from the temperatures that it's given" {
  cold = Temperatures { top_oil: 30.0, hot_spot: 30.0 }

  // After one time constant, the oil has made 1 - 1/e of its rise, and the winding all of its own.
  expect is_near(test_model().step(test_unit("T1"), cold, 1.0, 30.0, 3h), 64.766631, 89.766631)
}

test "an overload follows the standard's equations" {
  warm = Temperatures { top_oil: 70.0, hot_spot: 90.0 }
  expect is_near(test_model().step(test_unit("T2"), warm, 1.4, 38.0, 10m), 72.826114, 123.210842)
}

// The guarded claim on `step` also tests each of these answers.
test "two half steps end where a whole one does" (
  load_percent: u8,
  ambient_degrees: i8,
  oil: u8,
  rise: u8,
  seconds: u16,
) {
  model = test_model()
  unit = test_unit("WIDE")
  (load, ambient) = (F64(load_percent) / 100.0, F64(ambient_degrees))
  start = Temperatures { top_oil: F64(oil), hot_spot: F64(oil) + F64(rise) }
  half = Duration.from_seconds(seconds)
  whole = model.step(unit, start, load, ambient, half * 2)
  middle = model.step(unit, start, load, ambient, half)
  expect is_near(model.step(unit, middle, load, ambient, half), whole.top_oil, whole.hot_spot)
}

test "a model refuses a unit that was found with other constants" {
  other = Unit { ..test_unit("T2"), name: each("T1", "gone") }
  expect test_model().step(other, none, 1.0, 30.0, 15m) fails ConstantsChanged {}
}
