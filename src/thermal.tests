// These tests call the real C library, in its sandbox.

pub fn test_model() -> Model { Model.load(grants.readable("testdata/constants.txt")) }

pub fn test_unit(name: Str) -> Unit { test_model().find(name) else panic("it's in the test data") }

test "a unit is found by its whole name" {
  model = test_model()
  expect model.find("T2") is some(unit) and unit.min_load == 0.1 and unit.max_load == 1.5
  expect model.find("T1")?.name == "T1"
  expect model.find(each("", "T", "t1", "T1\0x", "#")) is none
}

test "the checksum covers the constants, and not the name or the range" {
  expect test_unit("T1").constants_checksum != test_unit("T2").constants_checksum
  expect test_unit("T1").constants_checksum == test_unit("WIDE").constants_checksum
}

test "a mistake in the file is reported with its line" {
  expect Model.load(grants.readable("testdata/duplicate.txt")) fails glue.LibraryError {
    message: "line 3: this unit is already declared",
  }
}
