// The checksums of a stream's readings. They cover a reading's values, and not how or where it's
// written. Saved reports depend on both kinds.
//
// The current checksum takes minus zero for zero. The legacy one, which earlier builds saved, tells
// them apart. A unit's constants have the same two kinds, which the library works out.
import crc
import ./stream { Reading }

pub spec fn current_of(readings: [Reading]) -> u32 {
  last = readings.last() else return 0
  extend_current(current_of(readings[..readings.size - 1]), last)
}

pub spec fn legacy_of(readings: [Reading]) -> u32 {
  last = readings.last() else return 0
  extend_legacy(legacy_of(readings[..readings.size - 1]), last)
}

pub fn current(readings: [Reading]) -> u32 {
  claim result == current_of(readings)

  var so_far: u32 = 0
  for reading in readings { so_far = extend_current(so_far, reading) }
  so_far
}

pub fn legacy(readings: [Reading]) -> u32 {
  claim result == legacy_of(readings)

  var so_far: u32 = 0
  for reading in readings { so_far = extend_legacy(so_far, reading) }
  so_far
}

pub fn extend_current(earlier: u32, reading: Reading) -> u32 {
  (load, ambient) = (plain_zero(reading.load), plain_zero(reading.ambient))
  extend_legacy(earlier, Reading { ..reading, load, ambient })
}

fn extend_legacy(earlier: u32, reading: Reading) -> u32 {
  var checksum = earlier
  for word in [u64.wrap(reading.time.micros()), reading.load.bits(), reading.ambient.bits()] {
    checksum = crc.crc32c(checksum, word.le_bytes())
  }

  checksum
}

fn plain_zero(value: F64) -> F64 {
  if value == 0.0 { 0.0 } else { value }
}

// However a reading is written, it's the same one if its values are equal.
pub proof fn equal_readings_match(earlier: u32, first: Reading, second: Reading) {
  require first.time == second.time
    and first.load == second.load
    and first.ambient == second.ambient
  claim extend_current(earlier, first) == extend_current(earlier, second)
}
