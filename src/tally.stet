// A unit's total, together with its resume point. Only `count` changes either, and it changes both.
import crc
import json { Json }
import ./aging { Aging }
import ./stream { Reading }
import ./thermal { Temperatures }

// An interval's position in its stream, counted from 1.
pub type Position = Int where it >= 1

// What the model made of one reading. The temperatures are those at the end of its interval.
pub data Outcome { temperatures: Temperatures, aging: Aging }

pub data Peak { interval: Position, time: Moment, load: F64, temperatures: Temperatures }

pub type Tally {
  // The first interval whose aging is missing from `aging_hours`.
  pub readonly resume_at: Position,
  pub readonly aging_hours: Aging,
  // The last counted interval's temperatures, which the next one starts from.
  pub readonly latest: Temperatures?,
  pub readonly hottest: Peak?,
  readings_checksum: u32,
}
  claim if @latest is some(last) { last.hot_spot >= last.top_oil },
    "a hot spot is below its top oil"
  claim if @hottest is some(peak) { peak.temperatures.hot_spot >= peak.temperatures.top_oil },
    "a hot spot is below its top oil"
  claim (@resume_at == 1) == (@latest is none), "the resume point has no temperatures to start from"
  claim if @resume_at == 1 { @aging_hours == 0 }, "there's aging, but no counted interval"

pub Tally is Json

pub fn Tally.new() -> Tally {
  claim result.resume_at == 1 and result.aging_hours == 0
  claim every readings: List<Reading> { result.matches(readings) }

  Tally { resume_at: 1, aging_hours: 0, latest: none, hottest: none, readings_checksum: 0 }
}

// The number of intervals in the total, which is also the index of the next reading.
pub fn Tally.counted(self) -> Int { @resume_at - 1 }

pub fn Tally.has_room_for(self, aging: Aging) -> Bool {
  @aging_hours.checked_add(aging) is not none
}

// Adds the interval at the resume point.
pub fn Tally.count(edit self, reading: Reading, outcome: Outcome) {
  proved require outcome.temperatures.hot_spot >= outcome.temperatures.top_oil
  proved require @has_room_for(outcome.aging)
  claim @resume_at == old @resume_at + 1
  claim @aging_hours == old @aging_hours + outcome.aging
  claim @latest is some(last) and identical(last, outcome.temperatures)
  claim @readings_checksum == with_reading(old @readings_checksum, reading)

  // Only a hotter interval replaces the peak, and it replaces all of it.
  claim if old @hottest is some(earlier)
      and earlier.temperatures.hot_spot >= outcome.temperatures.hot_spot {
    identical(@hottest, old @hottest)
  } else {
    @hottest is some(peak)
      and peak.interval == old @resume_at
      and peak.time == reading.time
      and identical(peak.load, reading.load)
      and identical(peak.temperatures, outcome.temperatures)
  }

  // The peak never falls or misses a hotter interval.
  claim @hottest is some(peak) and peak.temperatures.hot_spot >= outcome.temperatures.hot_spot
  claim if old @hottest is some(earlier) {
    @hottest is some(peak) and peak.temperatures.hot_spot >= earlier.temperatures.hot_spot
  }

  temperatures = outcome.temperatures
  if @hottest is not some(peak) or temperatures.hot_spot > peak.temperatures.hot_spot {
    @hottest = Peak { interval: @resume_at, time: reading.time, load: reading.load, temperatures }
  }

  @latest = temperatures
  @aging_hours += outcome.aging
  @readings_checksum = with_reading(@readings_checksum, reading)
  @resume_at += 1
}

spec fn checksum_of(readings: [Reading]) -> u32 {
  last = readings.last() else return 0
  with_reading(checksum_of(readings[..readings.size - 1]), last)
}

// The stream begins with the readings that were counted, as far as a checksum can tell.
pub spec fn Tally.matches(self, readings: [Reading]) -> Bool {
  @resume_at - 1 <= readings.size and @readings_checksum == checksum_of(readings[..@resume_at - 1])
}

// Earlier builds' checksums told minus zero from zero.
spec fn old_checksum_of(readings: [Reading]) -> u32 {
  last = readings.last() else return 0
  with_bits(old_checksum_of(readings[..readings.size - 1]), last)
}

// As `matches`, but the checksum may be an earlier build's.
pub spec fn Tally.is_of(self, readings: [Reading]) -> Bool {
  @matches(readings)
    or @resume_at - 1 <= readings.size
      and @readings_checksum == old_checksum_of(readings[..@resume_at - 1])
}

// Whether the stream still begins with the readings that were counted, by this build or an earlier
// one.
pub fn Tally.is_from(self, readings: [Reading]) -> Bool {
  claim result == @is_of(readings)

  if readings.size < @counted() { return false }
  counted = readings[..@counted()]
  if new_checksum(counted) == @readings_checksum { return true }

  var old_checksum: u32 = 0
  for reading in counted { old_checksum = with_bits(old_checksum, reading) }
  old_checksum == @readings_checksum
}

// Replaces an earlier build's checksum, which `count` couldn't carry on.
pub fn Tally.renew_checksum(edit self, readings: [Reading]) {
  proved require @resume_at == 1 or @is_of(readings)
  claim @matches(readings)
  claim identical(self, Tally { ..old self, readings_checksum: @readings_checksum })

  @readings_checksum = new_checksum(readings[..@counted()])
}

fn new_checksum(readings: [Reading]) -> u32 {
  claim result == checksum_of(readings)

  var so_far: u32 = 0
  for reading in readings { so_far = with_reading(so_far, reading) }
  so_far
}

// This covers a reading's values, and not how or where it's written. Saved reports depend on it.
fn with_reading(earlier: u32, reading: Reading) -> u32 {
  (load, ambient) = (plain_zero(reading.load), plain_zero(reading.ambient))
  with_bits(earlier, Reading { ..reading, load, ambient })
}

fn plain_zero(value: F64) -> F64 {
  if value == 0.0 { 0.0 } else { value }
}

fn with_bits(earlier: u32, reading: Reading) -> u32 {
  var checksum = earlier
  for word in [u64.wrap(reading.time.micros()), reading.load.bits(), reading.ambient.bits()] {
    checksum = crc.crc32c(checksum, word.le_bytes())
  }

  checksum
}

// However a reading is written, it's the same one if its values are equal.
pub proof fn equal_readings_match(earlier: u32, first: Reading, second: Reading) {
  require first.time == second.time
    and first.load == second.load
    and first.ambient == second.ambient
  claim with_reading(earlier, first) == with_reading(earlier, second)
}
