// A unit's total, together with its resume point. Only `count` changes either, and it changes both.
import json { Json }
import ./aging { Aging }
import ./checksum
import ./stream { Reading }
import ./thermal { Temperatures }

// An interval's position in its stream, counted from 1.
pub type Position = Int where it >= 1

// What the model made of one reading. The temperatures are those at the end of its interval.
pub data Outcome { temperatures: Temperatures, aging: Aging }

pub data Peak { interval: Position, time: Moment, load: F64, temperatures: Temperatures }

pub type Tally {
  // The first interval whose aging is missing from `aging_hours`.
  pub readonly resume_at: Position,
  pub readonly aging_hours: Aging,
  // The last counted interval's temperatures, which the next one starts from.
  pub readonly latest: Temperatures?,
  pub readonly hottest: Peak?,
  readings_checksum: u32,
}
  claim if @latest is some(last) { last.hot_spot >= last.top_oil },
    "a hot spot is below its top oil"
  claim if @hottest is some(peak) { peak.temperatures.hot_spot >= peak.temperatures.top_oil },
    "a hot spot is below its top oil"
  claim (@resume_at == 1) == (@latest is none), "the resume point has no temperatures to start from"
  claim if @resume_at == 1 { @aging_hours == 0 }, "there's aging, but no counted interval"

pub Tally is Json

pub fn Tally.new() -> Tally {
  claim result.resume_at == 1 and result.aging_hours == 0
  claim every readings: List<Reading> { result.has_current_checksum(readings) }

  Tally { resume_at: 1, aging_hours: 0, latest: none, hottest: none, readings_checksum: 0 }
}

// The number of intervals in the total, which is also the index of the next reading.
pub fn Tally.counted(self) -> Int { @resume_at - 1 }

pub fn Tally.has_room_for(self, aging: Aging) -> Bool {
  @aging_hours.checked_add(aging) is not none
}

// Adds the interval at the resume point.
pub fn Tally.count(edit self, reading: Reading, outcome: Outcome) {
  proved require outcome.temperatures.hot_spot >= outcome.temperatures.top_oil
  proved require @has_room_for(outcome.aging)
  claim @resume_at == old @resume_at + 1
  claim @aging_hours == old @aging_hours + outcome.aging
  claim @latest is some(last) and identical(last, outcome.temperatures)
  claim @readings_checksum == checksum.extend_current(old @readings_checksum, reading)

  // Only a hotter interval replaces the peak, and it replaces all of it.
  claim if old @hottest is some(earlier)
      and earlier.temperatures.hot_spot >= outcome.temperatures.hot_spot {
    identical(@hottest, old @hottest)
  } else {
    @hottest is some(peak)
      and peak.interval == old @resume_at
      and peak.time == reading.time
      and identical(peak.load, reading.load)
      and identical(peak.temperatures, outcome.temperatures)
  }

  temperatures = outcome.temperatures
  if @hottest is not some(peak) or temperatures.hot_spot > peak.temperatures.hot_spot {
    @hottest = Peak { interval: @resume_at, time: reading.time, load: reading.load, temperatures }
  }

  @latest = temperatures
  @aging_hours += outcome.aging
  @readings_checksum = checksum.extend_current(@readings_checksum, reading)
  @resume_at += 1
}

// The stream begins with the readings that were counted, as far as the current checksum can tell.
pub spec fn Tally.has_current_checksum(self, readings: [Reading]) -> Bool {
  @resume_at - 1 <= readings.size
    and @readings_checksum == checksum.current_of(readings[..@resume_at - 1])
}

// The same, for a total that an earlier build saved.
pub spec fn Tally.has_legacy_checksum(self, readings: [Reading]) -> Bool {
  @resume_at - 1 <= readings.size
    and @readings_checksum == checksum.legacy_of(readings[..@resume_at - 1])
}

// Whether the stream still begins with the readings that were counted.
pub fn Tally.has_current_or_legacy_checksum(self, readings: [Reading]) -> Bool {
  claim result == (@has_current_checksum(readings) or @has_legacy_checksum(readings))

  if readings.size < @counted() { return false }
  counted = readings[..@counted()]
  @readings_checksum == checksum.current(counted) or @readings_checksum == checksum.legacy(counted)
}

// `count` can only extend a current checksum.
pub fn Tally.make_checksum_current(edit self, readings: [Reading]) {
  proved require @resume_at == 1
    or @has_current_checksum(readings)
    or @has_legacy_checksum(readings)
  claim @has_current_checksum(readings)
  claim identical(self, Tally { ..old self, readings_checksum: @readings_checksum })

  @readings_checksum = checksum.current(readings[..@counted()])
}
