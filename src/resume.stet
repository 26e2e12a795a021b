// Decides whether a unit's saved total may be continued, and readies it for that.
import ./ranges { is_sound }
import ./report { Basis, Entry }
import ./stop { Stopped }
import ./stream { Interval, Reading, Stream }
import ./thermal { Unit }

// Readies the entry to count the rest of this stream, or else fails and leaves it as it was.
pub fn prepare(edit entry: Entry, unit: Unit, interval: Interval, recorded: Stream) {
  basis = basis_of(unit, interval)
  if obstacle_to_resuming(entry, basis, unit, recorded) is some(obstacle) {
    fail Stopped { ..obstacle, reason: "can't resume: {obstacle.reason}" }
  }

  entry.basis = basis
  entry.tally.make_checksum_current(recorded.readings)
}

pub fn basis_of(unit: Unit, interval: Interval) -> Basis {
  claim result.constants_checksum == unit.constants_checksum
  claim identical(result.interval_seconds, interval.float_seconds())

  Basis { constants_checksum: unit.constants_checksum, interval_seconds: interval.float_seconds() }
}

// The entry's total is from this basis and these readings, and all that it counts are sound.
pub spec fn is_total_of(entry: Entry, basis: Basis, unit: Unit, readings: [Reading]) -> Bool {
  entry.basis is some(saved)
    and (saved.constants_checksum == basis.constants_checksum
      or saved.constants_checksum == unit.legacy_checksum)
    and saved.interval_seconds == basis.interval_seconds
    and (entry.tally.has_current_checksum(readings) or entry.tally.has_legacy_checksum(readings))
    and every at in 0..entry.tally.resume_at - 1 { is_sound(unit, readings, at) }
}

// A total may only be continued if a new replay would have reached the same one.
pub fn obstacle_to_resuming(entry: Entry, basis: Basis, unit: Unit, recorded: Stream) -> Stopped? {
  claim (result is none)
    == (entry.tally.resume_at == 1 or is_total_of(entry, basis, unit, recorded.readings))

  counted = entry.tally.counted()
  if counted == 0 { return none }
  saved_checksum = entry.basis?.constants_checksum
  if saved_checksum != basis.constants_checksum and saved_checksum != unit.legacy_checksum {
    return Stopped { reason: "the report's total is from other constants" }
  }

  if entry.basis?.interval_seconds != basis.interval_seconds {
    return Stopped { reason: "the report's total is from another --interval" }
  }

  if recorded.readings.size < counted and recorded.bad_line is some(bad_line) {
    return stop.at_bad_line(bad_line, recorded)
  }

  if not entry.tally.has_current_or_legacy_checksum(recorded.readings) {
    return Stopped { reason: "the report's total is from other readings" }
  }

  countable = ranges.countable(unit, recorded.readings)
  if counted <= countable { return none }
  stop.at_interval(:out_of_range, unit, recorded.readings, countable)
}
