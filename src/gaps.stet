// Estimates the readings that a logger dropped, on a straight line between those on either side.
import ./replay
import ./stop
import ./stream { Interval, Reading }
import ./thermal { Unit }

// The most readings that a gap may lack, and still be filled.
pub type MaxMissing = Int where 0 <= it <= 100

// Returns none unless `later` is one or more whole intervals after `earlier`.
pub fn missing_between(earlier: Reading, later: Reading, interval: Interval) -> Int? {
  elapsed = later.time - earlier.time
  steps = elapsed / interval
  if steps >= 1 and interval * steps == elapsed { steps - 1 } else { none }
}

// Returns the readings that are missing between these two.
pub fn fill(
  earlier: Reading,
  later: Reading,
  interval: Interval,
  missing: MaxMissing,
) -> List<Reading> {
  List.filled_by(missing, at => Reading {
    line: later.line,
    time: earlier.time + interval * (at + 1),
    load: along(earlier.load, later.load, at + 1, missing + 1),
    ambient: along(earlier.ambient, later.ambient, at + 1, missing + 1),
    is_filled: true,
  })
}

// Saved reports depend on just how this rounds, since their checksums cover filled readings.
fn along(from: F64, to: F64, step: Int, steps: Int) -> F64 {
  on_line = from + (to - from) * F64(step) / F64(steps)

  // Between ends of 1e306 or so, that can overflow. It still mustn't pass either of them.
  on_line.clamp(min(from, to), max(from, to))
}

// Returns how many of the readings may be counted. They end before the first that's out of range,
// and before any gap that leads to it, whose estimates would each hold a share of the bad value.
pub fn countable(unit: Unit, readings: [Reading]) -> Int {
  var end =
    readings.find_where(reading => not replay.accepts(unit, reading)) else return readings.size
  while end > 0 and readings[end - 1].is_filled { end -= 1 }
  end
}

// Writes a line for each filled gap that begins at an index in from..to.
pub fn log_filled(label: Str, readings: [Reading], from: Int, to: Int) {
  for at in from..to {
    if readings[at].is_filled and not readings[at - 1].is_filled { log_gap(label, readings, at) }
  }
}

fn log_gap(label: Str, readings: [Reading], first: Int) {
  missing = readings[first..].find_where(reading => not reading.is_filled)
    else panic("a gap has a row after it")
  count = missing.with_noun("missing reading", "missing readings")
  stop.log_line(label, "{stop.place(readings[first].line, first)}: filled {count} before this line")
}
