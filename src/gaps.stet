// Estimates the readings that a logger dropped, on a straight line between those on either side.
import ./stream { Interval, Reading }

// The most readings that a gap may lack, and still be filled.
pub type MaxMissing = Int where 0 <= it <= 100

// Returns none unless `later` is one or more whole intervals after `earlier`.
pub fn missing_between(earlier: Reading, later: Reading, interval: Interval) -> Int? {
  elapsed = later.time - earlier.time
  steps = elapsed / interval
  if steps >= 1 and interval * steps == elapsed { steps - 1 } else { none }
}

// Returns the readings that are missing between these two.
pub fn fill(
  earlier: Reading,
  later: Reading,
  interval: Interval,
  missing: MaxMissing,
) -> List<Reading> {
  List.filled_by(missing, at => Reading {
    line: later.line,
    time: earlier.time + interval * (at + 1),
    load: along(earlier.load, later.load, at + 1, missing + 1),
    ambient: along(earlier.ambient, later.ambient, at + 1, missing + 1),
    is_filled: true,
  })
}

// Saved reports depend on just how this rounds, since their checksums cover filled readings.
fn along(from: F64, to: F64, step: Int, steps: Int) -> F64 {
  on_line = from + (to - from) * F64(step) / F64(steps)

  // Between ends of 1e306 or so, that can overflow. It still mustn't pass either of them.
  on_line.clamp(min(from, to), max(from, to))
}
