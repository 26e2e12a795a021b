// Estimates the readings that a logger dropped, on a straight line between those on either side.
import ./stream { Interval, Reading }

// The most readings that a gap may lack, and still be filled.
pub type MaxMissing = Int where 0 <= it <= 100

spec fn is_between(value: F64, from: F64, to: F64) -> Bool {
  from <= value <= to or to <= value <= from
}

// The reading is `step` of `steps` along the line from one row to the next, and beyond neither.
spec fn is_estimate(
  reading: Reading,
  earlier: Reading,
  later: Reading,
  step: Int,
  steps: Int,
) -> Bool {
  0 < step < steps <= 101
    and reading.is_filled
    and reading.line == later.line
    and identical(reading.load, along(earlier.load, later.load, step, steps))
    and identical(reading.ambient, along(earlier.ambient, later.ambient, step, steps))
    and is_between(reading.load, earlier.load, later.load)
    and is_between(reading.ambient, earlier.ambient, later.ambient)
}

// The readings at these two indexes were recorded, and all between them are estimated from them.
pub spec fn is_filled_gap(readings: [Reading], from: Int, to: Int) -> Bool {
  0 <= from < to < readings.size
    and not readings[from].is_filled
    and not readings[to].is_filled
    and every at in from + 1..to {
      is_estimate(readings[at], readings[from], readings[to], at - from, to - from)
    }
}

// Each filled reading is in a gap that's short enough, and isn't straight after the first reading.
pub spec fn is_well_filled(readings: [Reading], max_missing: Int) -> Bool {
  every at, reading in readings {
    not reading.is_filled or any from in 1..at {
      any to in at + 1..readings.size {
        to - from - 1 <= max_missing and is_filled_gap(readings, from, to)
      }
    }
  }
}

// Returns none unless `later` is one or more whole intervals after `earlier`.
pub fn missing_between(earlier: Reading, later: Reading, interval: Interval) -> Int? {
  spec micros = (later.time - earlier.time).micros()
  claim (result is not none) == (micros > 0 and micros % interval.micros() == 0)
  claim if result is some(missing) { missing >= 0 and micros == (missing + 1) * interval.micros() }

  elapsed = later.time - earlier.time
  steps = elapsed / interval
  if steps >= 1 and interval * steps == elapsed { steps - 1 } else { none }
}

// Returns the readings that are missing between these two.
pub fn fill(
  earlier: Reading,
  later: Reading,
  interval: Interval,
  missing: MaxMissing,
) -> List<Reading> {
  proved require earlier.is_finite() and later.is_finite()
  proved require (later.time - earlier.time).micros() == (missing + 1) * interval.micros()
  claim result.size == missing
  claim every at, reading in result { is_estimate(reading, earlier, later, at + 1, missing + 1) }
  claim stream.is_regular([earlier] + result + [later], interval)

  List.filled_by(missing, at => Reading {
    line: later.line,
    time: earlier.time + interval * (at + 1),
    load: along(earlier.load, later.load, at + 1, missing + 1),
    ambient: along(earlier.ambient, later.ambient, at + 1, missing + 1),
    is_filled: true,
  })
}

// Saved reports depend on just how this rounds, since their checksums cover filled readings.
fn along(from: F64, to: F64, step: Int, steps: Int) -> F64 {
  claim if from.is_finite() and to.is_finite() and 0 < step < steps <= 101 {
    is_between(result, from, to)
  }

  claim if from.abs() <= 1000.0 and to.abs() <= 1000.0 and 0 < step < steps <= 101 {
    (result - (from * F64(steps - step) + to * F64(step)) / F64(steps)).abs() <= 1e-11
  }

  on_line = from + (to - from) * F64(step) / F64(steps)

  // Between ends of 1e306 or so, that can overflow. It still mustn't pass either of them.
  on_line.clamp(min(from, to), max(from, to))
}

pub spec fn begins_gap(readings: [Reading], at: Int) -> Bool {
  0 < at < readings.size and readings[at].is_filled and not readings[at - 1].is_filled
}
