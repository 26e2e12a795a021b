import ./stream
import ./testing/streams { test_time, timed_text }

fn parsed(minutes: [Int], max_missing: MaxMissing) -> stream.Stream {
  stream.parse(timed_text(minutes.map(minute => (minute, 1.0, 30.0))), 15m, max_missing)
}

test "a gap is filled evenly, with the line of the row after it" {
  text = timed_text([(0, 1.25, 31.0), (15, 1.0, 30.0), (75, 0.5, 36.0)])
  readings = stream.parse(text, 15m, each(3, 100)).readings
  expect readings.map(reading => reading.load) == [1.25, 1.0, 0.875, 0.75, 0.625, 0.5]
  expect readings.map(reading => reading.ambient) == [31.0, 30.0, 31.5, 33.0, 34.5, 36.0]
  expect readings.map(reading => reading.line) == [2, 3, 4, 4, 4, 4]
  expect readings.map(reading => reading.is_filled) == [false, false, true, true, true, false]
}

test "a gap at the limit is filled, and one that's longer isn't filled at all" {
  limit = each(0, 1, 2, 100)
  expect parsed([0, 15, 15 * (limit + 2)], limit).readings.size == limit + 3
  longer = [0, 15, 15 * (limit + 3)]
  expect parsed(longer, limit) == parsed(longer, 0) and parsed(longer, limit).readings.size == 2
}

test "a gap after the first reading, or a time that makes no gap, is as it is without filling" {
  minutes: List<Int> = each([0, 30, 45], [0, 15, 15], [0, 15, -15], [0, 15, 20], [0, 15, 50])
  expect parsed(minutes, 100) == parsed(minutes, 0) and parsed(minutes, 100).bad_line is not none
}

test "nothing is filled toward a row that's damaged or cut short" {
  text =
    timed_text([(0, 1.0, 30.0), (15, 1.0, 30.0)]) + "2026-07-14T00:45:00Z," + each(",30\n", "1,3")
  expect stream.parse(text, 15m, 100) == stream.parse(text, 15m, 0)
}

test "a filled value is never beyond its ends" (from: F64, to: F64, missing: MaxMissing) {
  if not from.is_finite() or not to.is_finite() { return }
  text = timed_text([(0, 1.0, 1.0), (15, from, to), (15 * (missing + 2), to, from)])
  for reading in stream.parse(text, 15m, missing).readings[1..] {
    expect min(from, to) <= reading.load <= max(from, to)
    expect min(from, to) <= reading.ambient <= max(from, to)
  }
}

test "equal ends fill with just their value, and huge ones don't overflow" {
  level = each(0.1, 1.1, -60.0, 5e-324, F64.max_value())
  step = each(1..101)
  expect along(level, level, step, 101) == level
  expect along(-F64.max_value(), level, step, 101) <= level
}

type Skipped = Int where 0 <= it <= 5

test "whichever rows are dropped, those that are left are kept, and the rest are on the line" (
  rows: List<(Skipped, u8, i8)>,
  max_missing: Skipped,
) {
  var written = List<(Int, F64, F64)>(), minutes = 0
  for (skipped, percent, degrees) in rows {
    minutes += 15 * (skipped + 1)
    written.push((minutes, F64(percent) / 100.0, F64(degrees) / 3.0))
  }

  is_too_long =
    List.filled_by(rows.size, at => at > 0 and rows[at].0 > if at == 1 { 0 } else { max_missing })
  good = is_too_long.find(true) else rows.size
  found = stream.parse(timed_text(written), 15m, max_missing)
  expect found.bad_line?.line == if good < rows.size { good + 2 } else { none }

  start = test_time("2026-07-14T00:00:00Z")
  var next = 0
  for at, (minute, load, ambient) in written[..good] {
    steps = if at == 0 { 1 } else { rows[at].0 + 1 }
    for step in 1..steps {
      (filled, earlier) = (found.readings[next], written[at - 1])
      share = F64(step) / F64(steps)
      expect filled.is_filled and filled.time == start + 1m * (earlier.0 + 15 * step)
      expect (filled.load - (earlier.1 * (1.0 - share) + load * share)).abs() < 1e-13
      expect (filled.ambient - (earlier.2 * (1.0 - share) + ambient * share)).abs() < 1e-13
      next += 1
    }

    expect found.readings[next]
      == Reading { line: at + 2, time: start + 1m * minute, load, ambient }
    next += 1
  }

  expect next == found.readings.size
}
