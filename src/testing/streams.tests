// Builds the streams that tests read.
import time
import ../stream { Reading }

const midnight = "2026-07-14T00:00:00Z"

pub fn test_time(written: Str) -> Moment { time.parse(written) else panic("that's a time") }

// Returns a stream's text. Each row has its minutes after the start, its load and its ambient.
pub fn timed_text(rows: [(Int, F64, F64)], start: Str = midnight) -> Text {
  first = test_time(start)
  var text = "time,load,ambient\n"
  for (minutes, load, ambient) in rows { text.add("{first + 1m * minutes},{load},{ambient}\n") }
  text
}

// The same, for loads and ambients that are evenly spaced.
pub fn weather_text(rows: [(F64, F64)], minutes_apart: Int = 15, start: Str = midnight) -> Text {
  timed_text(List.filled_by(rows.size, at => (minutes_apart * at, rows[at].0, rows[at].1)), start)
}

// The same, at an ambient of 30.
pub fn stream_text(loads: [F64], minutes_apart: Int = 15, start: Str = midnight) -> Text {
  weather_text(loads.map(load => (load, 30.0)), minutes_apart, start)
}

pub fn test_readings(loads: [F64]) -> List<Reading> {
  stream.parse(stream_text(loads), 15m).readings
}

// A load that's in T1's range.
pub type Percent = Int where 0 <= it <= 200

pub fn loads_of(percents: [Percent]) -> List<F64> { percents.map(percent => F64(percent) / 100.0) }
