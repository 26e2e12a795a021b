// Writes the lines about a stream on standard error.
import system
import ./gaps { begins_gap }
import ./stream { Reading }

pub fn log_line(label: Str, message: Str) {
  claim Log.line.calls.size == 1

  Log.line("thermal: {system.unquoted_line("{label}: {message}")}")
}

pub fn place(line: Int, index: Int) -> Text { "line {line}, interval {index + 1}" }

// Writes a line for each filled gap that begins at an index in from..to.
pub fn log_filled(label: Str, readings: [Reading], from: Int, to: Int) {
  claim every at in from..to { not begins_gap(readings, at) or log_gap(label, _, at) called }
  claim before log_gap(_, given, at) {
    identical(given, readings)
      and from <= at < to
      and begins_gap(readings, at)
      and not log_gap(_, _, at) called
  }

  for at in from..to {
    if readings[at].is_filled and not readings[at - 1].is_filled { log_gap(label, readings, at) }
  }
}

fn log_gap(label: Str, readings: [Reading], first: Int) {
  missing = readings[first..].find_where(reading => not reading.is_filled)
    else panic("a gap has a row after it")
  count = missing.with_noun("missing reading", "missing readings")
  log_line(label, "{place(readings[first].line, first)}: filled {count} before this line")
}
