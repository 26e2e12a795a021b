// Why a stream wasn't replayed to its end, in the words that the user sees.
import ./messages { log_line, place }
import ./ranges
import ./replay { Halt }
import ./stream { BadLine, Reading, Stream }
import ./thermal { Unit }

// `others` are faults that lie further on.
pub data Stopped { reason: Text, others: List<Text> = [] }

// A reading's values, in the order of their rejections.
type Column = load | ambient

// A filled value isn't in the file, so there's nothing of it to mend.
spec fn is_bad(unit: Unit, reading: Reading, column: Column) -> Bool {
  not reading.is_filled and match column {
    :load => not (unit.min_load <= reading.load <= unit.max_load)
    :ambient => not (-60.0 <= reading.ambient <= 60.0)
  }
}

spec fn bad_values(unit: Unit, readings: [Reading]) -> Int {
  readings.count(reading => is_bad(unit, reading, :load))
    + readings.count(reading => is_bad(unit, reading, :ambient))
}

// The message rejects this value of the reading at this index, by its own line and interval.
spec fn rejects(message: Text, readings: [Reading], at: Int, column: Column) -> Bool {
  0 <= at < readings.size and match column {
    :load => message.starts_with("line {readings[at].line}, interval {at + 1}: the load is outside")
    :ambient =>
      message.starts_with("line {readings[at].line}, interval {at + 1}: the ambient is outside")
  }
}

spec fn Stopped.lists(self, readings: [Reading], at: Int, column: Column) -> Bool {
  rejects(@reason, readings, at, column)
    or any other in @others { rejects(other, readings, at, column) }
}

pub spec fn Stopped.lists_each_bad_value(self, unit: Unit, readings: [Reading], from: Int) -> Bool {
  0 <= from and every at in from..readings.size {
    (not is_bad(unit, readings[at], :load) or @lists(readings, at, :load))
      and (not is_bad(unit, readings[at], :ambient) or @lists(readings, at, :ambient))
  }
}

// The stream stopped at this index. It lists each later load or ambient that's out of range too, so
// that they can all be mended at once.
pub fn at_interval(halt: Halt, unit: Unit, readings: [Reading], index: Int) -> Stopped {
  require 0 <= index < readings.size
  proved require readings[index].is_filled
    or (halt is :out_of_range) == not ranges.is_in_range(unit, readings[index])
  claim result.reason.starts_with("line {readings[index].line}, interval {index + 1}: ")
  claim result.lists_each_bad_value(unit, readings, index)
  claim rejections(unit, readings, index)
    == if halt is :out_of_range and not readings[index].is_filled {
      [result.reason] + result.others
    } else {
      result.others
    }

  var others = rejections(unit, readings, index)
  here = place(readings[index].line, index)
  reason = match halt {
    :out_of_range if readings[index].is_filled =>
      "{here}: the gap before this line ends in a reading that's out of range"
    :out_of_range => others.remove(0)
    else => "{here}: {explain(halt)}"
  }

  Stopped { reason, others }
}

pub fn at_bad_line(bad_line: BadLine, recorded: Stream) -> Stopped {
  Stopped { reason: "{place(bad_line.line, recorded.readings.size)}: {bad_line.problem}" }
}

// Returns why a stream isn't complete once all that may be counted has been, or none if it is.
// `countable` is how many of its readings come before any that's out of range, and its gap.
pub fn at_end(unit: Unit, recorded: Stream, countable: Int) -> Stopped? {
  proved require countable == ranges.countable(unit, recorded.readings)

  readings = recorded.readings
  if countable < readings.size { return at_interval(:out_of_range, unit, readings, countable) }
  if recorded.bad_line is some(bad_line) { return at_bad_line(bad_line, recorded) }
  [lone] = readings else return none
  problem = "it needs a second reading, to show that --interval is right"
  Stopped { reason: "{place(lone.line, 0)}: {problem}" }
}

// The interval at this index is in the total, but `--show` can't print it.
pub fn without_rows(readings: [Reading], index: Int, problem: Str) -> Stopped {
  Stopped { reason: "no rows: {place(readings[index].line, index)}: {problem}" }
}

pub fn Stopped.log(self, label: Str) {
  claim log_line(label, @reason) called
  claim every other in @others { log_line(label, other) called }

  log_line(label, @reason)
  for other in @others { log_line(label, other) }
}

fn rejections(unit: Unit, readings: [Reading], from: Int) -> List<Text> {
  require 0 <= from <= readings.size

  // Each value that's out of range is listed once, in order, and nothing else is.
  claim result.size == bad_values(unit, readings[from..])
  claim every at in from..readings.size {
    if is_bad(unit, readings[at], :load) {
      rejects(result[bad_values(unit, readings[from..at])], readings, at, :load)
    }
  }

  claim every at in from..readings.size {
    if is_bad(unit, readings[at], :ambient) {
      rejects(result[bad_values(unit, readings[from..at + 1]) - 1], readings, at, :ambient)
    }
  }

  var listed = List<Text>()
  for at in from..readings.size {
    if readings[at].is_filled { continue }
    if not ranges.accepts_load(unit, readings[at].load) {
      listed.push(load_rejection(unit, readings, at))
    }

    if not ranges.accepts_ambient(readings[at].ambient) {
      listed.push(ambient_rejection(readings, at))
    }
  }

  listed
}

fn load_rejection(unit: Unit, readings: [Reading], index: Int) -> Text {
  claim rejects(result, readings, index, :load)

  reading = readings[index]
  detail = "{reading.load} isn't in {unit.min_load} to {unit.max_load}"
  "{place(reading.line, index)}: the load is outside the unit's range ({detail})"
}

fn ambient_rejection(readings: [Reading], index: Int) -> Text {
  claim rejects(result, readings, index, :ambient)

  reading = readings[index]
  detail = "{reading.ambient} isn't in {ranges.min_ambient} to {ranges.max_ambient}"
  "{place(reading.line, index)}: the ambient is outside the allowed range ({detail})"
}

pub fn explain(halt: Halt) -> Text {
  match halt {
    :out_of_range => "the reading is out of range"
    :constants_changed => "the unit's constants changed during the run"
    :too_much_aging => "the aging is too large to count"
    :library_failed => "the library failed on each of {replay.max_tries} tries"
    :hot_spot_below_top_oil => "the library returned a hot spot below the top oil"
  }
}
