// Why a stream wasn't replayed to its end, in the words that the user sees.
import system
import ./replay { Halt }
import ./stream { Damage, Reading, Stream }
import ./thermal { Unit }

// `others` are faults that lie further on.
pub data Stopped { reason: Text, others: List<Text> = [] }

// The message rejects the load at this index, by its own line and interval.
pub spec fn rejects(message: Text, readings: [Reading], at: Int) -> Bool {
  0 <= at < readings.size
    and message.starts_with("line {readings[at].line}, interval {at + 1}: the load is outside")
}

pub spec fn Stopped.lists(self, readings: [Reading], at: Int) -> Bool {
  rejects(@reason, readings, at) or any other in @others { rejects(other, readings, at) }
}

// The stream stopped at this index. It lists each later load that's out of range too, so that they
// can all be mended at once.
pub fn at_interval(halt: Halt, unit: Unit, readings: [Reading], index: Int) -> Stopped {
  require 0 <= index < readings.size
  claim result.reason.starts_with("line {readings[index].line}, interval {index + 1}: ")
  claim if halt is :out_of_range { rejects(result.reason, readings, index) }

  // Each later load that's out of range is listed once, in order, and nothing else is.
  spec bad = range_list(index + 1, readings.size)
    .filter(at => not (unit.min_load <= readings[at].load <= unit.max_load))
  claim result.others.size == bad.size
  claim every number, at in bad { rejects(result.others[number], readings, at) }
  claim every at in index + 1..readings.size {
    unit.min_load <= readings[at].load <= unit.max_load or result.lists(readings, at)
  }

  reason = if halt is :out_of_range {
    rejection(unit, readings, index)
  } else {
    "{place(readings[index].line, index)}: {explain(halt)}"
  }

  var others = List<Text>()
  for later in index + 1..readings.size {
    if not replay.accepts(unit, readings[later].load) {
      others.push(rejection(unit, readings, later))
    }
  }

  Stopped { reason, others }
}

pub fn at_damage(damage: Damage, recorded: Stream) -> Stopped {
  Stopped { reason: "{place(damage.line, recorded.readings.size)}: {damage.problem}" }
}

pub fn Stopped.log(self, label: Str) {
  claim log_problem(label, @reason) called
  claim every other in @others { log_problem(label, other) called }

  log_problem(label, @reason)
  for other in @others { log_problem(label, other) }
}

fn log_problem(label: Str, problem: Str) {
  claim Log.line.calls.size == 1

  Log.line("thermal: {system.unquoted_line("{label}: {problem}")}")
}

fn rejection(unit: Unit, readings: [Reading], index: Int) -> Text {
  claim rejects(result, readings, index)

  reading = readings[index]
  range = "{unit.min_load} to {unit.max_load}"
  "{place(reading.line, index)}: {explain(:out_of_range)} ({reading.load} isn't in {range})"
}

fn place(line: Int, index: Int) -> Text { "line {line}, interval {index + 1}" }

pub fn explain(halt: Halt) -> Text {
  match halt {
    :out_of_range => "the load is outside the unit's range"
    :constants_changed => "the unit's constants changed during the run"
    :too_much_aging => "the aging is too large to count"
    :library_failed => "the library failed on each of {replay.max_tries} tries"
    :hot_spot_below_top_oil => "the library returned a hot spot below the top oil"
  }
}
