// Takes each stream from its file to its entry in the report.
import io
import system
import ./replay { Halt }
import ./report { Basis, Entry, Status }
import ./store { Store }
import ./stream { Damage, Interval, Reading, Stream }
import ./tally { Tally }
import ./thermal { Model, Unit }

// A unit's stream. `label` is the file's name as the user gave it.
pub data Job { unit_name: Text, path: Path, label: Text, interval: Interval }

// Why a stream wasn't replayed to its end. `others` are faults that lie further on.
data Stopped { reason: Text, others: List<Text> = [] }

// Returns whether every stream is complete. It only fails if the report can't be saved.
pub fn run_jobs(model: Model, jobs: [Job], edit store: Store) -> Bool {
  var is_complete = true
  for job in jobs {
    if not run_job(model, job, edit store) { is_complete = false }
  }

  store.save()
  is_complete
}

// Replays as much as it can of what the report lacks, and returns whether the stream is complete.
fn run_job(model: Model, job: Job, edit store: Store) -> Bool {
  var entry = copy store.report.units.get(job.unit_name)
    else Entry { status: :unfinished, basis: none, tally: Tally.new() }
  entry.status = :unfinished
  status: Status = {
    replay_stream(model, job, edit entry, edit store)
    :complete
  } catch Stopped(stopped) {
    for problem in [stopped.reason] + stopped.others {
      Log.line("thermal: {system.unquoted_line("{job.label}: {problem}")}")
    }

    :stopped("{job.label}: {stopped.reason}")
  }

  store.put(job.unit_name, Entry { ..entry, status })
  status is :complete
}

fn replay_stream(model: Model, job: Job, edit entry: Entry, edit store: Store) {
  unit = find_unit(model, job.unit_name)
  contents = io.read(job.path) catch e { fail Stopped { reason: "{e.reason}" } }
  recorded = stream.parse(contents, job.interval)
  basis = Basis {
    constants_checksum: unit.constants_checksum,
    interval_seconds: job.interval.float_seconds(),
  }

  if obstacle_to_resuming(entry, basis, unit, recorded) is some(obstacle) {
    fail Stopped { reason: "can't resume: {obstacle}" }
  }

  entry.basis = basis
  readings = recorded.readings
  while entry.tally.counted() < readings.size {
    counted = entry.tally.counted()
    end = counted + min(readings.size - counted, store.intervals_until_save())
    replay.replay(model, unit, job.interval, readings[..end], edit entry.tally) catch halt {
      fail stopped_by(halt, unit, readings, entry.tally.counted())
    }

    store.put(job.unit_name, entry)
  }

  if recorded.damage is some(damage) { fail Stopped { reason: describe(damage, recorded) } }
}

// A total may only be continued if a new replay would have reached the same one.
fn obstacle_to_resuming(entry: Entry, basis: Basis, unit: Unit, recorded: Stream) -> Text? {
  counted = entry.tally.counted()
  if counted == 0 { return none }
  if entry.basis?.constants_checksum != basis.constants_checksum {
    return "the report's total is from other constants"
  }

  if entry.basis != basis { return "the report's total is from another --interval" }
  if recorded.readings.size < counted and recorded.damage is some(damage) {
    return describe(damage, recorded)
  }

  if not entry.tally.is_from(recorded.readings) {
    return "the report's total is from other readings"
  }

  index =
    try recorded.readings[..counted].find_where(reading => not replay.accepts(unit, reading.load))
  rejection(unit, recorded.readings[index], index)
}

fn describe(damage: Damage, recorded: Stream) -> Text {
  "{place(damage.line, recorded.readings.size)}: {damage.problem}"
}

fn find_unit(model: Model, name: Str) -> Unit {
  found = replay.find_unit(model, name) catch halt { fail Stopped { reason: explain(halt) } }
  found else fail Stopped { reason: "the constants file has no unit named {name}" }
}

// Lists each later load that's out of range too, so that they can all be mended at once.
fn stopped_by(halt: Halt, unit: Unit, readings: [Reading], index: Int) -> Stopped {
  reading = readings[index]
  reason = if halt is :out_of_range {
    rejection(unit, reading, index)
  } else {
    "{place(reading.line, index)}: {explain(halt)}"
  }

  var others = List<Text>()
  for later in index + 1..readings.size {
    if not replay.accepts(unit, readings[later].load) {
      others.push(rejection(unit, readings[later], later))
    }
  }

  Stopped { reason, others }
}

fn rejection(unit: Unit, reading: Reading, index: Int) -> Text {
  range = "{unit.min_load} to {unit.max_load}"
  "{place(reading.line, index)}: {explain(:out_of_range)} ({reading.load} isn't in {range})"
}

fn place(line: Int, index: Int) -> Text { "line {line}, interval {index + 1}" }

fn explain(halt: Halt) -> Text {
  match halt {
    :out_of_range => "the load is outside the unit's range"
    :constants_changed => "the unit's constants changed during the run"
    :too_much_aging => "the aging is too large to count"
    :library_failed => "the library failed on each of {replay.max_tries} tries"
    :hot_spot_below_top_oil => "the library returned a hot spot below the top oil"
  }
}
