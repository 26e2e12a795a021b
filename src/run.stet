// Takes each stream from its file to its entry in the report.
import io
import ./replay
import ./report { Basis, Entry, Status }
import ./stop { Stopped }
import ./store { Store }
import ./stream { Interval, Reading, Stream }
import ./tally { Tally }
import ./thermal { Model, Unit }

// A unit's stream. `label` is the file's name as the user gave it.
pub data Job { unit_name: Text, path: Path, label: Text, interval: Interval }

// Returns whether every stream is complete. It only fails if the report can't be saved.
pub fn run_jobs(model: Model, jobs: [Job], edit store: Store) -> Bool {
  var is_complete = true
  for job in jobs {
    if not run_job(model, job, edit store) { is_complete = false }
  }

  store.save()
  is_complete
}

// Replays as much as it can of what the report lacks, and returns whether the stream is complete.
fn run_job(model: Model, job: Job, edit store: Store) -> Bool {
  var entry = copy store.report.units.get(job.unit_name)
    else Entry { status: :unfinished, basis: none, tally: Tally.new() }
  entry.status = :unfinished
  status: Status = {
    replay_stream(model, job, edit entry, edit store)
    :complete
  } catch Stopped(stopped) {
    stopped.log(job.label)
    :stopped("{job.label}: {stopped.reason}")
  }

  store.put(job.unit_name, Entry { ..entry, status })
  status is :complete
}

fn replay_stream(model: Model, job: Job, edit entry: Entry, edit store: Store) {
  unit = find_unit(model, job.unit_name)
  contents = io.read(job.path) catch e { fail Stopped { reason: "{e.reason}" } }
  recorded = stream.parse(contents, job.interval)
  basis = Basis {
    constants_checksum: unit.constants_checksum,
    interval_seconds: job.interval.float_seconds(),
  }

  if obstacle_to_resuming(entry, basis, unit, recorded) is some(obstacle) {
    fail Stopped { ..obstacle, reason: "can't resume: {obstacle.reason}" }
  }

  entry.basis = basis
  readings = recorded.readings
  while entry.tally.counted() < readings.size {
    counted = entry.tally.counted()
    end = counted + min(readings.size - counted, store.intervals_until_save())
    replay.replay(model, unit, job.interval, readings[..end], edit entry.tally) catch halt {
      fail stop.at_interval(halt, unit, readings, entry.tally.counted())
    }

    store.put(job.unit_name, entry)
  }

  if recorded.damage is some(damage) { fail stop.at_damage(damage, recorded) }
}

// A new replay with this basis, range and stream would reach the entry's total.
spec fn is_total_of(entry: Entry, basis: Basis, unit: Unit, readings: [Reading]) -> Bool {
  entry.basis is some(saved)
    and saved.constants_checksum == basis.constants_checksum
    and saved.interval_seconds == basis.interval_seconds
    and entry.tally.matches(readings)
    and every at in 0..entry.tally.resume_at - 1 {
      unit.min_load <= readings[at].load <= unit.max_load
    }
}

fn obstacle_to_resuming(entry: Entry, basis: Basis, unit: Unit, recorded: Stream) -> Stopped? {
  claim (result is none)
    == (entry.tally.resume_at == 1 or is_total_of(entry, basis, unit, recorded.readings))

  counted = entry.tally.counted()
  if counted == 0 { return none }
  if entry.basis?.constants_checksum != basis.constants_checksum {
    return Stopped { reason: "the report's total is from other constants" }
  }

  if entry.basis != basis {
    return Stopped { reason: "the report's total is from another --interval" }
  }

  if recorded.readings.size < counted and recorded.damage is some(damage) {
    return stop.at_damage(damage, recorded)
  }

  if not entry.tally.is_from(recorded.readings) {
    return Stopped { reason: "the report's total is from other readings" }
  }

  index =
    try recorded.readings[..counted].find_where(reading => not replay.accepts(unit, reading.load))
  stop.at_interval(:out_of_range, unit, recorded.readings, index)
}

fn find_unit(model: Model, name: Str) -> Unit {
  found = replay.find_unit(model, name) catch halt { fail Stopped { reason: stop.explain(halt) } }
  found else fail Stopped { reason: "the constants file has no unit named {name}" }
}
