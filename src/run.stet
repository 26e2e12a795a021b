// Takes each stream from its file to its entry in the report.
import io
import ./replay { aging_worked_out, intervals_worked_out }
import ./report { Basis, Entry, Report, Status }
import ./stop { Stopped }
import ./store { Store }
import ./stream { Interval, Reading, Stream }
import ./tally { Tally }
import ./thermal { Model, Unit }

// A unit's stream. `label` is the file's name as the user gave it.
pub data Job { unit_name: Text, path: Path, label: Text, interval: Interval }

// Returns whether every stream is complete. It only fails if the report can't be saved.
pub fn run_jobs(model: Model, jobs: [Job], edit store: Store) -> Bool {
  var is_complete = true
  for job in jobs {
    if not run_job(model, job, edit store) { is_complete = false }
  }

  store.save()
  is_complete
}

// A unit that the report doesn't have yet has counted nothing.
spec fn tally_in(report: Report, unit_name: Text) -> Tally {
  if report.units.get(unit_name) is some(entry) { entry.tally } else { Tally.new() }
}

// The later tally is the earlier one, plus just the intervals that have been worked out.
spec fn has_grown(earlier: Tally, later: Tally) -> Bool {
  later.resume_at == earlier.resume_at + intervals_worked_out()
    and later.aging_hours.units == earlier.aging_hours.units + aging_worked_out()
}

// The reading is the stream's first that isn't in the total, and the tally has all those before it.
spec fn is_next(job: Job, start: Tally, reading: Reading, so_far: Tally) -> Bool {
  so_far.resume_at == start.resume_at + intervals_worked_out()
    and last read_stream(asked) returned recorded
    and identical(asked, job)
    and so_far.resume_at <= recorded.readings.size
    and identical(reading, recorded.readings[so_far.resume_at - 1])
}

// The stream was read to its end, the total could be resumed, and no reading is missing from it.
spec fn has_whole_stream(tally: Tally) -> Bool {
  last read_stream(_) returned recorded
    and recorded.damage is none
    and obstacle_to_resuming returned none
    and tally.resume_at == recorded.readings.size + 1
}

spec fn keeps_others(earlier: Report, later: Report, unit_name: Text) -> Bool {
  every other: Text {
    other == unit_name or identical(later.units.get(other), earlier.units.get(other))
  }
}

// Replays as much as it can of what the report lacks, and returns whether the stream is complete.
fn run_job(model: Model, job: Job, edit store: Store) -> Bool {
  spec start = tally_in(old store.report, job.unit_name)

  // The intervals are worked out in order from the report's resume point.
  claim before replay.work_out(_, _, _, reading, so_far) { is_next(job, start, reading, so_far) }

  // Each report that's saved on the way, and the one that's left, has just those intervals added.
  claim before Store.save(saving) {
    has_grown(start, tally_in(saving.report, job.unit_name))
      and keeps_others(old store.report, saving.report, job.unit_name)
  }

  claim if succeeds { has_grown(start, tally_in(store.report, job.unit_name)) }
  claim keeps_others(old store.report, store.report, job.unit_name)

  // A unit is saved as complete only when every reading is in its total, and then it always is.
  claim before Store.save(saving) {
    if saving.report.units.get(job.unit_name) is some(saved) and saved.status is :complete {
      has_whole_stream(saved.tally)
    }
  }

  claim if succeeds {
    store.report.units.get(job.unit_name) is some(kept)
      and result == has_whole_stream(kept.tally)
      and if result { kept.status is :complete } else { kept.status is :stopped(_) }
  }

  var entry = copy store.report.units.get(job.unit_name)
    else Entry { status: :unfinished, basis: none, tally: Tally.new() }
  entry.status = :unfinished
  status: Status = {
    replay_stream(model, job, edit entry, edit store)
    :complete
  } catch Stopped(stopped) {
    stopped.log(job.label)
    :stopped("{job.label}: {stopped.reason}")
  }

  store.put(job.unit_name, Entry { ..entry, status })
  status is :complete
}

// Counts the stream's remaining intervals in slices, and gives the store the entry after each.
fn replay_stream(model: Model, job: Job, edit entry: Entry, edit store: Store) {
  claim has_grown(old entry.tally, entry.tally)
  claim keeps_others(old store.report, store.report, job.unit_name)
  claim before Store.save(saving) {
    saving.report.units.get(job.unit_name) is some(saved)
      and saved.status == old entry.status
      and has_grown(old entry.tally, saved.tally)
      and keeps_others(old store.report, saving.report, job.unit_name)
  }

  claim before replay.work_out(_, _, _, reading, so_far) {
    is_next(job, old entry.tally, reading, so_far)
  }

  claim not fails io.Error(_) or Store.save failed _
  claim if not fails io.Error(_) { succeeds == has_whole_stream(entry.tally) }

  unit = find_unit(model, job.unit_name)
  recorded = read_stream(job)
  basis = Basis {
    constants_checksum: unit.constants_checksum,
    interval_seconds: job.interval.float_seconds(),
  }

  if obstacle_to_resuming(entry, basis, unit, recorded) is some(obstacle) {
    fail Stopped { ..obstacle, reason: "can't resume: {obstacle.reason}" }
  }

  entry.basis = basis
  readings = recorded.readings
  while entry.tally.counted() < readings.size {
    invariant has_grown(old entry.tally, entry.tally)
    invariant keeps_others(old store.report, store.report, job.unit_name)

    counted = entry.tally.counted()
    end = counted + min(readings.size - counted, store.intervals_until_save())
    replay.replay(model, unit, job.interval, readings[..end], edit entry.tally) catch halt {
      fail stop.at_interval(halt, unit, readings, entry.tally.counted())
    }

    store.put(job.unit_name, entry)
  }

  if recorded.damage is some(damage) { fail stop.at_damage(damage, recorded) }
}

// A new replay with this basis, range and stream would reach the entry's total.
spec fn is_total_of(entry: Entry, basis: Basis, unit: Unit, readings: [Reading]) -> Bool {
  entry.basis is some(saved)
    and saved.constants_checksum == basis.constants_checksum
    and saved.interval_seconds == basis.interval_seconds
    and entry.tally.matches(readings)
    and every at in 0..entry.tally.resume_at - 1 {
      unit.min_load <= readings[at].load <= unit.max_load
    }
}

fn obstacle_to_resuming(entry: Entry, basis: Basis, unit: Unit, recorded: Stream) -> Stopped? {
  claim (result is none)
    == (entry.tally.resume_at == 1 or is_total_of(entry, basis, unit, recorded.readings))

  counted = entry.tally.counted()
  if counted == 0 { return none }
  if entry.basis?.constants_checksum != basis.constants_checksum {
    return Stopped { reason: "the report's total is from other constants" }
  }

  if entry.basis != basis {
    return Stopped { reason: "the report's total is from another --interval" }
  }

  if recorded.readings.size < counted and recorded.damage is some(damage) {
    return stop.at_damage(damage, recorded)
  }

  if not entry.tally.is_from(recorded.readings) {
    return Stopped { reason: "the report's total is from other readings" }
  }

  index =
    try recorded.readings[..counted].find_where(reading => not replay.accepts(unit, reading.load))
  stop.at_interval(:out_of_range, unit, recorded.readings, index)
}

fn find_unit(model: Model, name: Str) -> Unit {
  found = replay.find_unit(model, name) catch halt { fail Stopped { reason: stop.explain(halt) } }
  found else fail Stopped { reason: "the constants file has no unit named {name}" }
}

fn read_stream(job: Job) -> Stream {
  claim if succeeds {
    any io.read(path, _) returned contents {
      path == job.path and identical(result, stream.parse(contents, job.interval))
    }
  }

  contents = io.read(job.path) catch e { fail Stopped { reason: "{e.reason}" } }
  stream.parse(contents, job.interval)
}
