// Takes each stream from its file to its entry in the report.
import io
import ./gaps { MaxMissing }
import ./messages
import ./ranges { is_in_range, is_sound }
import ./replay { aging_worked_out, intervals_worked_out }
import ./report { Entry, Report, Status }
import ./resume { basis_of, is_total_of }
import ./stop { Stopped }
import ./store { Store }
import ./stream { Interval, Reading, Stream }
import ./tally { Tally }
import ./thermal { Model, Unit }

part run_terms

// A unit's stream. `label` is the file's name as the user gave it.
pub data Job {
  unit_name: Text,
  path: Path,
  label: Text,
  interval: Interval,
  max_missing: MaxMissing,
  is_shown: Bool,
}

// The readings of each unit that's to be shown, if its total could be resumed. They're kept because
// a second read might find that the file has changed, or wait forever on a pipe.
pub type Resumed = Map<Text, List<Reading>>

// Returns whether every stream is complete. It only fails if the report can't be saved.
pub fn run_jobs(
  model: Model,
  units: Map<Text, Unit>,
  jobs: [Job],
  edit store: Store,
  edit resumed: Resumed,
) -> Bool {
  // Each job is run once, in order, and the report that they leave is the one that's saved.
  claim before run_job(_, given, job, _, _) {
    run_job.calls.size < jobs.size
      and identical(job, jobs[run_job.calls.size])
      and identical(given, units)
  }

  // A unit's replay starts from the entry that it had when the run began, or from none.
  claim before run_job(_, _, job, given, _) {
    jobs[..run_job.calls.size].any(earlier => earlier.unit_name == job.unit_name)
      or identical(
        given.report.units.get(job.unit_name),
        (old store.report).units.get(job.unit_name),
      )
  }

  // Units with no stream are left alone, in each report that's saved on the way too.
  claim before Store.save(saving) {
    every other: Text {
      jobs.any(job => job.unit_name == other)
        or identical(saving.report.units.get(other), (old store.report).units.get(other))
    }
  }

  claim if succeeds { run_job.calls.size == jobs.size }
  claim if succeeds {
    any Store.save(saved) returned _ { identical(saved.report, store.report) }
  }

  // The result is true only if the report has every stream as complete, and false only if one
  // stopped.
  claim if succeeds { result == not run_job returned false }
  claim if succeeds and result {
    every job in jobs {
      store.report.units.get(job.unit_name) is some(entry) and entry.status is :complete
    }
  }

  claim every other: Text {
    jobs.any(job => job.unit_name == other)
      or identical(store.report.units.get(other), (old store.report).units.get(other))
  }

  var is_complete = true
  for at, job in jobs {
    invariant run_job.calls.size == at
    invariant every other: Text {
      jobs[..at].any(earlier => earlier.unit_name == other)
        or identical(store.report.units.get(other), (old store.report).units.get(other))
    }

    if not run_job(model, units, job, edit store, edit resumed) { is_complete = false }
  }

  store.save()
  is_complete
}

// Replays as much as it can of what the report lacks, and returns whether the stream is complete.
fn run_job(
  model: Model,
  units: Map<Text, Unit>,
  job: Job,
  edit store: Store,
  edit resumed: Resumed,
) -> Bool {
  spec had = (old store.report).units.get(job.unit_name)
  spec start = tally_in(old store.report, job.unit_name)

  // The intervals are worked out in order from the report's resume point.
  claim before replay.work_out(_, _, _, reading, so_far) { is_next(job, start, reading, so_far) }

  // None is worked out at a length that the stream hasn't shown to be right.
  claim before replay.work_out(_, _, length, _, _) { fits_stream(length) }

  // None is estimated from a row that's out of range.
  claim before replay.work_out(_, unit, _, _, so_far) { has_sound_next(unit, so_far) }

  // The filled gaps that are told of are those in a total that was resumed, each once.
  claim before messages.log_filled(label, readings, from, to) {
    tells_next(job, label, readings, from, to)
  }

  claim if succeeds { has_told_all(tally_in(store.report, job.unit_name)) }

  // Each report that's saved on the way, and the one that's left, has just those intervals added.
  claim before Store.save(saving) {
    has_grown(start, tally_in(saving.report, job.unit_name))
      and keeps_others(old store.report, saving.report, job.unit_name)
  }

  claim if succeeds { has_grown(start, tally_in(store.report, job.unit_name)) }
  claim keeps_others(old store.report, store.report, job.unit_name)

  // A unit is saved as complete only when every reading is in its total, and then it always is.
  claim before Store.save(saving) {
    if saving.report.units.get(job.unit_name) is some(saved) and saved.status is :complete {
      has_whole_stream(saved.tally)
    }
  }

  claim if succeeds {
    store.report.units.get(job.unit_name) is some(kept)
      and result == has_whole_stream(kept.tally)
      and if result { kept.status is :complete } else { kept.status is :stopped(_) }
  }

  // No unit is complete with an ambient that can't be weather, even if an earlier run counted it.
  claim if succeeds and result {
    last read_stream(_) returned recorded
      and every reading in recorded.readings { -60.0 <= reading.ambient <= 60.0 }
  }

  // A total is resumed exactly when it's from this unit's constants, this interval and this stream.
  // It grows only then, and only with those, and the report records them for the next run.
  claim before find_unit(among, _) { identical(among, units) }
  claim was_resumed() == is_resumable(job, had)
  claim before replay.work_out(_, unit, interval, _, _) {
    is_resumable(job, had) and is_for(job, unit, interval)
  }

  claim before Store.save(saving) {
    saving.report.units.get(job.unit_name) is some(saved)
      and has_right_basis(job, had, saved)
      and has_right_checksum(saved.tally)
  }

  claim if succeeds {
    store.report.units.get(job.unit_name) is some(kept)
      and has_right_basis(job, had, kept)
      and has_right_checksum(kept.tally)
  }

  claim if succeeds { has_own_peak(start, tally_in(store.report, job.unit_name)) }

  // The readings are kept for `--show` exactly when the total is resumed.
  claim keeps_readings(job, old resumed, resumed)

  // Every load or ambient that's out of range is rejected, under the stream's name.
  claim before Stopped.log(_, label) { label == job.label }
  claim if succeeds {
    not needs_rejections()
      or any Stopped.log(stopped, _) returned _ { rejects_each_bad_value(stopped) }
  }

  var entry = copy store.report.units.get(job.unit_name)
    else Entry { status: :unfinished, basis: none, tally: Tally.new() }
  entry.status = :unfinished
  status: Status = {
    replay_stream(model, units, job, edit entry, edit store, edit resumed)
    :complete
  } catch Stopped(stopped) {
    stopped.log(job.label)
    :stopped("{job.label}: {stopped.reason}")
  }

  store.put(job.unit_name, Entry { ..entry, status })
  status is :complete
}

// Resumes the entry and counts the rest of its stream. It fails unless the stream is then complete.
fn replay_stream(
  model: Model,
  units: Map<Text, Unit>,
  job: Job,
  edit entry: Entry,
  edit store: Store,
  edit resumed: Resumed,
) {
  claim has_grown(old entry.tally, entry.tally)
  claim keeps_others(old store.report, store.report, job.unit_name)
  claim before Store.save(saving) {
    saving.report.units.get(job.unit_name) is some(saved)
      and saved.status == old entry.status
      and has_grown(old entry.tally, saved.tally)
      and has_right_basis(job, old entry, saved)
      and has_right_checksum(saved.tally)
      and keeps_others(old store.report, saving.report, job.unit_name)
  }

  claim before replay.work_out(_, unit, interval, reading, so_far) {
    is_next(job, old entry.tally, reading, so_far)
      and is_resumable(job, old entry)
      and is_for(job, unit, interval)
      and fits_stream(interval)
      and has_sound_next(unit, so_far)
  }

  claim before messages.log_filled(label, readings, from, to) {
    tells_next(job, label, readings, from, to)
  }

  claim has_told_all(entry.tally)

  claim before find_unit(among, _) { identical(among, units) }
  claim was_resumed() == is_resumable(job, old entry)
  claim keeps_readings(job, old resumed, resumed)
  claim has_right_basis(job, old entry, entry)
  claim has_right_checksum(entry.tally)
  claim has_own_peak(old entry.tally, entry.tally)
  claim fails io.Error(_)
    or not needs_rejections()
    or fails Stopped(stopped) and rejects_each_bad_value(stopped)
  claim not fails io.Error(_) or Store.save failed _
  claim if not fails io.Error(_) { succeeds == has_whole_stream(entry.tally) }
  claim if succeeds {
    last read_stream(_) returned recorded
      and every reading in recorded.readings { -60.0 <= reading.ambient <= 60.0 }
  }

  unit = find_unit(units, job.unit_name)
  recorded = read_stream(job)
  readings = recorded.readings
  resume.prepare(edit entry, unit, job.interval, recorded)
  if job.is_shown { resumed[job.unit_name] = readings }

  // It takes a second reading to show that --interval is right. A first one that was counted at the
  // wrong length would block a run with the right one.
  countable = ranges.countable(unit, readings)
  end = if readings.size == 1 { 0 } else { countable }
  count_in_slices(model, unit, job, readings, end, edit entry, edit store)
  if stop.at_end(unit, recorded, countable) is some(stopped) { fail stopped }
}

// Counts the readings from the resume point to `end`, and gives the store the entry whenever a save
// is due. Each filled gap is told of once it's in the total, so before any save that has it.
fn count_in_slices(
  model: Model,
  unit: Unit,
  job: Job,
  readings: [Reading],
  end: Int,
  edit entry: Entry,
  edit store: Store,
) {
  proved require entry.tally.has_current_checksum(readings)
  proved require 0 <= end <= readings.size
    and every at in 0..end { is_in_range(unit, readings[at]) }

  messages.log_filled(job.label, readings, 0, entry.tally.counted())
  while entry.tally.counted() < end {
    invariant has_grown(old entry.tally, entry.tally)
    invariant keeps_others(old store.report, store.report, job.unit_name)
    invariant entry.tally.has_current_checksum(readings)
    invariant has_peak_of(readings, old entry.tally, entry.tally)
    invariant has_told(entry.tally.resume_at - 1)
    invariant entry.tally.resume_at <= max(end + 1, old entry.tally.resume_at)

    from = entry.tally.counted()
    to = from + min(end - from, store.intervals_until_save())
    replay.replay(model, unit, job.interval, readings[..to], edit entry.tally) catch halt {
      messages.log_filled(job.label, readings, from, entry.tally.counted())
      fail stop.at_interval(halt, unit, readings, entry.tally.counted())
    }

    messages.log_filled(job.label, readings, from, to)
    store.put(job.unit_name, entry)
  }
}

fn find_unit(units: Map<Text, Unit>, name: Str) -> Unit {
  claim succeeds == units.has(name)
  claim if succeeds { identical(result, units[name]) }

  units.get(name) else fail Stopped { reason: "the constants file has no unit named {name}" }
}

fn read_stream(job: Job) -> Stream {
  claim if succeeds { stream.is_regular(result.readings, job.interval) }
  claim if succeeds { gaps.is_well_filled(result.readings, job.max_missing) }
  claim if succeeds {
    any io.read(path, _) returned contents {
      path == job.path and identical(result, stream.parse(contents, job.interval, job.max_missing))
    }
  }

  contents = io.read(job.path) catch e { fail Stopped { reason: "{e.reason}" } }
  stream.parse(contents, job.interval, job.max_missing)
}
