// The terms that run.stet's claims use. Those that ask about calls are about one job.
part of run

// A unit that the report doesn't have yet has counted nothing.
spec fn tally_in(report: Report, unit_name: Text) -> Tally {
  if report.units.get(unit_name) is some(entry) { entry.tally } else { Tally.new() }
}

spec fn keeps_others(earlier: Report, later: Report, unit_name: Text) -> Bool {
  every other: Text {
    other == unit_name or identical(later.units.get(other), earlier.units.get(other))
  }
}

// The later tally is the earlier one, plus just the intervals that have been worked out.
spec fn has_grown(earlier: Tally, later: Tally) -> Bool {
  later.resume_at == earlier.resume_at + intervals_worked_out()
    and later.aging_hours.units == earlier.aging_hours.units + aging_worked_out()
}

// The reading is the stream's first that isn't in the total, and the tally has all those before it.
spec fn is_next(job: Job, start: Tally, reading: Reading, so_far: Tally) -> Bool {
  so_far.resume_at == start.resume_at + intervals_worked_out()
    and last read_stream(asked) returned recorded
    and identical(asked, job)
    and so_far.resume_at <= recorded.readings.size
    and identical(reading, recorded.readings[so_far.resume_at - 1])
}

// The interval at the resume point is in range, and isn't estimated from a row that's out of range.
spec fn has_sound_next(unit: Unit, so_far: Tally) -> Bool {
  last read_stream(_) returned recorded and is_sound(unit, recorded.readings, so_far.resume_at - 1)
}

// The latest search for filled gaps to tell of ended after this many intervals.
spec fn has_told(count: Int) -> Bool {
  last messages.log_filled(_, _, _, to) returned _ and to == count
}

// A search of the job's own readings starts at the first, or where the one before ended.
spec fn tells_next(job: Job, label: Str, readings: [Reading], from: Int, to: Int) -> Bool {
  label == job.label
    and from <= to
    and (has_told(from) or from == 0 and not messages.log_filled called)
    and last read_stream(_) returned recorded
    and identical(readings, recorded.readings)
}

spec fn has_told_all(tally: Tally) -> Bool {
  was_resumed() and has_told(tally.resume_at - 1)
    or not was_resumed() and not messages.log_filled called
}

// The stream has two readings that are this far apart.
spec fn fits_stream(length: Interval) -> Bool {
  last read_stream(_) returned recorded
    and recorded.readings.size >= 2
    and recorded.readings[1].time - recorded.readings[0].time == length
}

// The stream was read to its end and isn't a lone row, the total could be resumed, and no reading
// is missing from it.
spec fn has_whole_stream(tally: Tally) -> Bool {
  last read_stream(_) returned recorded
    and recorded.bad_line is none
    and recorded.readings.size != 1
    and was_resumed()
    and tally.resume_at == recorded.readings.size + 1
}

// The job's unit and stream were found, and any total that the report had is from them.
spec fn is_resumable(job: Job, had: Entry?) -> Bool {
  last find_unit(_, name) returned unit
    and name == job.unit_name
    and last read_stream(_) returned recorded
    and (had is not some(entry)
      or entry.tally.resume_at == 1
      or is_total_of(entry, basis_of(unit, job.interval), unit, recorded.readings))
}

spec fn was_resumed() -> Bool { resume.obstacle_to_resuming returned none }

spec fn keeps_readings(job: Job, earlier: Resumed, later: Resumed) -> Bool {
  job.is_shown
      and was_resumed()
      and last read_stream(_) returned recorded
      and identical(later.get(job.unit_name), some(recorded.readings))
      and every other: Text {
        other == job.unit_name or identical(later.get(other), earlier.get(other))
      }
    or not (job.is_shown and was_resumed()) and identical(later, earlier)
}

spec fn is_for(job: Job, unit: Unit, interval: Interval) -> Bool {
  interval == job.interval and last find_unit(_, _) returned found and identical(found, unit)
}

// The entry records the job's constants and interval, or else nothing was resumed and it still has
// the total and the basis that it had.
spec fn has_right_basis(job: Job, had: Entry?, entry: Entry) -> Bool {
  was_resumed()
      and last find_unit(_, _) returned unit
      and identical(entry.basis, some(basis_of(unit, job.interval)))
    or not was_resumed()
      and (had is not some(earlier)
        or identical(entry.basis, earlier.basis) and identical(entry.tally, earlier.tally))
}

// A resumed total has the current checksum of the readings that are in it.
spec fn has_right_checksum(tally: Tally) -> Bool {
  not was_resumed()
    or last read_stream(_) returned recorded and tally.has_current_checksum(recorded.readings)
}

// The hottest interval is the earlier tally's, or has the time and the load of its own reading.
spec fn has_peak_of(readings: [Reading], earlier: Tally, later: Tally) -> Bool {
  identical(later.hottest, earlier.hottest)
    or later.hottest is some(peak)
      and earlier.resume_at <= peak.interval < later.resume_at <= readings.size + 1
      and peak.time == readings[peak.interval - 1].time
      and identical(peak.load, readings[peak.interval - 1].load)
}

// The same, of the job's own stream.
spec fn has_own_peak(earlier: Tally, later: Tally) -> Bool {
  identical(later.hottest, earlier.hottest)
    or last read_stream(_) returned recorded and has_peak_of(recorded.readings, earlier, later)
}

// The total was resumed, and the stream has a recorded reading that's out of range.
spec fn needs_rejections() -> Bool {
  was_resumed()
    and last find_unit(_, _) returned unit
    and last read_stream(_) returned recorded
    and any reading in recorded.readings {
      not reading.is_filled and not is_in_range(unit, reading)
    }
}

spec fn rejects_each_bad_value(stopped: Stopped) -> Bool {
  last find_unit(_, _) returned unit
    and last read_stream(_) returned recorded
    and stopped.lists_each_bad_value(unit, recorded.readings, 0)
}
