// Steps a unit's readings through the library, and counts each interval once it has an answer.
import runtime
import tasks
import ./aging
import ./ranges { is_in_range }
import ./stream { Interval, Reading }
import ./tally { Outcome, Tally }
import ./thermal { Model, Temperatures, Thermal, Unit }

// Why the interval at the resume point wasn't counted.
pub type Halt =
  | out_of_range  // its load, its ambient or both
  | constants_changed
  | too_much_aging
  | library_failed
  | hot_spot_below_top_oil

// A crash that comes back this often is caused by the input, and more tries wouldn't get past it.
pub const max_tries = 3

// Looks up all of a run's units in one call. If one were looked up later, it might come from a
// model that a crash had rebuilt from an edited file.
pub fn load_units(model: Model, names: [Text]) -> Map<Text, Unit> {
  claim if succeeds {
    any Thermal.load(_, asked) returned found { asked == names and identical(found, result) }
  }

  despite_crashes(() => model.load(names))
}

// How many intervals have been worked out so far, and their aging in billionths of an hour.
pub spec fn intervals_worked_out() -> Int { work_out.calls.count(call => call.result is not none) }

pub spec fn aging_worked_out() -> Int {
  work_out.calls.sum(call => if call.result is some(outcome) { outcome.aging.units } else { 0 })
}

// Counts the readings from the tally's resume point on. If it fails, the tally has every interval
// before the one that's at fault.
pub fn replay(
  model: Model,
  unit: Unit,
  interval: Interval,
  readings: [Reading],
  edit tally: Tally,
) {
  require tally.counted() <= readings.size

  // The total grows by the aging of each interval that was worked out, and the resume point moves
  // past just those intervals.
  claim tally.aging_hours.units == old tally.aging_hours.units + aging_worked_out()
  claim tally.resume_at == old tally.resume_at + intervals_worked_out()

  claim before work_out(_, asked, length, _, _) { identical(asked, unit) and length == interval }

  // The readings are worked out in order, each from the temperatures of the one before.
  claim before work_out(_, _, _, reading, so_far) {
    so_far.resume_at == old tally.resume_at + intervals_worked_out()
      and so_far.resume_at <= readings.size
      and identical(reading, readings[so_far.resume_at - 1])
  }

  claim before work_out(_, _, _, _, so_far) {
    identical(so_far, old tally)
      or last work_out returned previous and identical(so_far.latest, some(previous.temperatures))
  }

  // What's counted is the outcome that was just worked out, for that same reading.
  claim before Tally.count(_, reading, outcome) {
    last work_out(_, _, _, asked, _) returned answer
      and identical(asked, reading)
      and identical(answer, outcome)
  }

  // After a single interval, the tally shows what the library made of it.
  claim if succeeds and tally.resume_at == old tally.resume_at + 1 {
    tally.latest is some(latest)
      and aging.during(interval, latest.hot_spot) is some(hours)
      and tally.aging_hours.units == old tally.aging_hours.units + hours.units
  }

  // Aging is never taken back, no reading is left over, and none is made up.
  claim tally.aging_hours >= old tally.aging_hours
  claim if succeeds {
    tally.resume_at == readings.size + 1
  } else {
    tally.resume_at <= readings.size
  }

  // The checksum keeps up with the total, so the same stream can always be resumed.
  claim if (old tally).has_current_checksum(readings) { tally.has_current_checksum(readings) }

  // No reading that's out of range is counted or stepped, and a rejection points at such a one.
  claim every at in old tally.resume_at - 1..tally.resume_at - 1 { is_in_range(unit, readings[at]) }

  claim before Thermal.step(_, _, _, load, _, _) { unit.min_load <= load <= unit.max_load }
  claim before Thermal.step(_, _, _, _, ambient, _) { -60.0 <= ambient <= 60.0 }
  claim before Tally.count(_, reading, _) { is_in_range(unit, reading) }
  claim if fails {
    (fails Halt.out_of_range) == not is_in_range(unit, readings[tally.resume_at - 1])
  }

  // A new peak has the time, the load and the temperatures of the interval that it names.
  claim identical(tally.hottest, old tally.hottest)
    or tally.hottest is some(peak)
      and old tally.resume_at <= peak.interval < tally.resume_at
      and peak.time == readings[peak.interval - 1].time
      and identical(peak.load, readings[peak.interval - 1].load)
      and any work_out(_, _, _, _, so_far) returned outcome {
        so_far.resume_at == peak.interval and identical(outcome.temperatures, peak.temperatures)
      }

  // No interval is hotter than the peak, and none that comes before a new peak is as hot.
  claim every work_out(_, _, _, _, so_far) returned outcome {
    tally.hottest is some(peak)
      and outcome.temperatures.hot_spot <= peak.temperatures.hot_spot
      and (outcome.temperatures.hot_spot < peak.temperatures.hot_spot
        or so_far.resume_at >= peak.interval
        or identical(tally.hottest, old tally.hottest))
  }

  claim if old tally.hottest is some(earlier) {
    identical(tally.hottest, old tally.hottest)
      or tally.hottest is some(peak) and peak.temperatures.hot_spot > earlier.temperatures.hot_spot
  }

  while tally.counted() < readings.size {
    invariant tally.resume_at > old tally.resume_at or identical(tally, old tally)

    reading = readings[tally.counted()]
    tally.count(reading, work_out(model, unit, interval, reading, tally))
  }
}

// Works out the interval at the resume point. It can't change the tally, so whatever goes wrong
// here leaves no trace in the total.
fn work_out(
  model: Model,
  unit: Unit,
  interval: Interval,
  reading: Reading,
  tally: Tally,
) -> Outcome {
  // The library is given the reading as it was recorded, and the outcome is its answer.
  claim before Thermal.step(_, asked, start, load, ambient, length) {
    identical(asked, unit)
      and identical(start, tally.latest)
      and identical(load, reading.load)
      and identical(ambient, reading.ambient)
      and length == interval
  }

  claim if succeeds {
    any Thermal.step(_, _, _, _, _, _) returned answer { identical(answer, result.temperatures) }
  }

  claim if succeeds {
    aging.during(interval, result.temperatures.hot_spot) == result.aging
  }

  claim if succeeds { result.temperatures.hot_spot >= result.temperatures.top_oil }
  claim (fails Halt.out_of_range) == not is_in_range(unit, reading)

  if not ranges.accepts(unit, reading) { fail Halt.out_of_range }
  temperatures = despite_crashes(() => {
    model.step(
      unit, tally.latest, reading.load, reading.ambient, interval,
    ) catch thermal.ConstantsChanged(_) {
      fail Halt.constants_changed
    }
  })

  hours = aging.during(interval, temperatures.hot_spot) else fail Halt.too_much_aging
  if not tally.has_room_for(hours) { fail Halt.too_much_aging }
  Outcome { temperatures, aging: hours }
}

// Repeats a call of the library that crashed. The model has to come from `reopen.after_crash`,
// which rebuilds it from its file for the next try.
pub fn despite_crashes<R: Copy + Owned, E: Copy>(call: concurrent fn() -> R fails E) -> R {
  for _ in 0..max_tries {
    return tasks.isolated(call) catch tasks.StopReport(report) {
      if report.reason is not :panic { panic("nothing limits or cancels a call of the library") }

      // The guarded claim refused the answer. That's not a crash, and the library would say it
      // again.
      if runtime.last_stop()?.kind == "Ensures" { fail Halt.hot_spot_below_top_oil }
      continue
    }
  }

  fail Halt.library_failed
}
