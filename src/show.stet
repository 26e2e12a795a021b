// Prints each unit's counted intervals as CSV. It only reads the report.
import csv
import io
import zone { Zone }
import ./aging { Aging }
import ./degrees
import ./history { Step }
import ./local_time
import ./periods { Day, Limits, Spell }
import ./report { Report }
import ./run { Job, Resumed }
import ./stop { Stopped }
import ./stream { Interval, Reading }
import ./tally { Tally }
import ./thermal { Model, Unit }

pub table View | header: Str {
  intervals    | "unit,interval,time,load,ambient,top_oil,hot_spot,aging_hours"
  days         | "unit,day,hours,hours_over,aging_hours,life_percent,max_top_oil,max_hot_spot"
  spells       | "unit,start,end,hours,aging_hours,max_top_oil,max_hot_spot"
}

pub data Settings { view: View, zone: Zone, limits: Limits }

const normal_life_hours = 180_000

type Length = Decimal(3)
type Percent = Decimal(6)

// Returns whether every unit got its rows.
pub fn print(
  settings: Settings,
  model: Model,
  units: Map<Text, Unit>,
  jobs: [Job],
  resumed: Resumed,
  report: Report,
) -> Bool {
  // A unit's rows are made from just the intervals that were retraced for it, from its own readings
  // and against its own total.
  claim before add_rows(_, job, steps, _) {
    last history.retrace(_, unit, interval, readings, saved) returned retraced
      and identical(steps, retraced)
      and identical(units.get(job.unit_name), some(unit))
      and interval == job.interval
      and resumed.get(job.unit_name) is some(kept)
      and identical(readings, kept)
      and report.units.get(job.unit_name) is some(entry)
      and identical(saved, entry.tally)
  }

  claim if succeeds { result == (add_rows.calls.size == jobs.size) }

  var shown = 0
  io.with_stdout(add => {
    add("{settings.view.header}\n")
    for job in jobs {
      readings = resumed.get(job.unit_name) else continue  // The replay has said why.
      saved = report.units[job.unit_name].tally
      steps = steps_to_show(
        settings.zone,
        model,
        units[job.unit_name],
        job,
        readings,
        saved,
      ) catch stopped {
        stopped.log(job.label)
        continue
      }

      add_rows(settings, job, steps, add)
      shown += 1
    }
  })

  shown == jobs.size
}

// Everything that could deny a unit its rows is here, so that it gets all of them or none.
fn steps_to_show(
  zone: Zone,
  model: Model,
  unit: Unit,
  job: Job,
  readings: [Reading],
  saved: Tally,
) -> List<Step> {
  counted = readings[..saved.counted()]
  if counted.find_where(reading => not local_time.is_writable(zone, reading.time)) is some(index) {
    fail stop.without_rows(readings, index, "its time in --zone is outside the years 0 to 9999")
  }

  history.retrace(model, unit, job.interval, readings, saved) catch e {
    fail match e {
      :halted(halt, index) => stop.without_rows(readings, index, stop.explain(halt))
      :other_total(aging) => Stopped {
        reason: "no rows: they'd add up to {aging} hours, but the report has {saved.aging_hours}",
      }
    }
  }
}

fn add_rows(settings: Settings, job: Job, steps: [Step], add: fn([u8]) fails io.Error) {
  match settings.view {
    :intervals => for index, step in steps { add(interval_row(job, settings.zone, index, step)) }
    :days => for day in periods.days(steps, settings.zone, settings.limits) {
      add(day_row(job, day))
    }
    :spells => for spell in periods.spells(steps, settings.limits) {
      add(spell_row(job, settings.zone, spell))
    }
  }
}

fn interval_row(job: Job, zone: Zone, index: Int, step: Step) -> Text {
  csv_row([
    job.unit_name,
    "{index + 1}",
    local_time.text(zone, step.reading.time),
    "{step.reading.load}",
    "{step.reading.ambient}",
    degrees.text(step.temperatures.top_oil),
    degrees.text(step.temperatures.hot_spot),
    "{step.aging}",
  ])
}

fn day_row(job: Job, day: Day) -> Text {
  csv_row([
    job.unit_name,
    "{day.date}",
    "{hours(day.totals.intervals, job.interval)}",
    "{hours(day.totals.intervals_over, job.interval)}",
    "{day.totals.aging}",
    "{life_percent(day.totals.aging)}",
    degrees.text(day.totals.max_top_oil),
    degrees.text(day.totals.max_hot_spot),
  ])
}

fn spell_row(job: Job, zone: Zone, spell: Spell) -> Text {
  csv_row([
    job.unit_name,
    local_time.text(zone, spell.start),
    if spell.end is some(end) { local_time.text(zone, end) } else { "" },
    "{hours(spell.totals.intervals, job.interval)}",
    "{spell.totals.aging}",
    degrees.text(spell.totals.max_top_oil),
    degrees.text(spell.totals.max_hot_spot),
  ])
}

fn hours(count: Int, interval: Interval) -> Length {
  Length.from_ratio((interval * count).micros(), 1h.micros(), :half_up)
    else panic("any Duration fits, in hours")
}

fn life_percent(used: Aging) -> Percent {
  Percent.from_ratio(used.units, normal_life_hours * 1_000_000_000 / 100, :half_up)
    else panic("the percent has fewer digits than the hours")
}

fn csv_row(cells: [Text]) -> Text {
  var line = ""
  csv.add_exact_row(edit line, cells, ',', :lf)
  line
}
