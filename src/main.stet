// thermal --constants FILE --report FOLDER [--forget UNIT]... [--show VIEW] [STREAM...]
//
// Replays load streams through the C thermal model, and totals each unit's insulation aging.
import cli
import grants
import io
import reopen
import system
import tzdata
import ./constants
import ./gaps { MaxMissing }
import ./history
import ./periods { Limits }
import ./replay
import ./report { Report }
import ./run { Job }
import ./show { View }
import ./store { SaveEvery, Store }
import ./stream { Interval }
import ./tally { Tally }
import ./thermal { Model, Thermal, Unit }

// There's no other way to a total, or to the library's temperatures, than the one that's proved.
claim never uses Tally.count except [replay.replay]
claim never uses Thermal.step except [replay.replay]
claim never uses replay.replay except [run.run_job, history.retrace]

// The library only loads or steps where a crash is caught, and the call is tried again.
claim before Thermal.load(_, _) inside replay.despite_crashes { true }
claim before Thermal.step(_, _, _, _, _, _) inside replay.despite_crashes { true }

// Nor is there another way into the report, or to its file.
claim never uses Store.put except [run.run_job]
claim never uses Store.forget except [run_all]
claim never uses run.run_job except [run.run_jobs]
claim never uses files except [files.read, Store.open, Store.save]

// An ambient that can't be weather never reaches the library or a total.
claim before Thermal.step(_, _, _, _, ambient, _) { -60.0 <= ambient <= 60.0 }
claim before Tally.count(_, reading, _) { -60.0 <= reading.ambient <= 60.0 }

// Replays load streams through each transformer's thermal model, and totals its insulation aging.
data Options {
  constants: cli.File,  // each unit's fitted constants and range of load
  report: cli.File,  // where report.json is kept, and resumed from
  interval: Interval = 15m,  // the time from one reading to the next
  fill_gaps: MaxMissing = 0,  // estimate the readings of each gap that lacks N or fewer
  save_every: SaveEvery = 100_000,  // save the report after every N intervals
  forget: List<Text>,  // first remove this unit's entry from the report
  show: Text?,  // print CSV in place of the summary, by intervals, days or spells
  zone: Text = "UTC",  // the time zone of --show's days and times, such as America/Los_Angeles
  hot_spot_limit: Text = "120",  // --show counts an interval as over if its hot spot is above this
  top_oil_limit: Text = "105",  // or if its top oil is above this
  streams: List<cli.File>,  // a file named UNIT.csv, with the columns time, load and ambient
} where streams.size > 0 or forget.size > 0, "expected a STREAM or --forget"

Options is cli.Cli {
  constants as "--constants FILE",
  report as "--report FOLDER",
  forget as "--forget UNIT",
  show as "--show VIEW",
  zone as "--zone NAME",
  hot_spot_limit as "--hot-spot-limit DEGREES",
  top_oil_limit as "--top-oil-limit DEGREES",
  streams as "STREAM"
}

// What ends the whole run, and not just one stream.
data Failure { exit_code: u8, message: Text }

fn cant_start(message: Str) -> Failure { Failure { exit_code: 2, message } }

fn cant_write(message: Str) -> Failure { Failure { exit_code: 3, message } }

// Returns none without --show. These options are read as text, since cli's own messages leave out
// the value that's wrong.
fn show_settings(options: Options) -> show.Settings? {
  zone = tzdata.load(options.zone) else fail bad_value("--zone", options.zone, "a known time zone")
  limits = Limits {
    hot_spot: read_limit("--hot-spot-limit", options.hot_spot_limit),
    top_oil: read_limit("--top-oil-limit", options.top_oil_limit),
  }

  name = try options.show
  view = View.from_name(name)
    else fail bad_value("--show", name, "one of {View.all.map(view => view.name).join(", ")}")
  show.Settings { view, zone, limits }
}

fn read_limit(option: Str, value: Str) -> F64 {
  stream.finite_number(value) else fail bad_value(option, value, "a finite number")
}

fn bad_value(option: Str, value: Str, expected: Str) -> Failure {
  cant_start("{option}: \"{value}\" isn't {expected}")
}

fn plan_jobs(options: Options) -> List<Job> {
  claim if succeeds { result.size == options.streams.size }
  claim if succeeds {
    every at, job in result {
      job.path == options.streams[at].path()
        and job.label == options.streams[at].text()
        and job.interval == options.interval
        and job.max_missing == options.fill_gaps
        and job.is_shown == (options.show is not none)
    }
  }

  claim if succeeds {
    every at, job in result {
      every earlier in result[..at] { earlier.unit_name != job.unit_name }
    }
  }

  is_shown = options.show is not none
  var jobs = List<Job>(), names = Set<Text>()
  for file in options.streams {
    label = file.text()
    unit_name = (label.cut_last('/').1 else label).trim_suffix(".csv")
    if names.has(unit_name) {
      fail cant_start("there's more than one stream for {unit_name}")
    }

    names.add(unit_name)
    jobs.push(Job {
      unit_name,
      path: file.path(),
      label,
      interval: options.interval,
      max_missing: options.fill_gaps,
      is_shown,
    })
  }

  jobs
}

// A name that's in neither the report nor the run is probably mistyped, so nothing is forgotten.
fn check_forgettable(names: [Text], report: Report, jobs: [Job]) {
  claim succeeds == every name in names {
    report.units.has(name) or any job in jobs { job.unit_name == name }
  }

  claim if fails Failure(failure) { failure.exit_code == 2 }

  replayed = Set.of(jobs.map(job => job.unit_name))
  unknown = Set.of(names.filter(name => not report.units.has(name) and not replayed.has(name)))
  if unknown.is_empty() { return }

  listed = unknown.keys().join(", ")
  fail cant_start("can't forget {listed}: no entry in the report, and no stream in this run")
}

// Returns whether every stream was replayed to its end, and got any rows that were asked for.
fn run_all(options: Options) -> Bool {
  claim before run.run_jobs(_, units, jobs, store, _) {
    last plan_jobs(_) returned planned
      and identical(jobs, planned)
      and last replay.load_units(_, _) returned found
      and identical(units, found)
      and any Store.open(_, _) returned opened {
        store.report.is_without(options.forget, opened.report)
          and (options.forget.size > 0 or identical(store.report, opened.report))
      }
  }

  // Units are forgotten before any stream is replayed, and only once every name has been checked.
  claim before run.run_jobs(_, _, _, _, _) { options.forget.is_empty() or Store.forget returned _ }
  claim before Store.forget(store, names) {
    names == options.forget
      and not run.run_jobs called
      and last plan_jobs(_) returned planned
      and any check_forgettable(checked, report, jobs) returned _ {
        checked == names and identical(report, store.report) and identical(jobs, planned)
      }
  }

  // The rows are worked out from the report that the run has saved, and nothing is saved after
  // that.
  claim before show.print(_, _, _, _, _, report) {
    run.run_jobs returned _ and any Store.save(saved) returned _ { identical(saved.report, report) }
  }

  claim before Store.save(_) { not show.print called }
  claim before Store.open(_, _) { show_settings returned _ }
  claim if succeeds { (show.print called) == (options.show is not none) }

  claim if fails Failure(failure) { failure.exit_code is 2 | 3 }

  // A run that couldn't start has saved nothing.
  claim if fails Failure { exit_code: 2, .. } { Store.save never called }

  claim if succeeds {
    last run.run_jobs returned is_complete
      and result == (is_complete and not show.print returned false)
  }

  settings = show_settings(options)
  jobs = plan_jobs(options)
  model = reopen.after_crash(() => Model.open(grants.readable(options.constants.path())))
  units = load_constants(model, options.constants, jobs)
  var store = open_store(options), resumed: run.Resumed = Map()
  check_forgettable(options.forget, store.report, jobs)
  is_complete = update_report(options.forget, model, units, jobs, edit store, edit resumed)
  if settings is some(chosen) {
    has_all_rows = print_rows(chosen, model, units, jobs, resumed, store.report)
    return is_complete and has_all_rows
  }

  print_summary(store.report)
  is_complete
}

fn load_constants(model: Model, file: cli.File, jobs: [Job]) -> Map<Text, Unit> {
  constants.load(model, file, jobs.map(job => job.unit_name)) catch refused {
    fail cant_start("{file.text()}: {refused.reason}")
  }
}

fn open_store(options: Options) -> Store {
  Store.open(options.report.path(), options.save_every) catch e { fail cant_start(e.message) }
}

// Forgets these units and replays the streams. Returns whether every stream is complete.
fn update_report(
  to_forget: [Text],
  model: Model,
  units: Map<Text, Unit>,
  jobs: [Job],
  edit store: Store,
  edit resumed: run.Resumed,
) -> Bool {
  {
    if to_forget.size > 0 { store.forget(to_forget) }
    run.run_jobs(model, units, jobs, edit store, edit resumed)
  } catch e {
    fail cant_write("the report wasn't saved: {e.unquoted()}")
  }
}

// Returns whether every unit got its rows.
fn print_rows(
  settings: show.Settings,
  model: Model,
  units: Map<Text, Unit>,
  jobs: [Job],
  resumed: run.Resumed,
  report: Report,
) -> Bool {
  show.print(settings, model, units, jobs, resumed, report) catch e {
    fail cant_write("the rows are incomplete: {e}")
  }
}

fn print_summary(report: Report) {
  io.with_stdout(add => add(report.summary())) catch e {
    fail cant_write("the summary is incomplete: {e}")
  }
}

fn main() -> u8 {
  claim not run_all called or (result == 0) == (run_all returned true)

  options = cli.read<Options>("thermal") catch e { return cli.report(e) }
  is_complete = run_all(options) catch failure {
    return io.report(failure.exit_code, "thermal: {system.unquoted_line(failure.message)}")
  }

  if is_complete { 0 } else { 1 }
}
