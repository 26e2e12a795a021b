// Compares any series of edits and runs with a plain model of the report.
import csv
import server/scenarios { CommandResult, write_file }
import ../aging
import ../report
import ../testing/commands { saved_report, saved_units, thermal, with_tool }
import ../testing/streams { test_readings, timed_text }

// T1 is refitted in the second constants file, and T2's range is widened to take an overload.
table Transformer | unit_name: Str {
  t1              | "T1"
  t2              | "T2"
}

table Level | load: F64 {
  light     | 0.5
  heavy     | 1.2
  overload  | 1.8
  absurd    | 2.5
}

type FewMissing = Int where 0 <= it <= 2

type Action =
  | append(Transformer, List<Level>)
  | append_after_gap(Transformer, FewMissing, Level)
  | change(Transformer, u8, Level)
  | cut(Transformer)
  | drop_row(Transformer, u8)
  | set_fill_gaps(FewMissing)
  | swap_constants
  | run_one(Transformer)
  | run_both
  | forget(Transformer, and_run: Transformer?)

type Actions = List<Action> where it.size <= 12

data PlainUnit {
  in_file: List<F64?> = [],  // none for a row that the logger dropped
  counted: List<F64> = [],
  filled_gaps: List<Int> = [],  // the first interval of each
  constants: List<F64> = [],
  is_complete: Bool = false,
  was_resumed: Bool = false,
  has_entry: Bool = false,
}

fn PlainUnit.file(self) -> Text {
  var rows = List<(Int, F64, F64)>()
  for at, written in @in_file {
    if written is some(load) { rows.push((15 * at, load, 30.0)) }
  }

  timed_text(rows)
}

// Runs a unit as NOTES.md says.
fn PlainUnit.run(edit self, transformer: Transformer, is_refitted: Bool, fill_gaps: Int) {
  constants: List<F64> = match transformer {
    :t1 => [if is_refitted { 56.0 } else { 55.0 }, 25.0, 5.0, 0.8, 0.8, 180.0, 5.0]
    :t2 => [45.0, 35.0, 4.5, 0.9, 0.8, 150.0, 7.0]
  }

  max_load = if transformer is :t2 and not is_refitted { 1.5 } else { 2.0 }
  var good = List<F64>(), filled_gaps = List<Int>(), missing = 0, is_whole = true
  for written in @in_file {
    load = written else {
      missing += 1
      continue
    }

    if load > max_load or missing > fill_gaps or missing > 0 and good.size == 1 {
      is_whole = false
      break
    }

    if missing > 0 {
      filled_gaps.push(good.size + 1)
      from = good[good.size - 1]
      for step in 1..=missing {
        good.push(from + (load - from) * F64(step) / F64(missing + 1))
      }
    }

    good.push(load)
    missing = 0
  }

  // A first reading that's alone or is followed by a gap isn't counted, unless it already was.
  if good.size == 1 and (is_whole or missing > 0) {
    is_whole = false
    if @counted.is_empty() { good.clear() }
  }

  can_resume =
    @counted.is_empty() or @constants == constants and good.first_items(@counted.size) == @counted
  @has_entry = true
  @was_resumed = can_resume
  @is_complete = can_resume and is_whole
  if can_resume {
    @counted = good
    @filled_gaps = filled_gaps
    @constants = constants
  }
}

// Each counted interval's hot spot, by the standard's equations.
fn PlainUnit.hot_spots(self) -> List<F64> {
  [oil_rise, winding_rise, ratio, n, m, oil_minutes, winding_minutes] = @constants else return []
  var hot_spots = List<F64>(), oil = 0.0, winding = 0.0
  for at, load in @counted {
    final_oil = oil_rise * ((load * load * ratio + 1.0) / (ratio + 1.0)).pow(n)
    final_winding = winding_rise * load.pow(2.0 * m)
    if at == 0 { (oil, winding) = (final_oil, final_winding) }
    oil += (final_oil - oil) * (1.0 - (-15.0 / oil_minutes).exp())
    winding += (final_winding - winding) * (1.0 - (-15.0 / winding_minutes).exp())
    hot_spots.push(30.0 + oil + winding)
  }

  hot_spots
}

fn expect_entry(entry: report.Entry, plain: PlainUnit) {
  expect if plain.is_complete { entry.status is :complete } else { entry.status is :stopped(_) }
  expect entry.tally.resume_at == plain.counted.size + 1

  hot_spots = plain.hot_spots()
  hours = hot_spots.sum(hot_spot => 0.25 * (15_000.0 / 383.0 - 15_000.0 / (hot_spot + 273.0)).exp())
  found = F64(entry.tally.aging_hours.units) / 1e9
  expect (found - hours).abs() <= 1e-9 * (F64(hot_spots.size) + hours)

  expect (entry.tally.hottest is none) == hot_spots.is_empty()
  peak = entry.tally.hottest else return
  reading = test_readings(plain.counted)[peak.interval - 1]
  expect peak.time == reading.time and peak.load == reading.load
  expect (peak.temperatures.hot_spot - hot_spots[peak.interval - 1]).abs() < 1e-9
  expect hot_spots.all(hot_spot => hot_spot < peak.temperatures.hot_spot + 1e-9)
}

// Checks the rows that `--show intervals` printed for one unit.
fn expect_rows(rows: [List<Text>], entry: report.Entry, plain: PlainUnit) {
  hot_spots = plain.hot_spots()
  var total: aging.Hours = 0
  for at, cells in rows {
    expect cells[1] == "{at + 1}" and cells[3] == "{plain.counted[at]}"
    expect cells[6].to_float() is some(printed) and (printed - hot_spots[at]).abs() < 0.05 + 1e-9
    total += aging.Hours.read(cells[7]) else panic("the aging isn't a number")
  }

  expect total == entry.tally.aging_hours
}

// Returns the stream and the interval of each line that says that a gap was filled.
fn told_gaps(result: CommandResult) -> List<Text> {
  result.stderr.lines().filter(line => line.contains("filled")).map(line => {
    words = line.replace(":", "")
    "{words.words().list()[1]} {words.words().list()[5]}"
  })
}

type FewIntervals = Int where 1 <= it <= 5

test "after any edits and runs, the report and the rows agree with a plain model" (
  actions: Actions,
  save_every: FewIntervals,
  first_fill_gaps: FewMissing,
  is_shown: Bool,
) with scenarios {
  with_tool(() => {
    var units = List.filled(2, PlainUnit { in_file: [0.5, 1.2] }), is_refitted = false
    var fill_gaps = first_fill_gaps
    for action in [Action.run_both] + actions + [Action.run_both] {
      var named = List<Transformer>(), forgotten: Transformer? = none
      match action {
        :append(to, levels) => units[Int(to)].in_file += levels.map(level => some(level.load))
        :append_after_gap(to, missing, level) => {
          edit loads = units[Int(to)].in_file
          if loads.size > 0 { loads.grow_by(missing, none) }
          loads.push(level.load)
        }
        :change(which, at, level) => {
          edit loads = units[Int(which)].in_file
          if loads.size > 0 { loads[Int(at) % loads.size] = level.load }
        }
        :cut(which) => _ = units[Int(which)].in_file.pop()
        :drop_row(which, at) => {
          edit loads = units[Int(which)].in_file
          if loads.size > 1 { loads[1 + Int(at) % (loads.size - 1)] = none }
        }
        :set_fill_gaps(most) => fill_gaps = most
        :swap_constants => is_refitted = not is_refitted
        :run_one(which) => named = [which]
        :run_both => named = [:t1, :t2]
        :forget(which, and_run) => {
          forgotten = which
          if and_run is some(replayed) { named = [replayed] }
        }
      }

      if named.is_empty() and forgotten is none { continue }
      constants = if is_refitted { "refitted" } else { "constants" }
      var command = "--save-every {save_every}"
      if fill_gaps > 0 { command.add(" --fill-gaps {fill_gaps}") }
      if is_shown { command.add(" --show intervals") }
      if forgotten is some(which) {
        command.add(" --forget {which.unit_name}")
        if not units[Int(which)].has_entry and not named.has(which) {
          earlier = saved_report()
          streams = named.map(other => " {other.unit_name}.csv").join("")
          expect thermal(command + streams, constants).exit_code == 2 and saved_report() == earlier
          continue
        }

        units[Int(which)] = PlainUnit { in_file: units[Int(which)].in_file }
      }

      for which in named {
        write_file("{which.unit_name}.csv", units[Int(which)].file())
        command.add(" {which.unit_name}.csv")
        units[Int(which)].run(which, is_refitted, fill_gaps)
      }

      is_complete = named.all(which => units[Int(which)].is_complete)
      result = thermal(command, constants)
      expect result.exit_code == if is_complete { 0 } else { 1 }
      saved = saved_units()
      for which in Transformer.all {
        plain = units[Int(which)]
        expect saved.has(which.unit_name) == plain.has_entry
        if plain.has_entry { expect_entry(saved[which.unit_name], plain) }
      }

      resumed = named.filter(which => units[Int(which)].was_resumed)
      expect told_gaps(result) == resumed.flat_map(
        which => units[Int(which)].filled_gaps.map(first => "{which.unit_name}.csv {first}")
      )

      if not is_shown { continue }
      rows = csv.rows(result.stdout, ',')
      var next = 1
      for which in resumed {
        plain = units[Int(which)]
        own = rows[next..next + plain.counted.size]
        expect own.all(cells => cells[0] == which.unit_name)
        expect_rows(own, saved[which.unit_name], plain)
        next += own.size
      }

      expect next == rows.size
    }
  })
}
