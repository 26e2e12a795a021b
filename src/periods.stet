// Adds up a unit's intervals by day, and by spell.
import time
import zone { Zone }
import ./aging { Aging }
import ./history { Step }
import ./thermal { Celsius, Temperatures }

// In °C.
pub data Limits { hot_spot: F64, top_oil: F64 }

// What some intervals come to. The two maximums may be from different ones.
pub data Totals {
  intervals: Int,
  intervals_over: Int,
  aging: Aging,
  max_top_oil: Celsius,
  max_hot_spot: Celsius,
}

pub data Day { date: time.Date, totals: Totals }

// An unbroken series of intervals that are over. It has no `end` if it may not have finished.
pub data Spell { start: Moment, end: Moment?, totals: Totals }

// How every view prints a temperature.
pub fn degrees(temperature: Celsius) -> Text { temperature.to_fixed(1) }

// This goes by the printed figures, so that a reader of the rows would say the same.
pub fn is_over(temperatures: Temperatures, limits: Limits) -> Bool {
  as_printed(temperatures.hot_spot) > limits.hot_spot
    or as_printed(temperatures.top_oil) > limits.top_oil
}

fn as_printed(temperature: Celsius) -> F64 {
  degrees(temperature).to_float() else panic("a temperature prints as a number")
}

fn totals_of(steps: [Step], limits: Limits) -> Totals {
  require steps.size > 0

  first = steps[0].temperatures
  var totals = Totals {
    intervals: steps.size,
    intervals_over: 0,
    aging: 0,
    max_top_oil: first.top_oil,
    max_hot_spot: first.hot_spot,
  }

  for step in steps {
    if is_over(step.temperatures, limits) { totals.intervals_over += 1 }
    totals.aging += step.aging
    totals.max_top_oil = max(totals.max_top_oil, step.temperatures.top_oil)
    totals.max_hot_spot = max(totals.max_hot_spot, step.temperatures.hot_spot)
  }

  totals
}

// A day's intervals needn't be next to each other, since some clocks have gone back across
// midnight.
pub fn days(steps: [Step], zone: Zone, limits: Limits) -> List<Day> {
  by_date = steps.group_by(step => zone.to_local(step.reading.time).date)
  by_date.keys().sorted().map(date => Day { date, totals: totals_of(by_date[date], limits) })
}

pub fn spells(steps: [Step], limits: Limits) -> List<Spell> {
  var found = List<Spell>()
  for series in series_of(steps.map(step => is_over(step.temperatures, limits))) {
    found.push(Spell {
      start: steps[series.from].reading.time,
      end: steps.get(series.to)?.reading.time,
      totals: totals_of(steps[series.from..series.to], limits),
    })
  }

  found
}

// The indexes in `from..to`.
data Series { from: Int, to: Int }

// Each unbroken series of flags that are set, in order.
fn series_of(flags: [Bool]) -> List<Series> {
  var found = List<Series>(), from = 0
  for at, is_set in flags {
    if is_set { continue }
    if from < at { found.push(Series { from, to: at }) }
    from = at + 1
  }

  if from < flags.size { found.push(Series { from, to: flags.size }) }
  found
}
