// Adds up a unit's intervals by day, and by spell.
import time
import zone { Zone }
import ./aging { Aging }
import ./degrees
import ./history { Step, aging_of }
import ./thermal { Celsius, Temperatures }

// In °C.
pub data Limits { hot_spot: F64, top_oil: F64 }

// What some intervals come to. The two maximums may be from different ones.
pub data Totals {
  intervals: Int,
  intervals_over: Int,
  aging: Aging,
  max_top_oil: Celsius,
  max_hot_spot: Celsius,
}

pub data Day { date: time.Date, totals: Totals }

// An unbroken series of intervals that are over. It has no `end` if it may not have finished.
pub data Spell { start: Moment, end: Moment?, totals: Totals }

// This goes by the printed figures, so that a reader of the rows would say the same.
pub fn is_over(temperatures: Temperatures, limits: Limits) -> Bool {
  degrees.as_printed(temperatures.hot_spot) > limits.hot_spot
    or degrees.as_printed(temperatures.top_oil) > limits.top_oil
}

spec fn Totals.are_of(self, steps: [Step], limits: Limits) -> Bool {
  @intervals == steps.size
    and @intervals_over == steps.count(step => is_over(step.temperatures, limits))
    and @aging.units == aging_of(steps)
    and (every step in steps {
      step.temperatures.top_oil <= @max_top_oil and step.temperatures.hot_spot <= @max_hot_spot
    })
    and (any step in steps { step.temperatures.top_oil == @max_top_oil })
    and (any step in steps { step.temperatures.hot_spot == @max_hot_spot })
}

fn totals_of(steps: [Step], limits: Limits) -> Totals {
  require steps.size > 0
  claim result.are_of(steps, limits)

  first = steps[0].temperatures
  var totals = Totals {
    intervals: steps.size,
    intervals_over: 0,
    aging: 0,
    max_top_oil: first.top_oil,
    max_hot_spot: first.hot_spot,
  }

  for step in steps {
    if is_over(step.temperatures, limits) { totals.intervals_over += 1 }
    totals.aging += step.aging
    totals.max_top_oil = max(totals.max_top_oil, step.temperatures.top_oil)
    totals.max_hot_spot = max(totals.max_hot_spot, step.temperatures.hot_spot)
  }

  totals
}

fn date_of(step: Step, zone: Zone) -> time.Date { zone.to_local(step.reading.time).date }

// A day's intervals needn't be next to each other, since some clocks have gone back across
// midnight.
pub fn days(steps: [Step], zone: Zone, limits: Limits) -> List<Day> {
  // Each day on which an interval starts is there once, in order, with just its own intervals.
  claim every step in steps {
    any day in result { day.date == date_of(step, zone) }
  }

  claim every at in 1..result.size { result[at - 1].date < result[at].date }
  claim every day in result {
    day.totals.are_of(steps.filter(step => date_of(step, zone) == day.date), limits)
  }

  // No interval, and none of the aging, is lost or counted twice.
  claim result.sum(day => day.totals.intervals) == steps.size
  claim result.sum(day => day.totals.aging.units) == aging_of(steps)

  by_date = steps.group_by(step => date_of(step, zone))
  proof sum_by_groups(steps, step => date_of(step, zone), by_date, _ => 1)
  proof sum_by_groups(steps, step => date_of(step, zone), by_date, step => step.aging.units)
  groups = by_date.entry_list()
  var found = List<Day>()
  for at, group in groups {
    invariant found.sum(day => day.totals.intervals)
      == groups[..at].sum(entry => entry.value.sum(_ => 1))
    invariant found.sum(day => day.totals.aging.units)
      == groups[..at].sum(entry => entry.value.sum(step => step.aging.units))

    found.push(Day { date: group.key, totals: totals_of(group.value, limits) })
  }

  found.sorted_by(day => day.date)
}

pub fn spells(steps: [Step], limits: Limits) -> List<Spell> {
  // There's a spell for each series of intervals that are over, with its own times and totals.
  claim any series_of(flags) returned all {
    flags == steps.map(step => is_over(step.temperatures, limits))
      and result.size == all.size
      and every at, series in all {
        0 <= series.from < series.to <= steps.size
          and result[at].start == steps[series.from].reading.time
          and (result[at].end is none) == (series.to == steps.size)
          and (result[at].end is not some(end) or end == steps[series.to].reading.time)
          and result[at].totals.are_of(steps[series.from..series.to], limits)
      }
  }

  var found = List<Spell>()
  for series in series_of(steps.map(step => is_over(step.temperatures, limits))) {
    found.push(Spell {
      start: steps[series.from].reading.time,
      end: steps.get(series.to)?.reading.time,
      totals: totals_of(steps[series.from..series.to], limits),
    })
  }

  found
}

// The indexes in `from..to`.
data Series { from: Int, to: Int }

// Each unbroken series of flags that are set, in order.
fn series_of(flags: [Bool]) -> List<Series> {
  claim every series in result { 0 <= series.from < series.to <= flags.size }
  claim every at, is_set in flags {
    is_set == any series in result { series.from <= at < series.to }
  }

  // They neither overlap nor touch, so no series has been split.
  claim every at in 1..result.size { result[at - 1].to < result[at].from }

  var found = List<Series>(), from = 0
  for at, is_set in flags {
    invariant 0 <= from <= at
    invariant every series in found { 0 <= series.from < series.to < from }

    if is_set { continue }
    if from < at { found.push(Series { from, to: at }) }
    from = at + 1
  }

  if from < flags.size { found.push(Series { from, to: flags.size }) }
  found
}
