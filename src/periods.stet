// Adds up a unit's intervals by day.
import time
import zone { Zone }
import ./aging { Aging }
import ./history { Step }
import ./thermal { Celsius, Temperatures }

// In °C.
pub data Limits { hot_spot: F64, top_oil: F64 }

// What some intervals come to. The two maximums may be from different ones.
pub data Totals {
  intervals: Int,
  intervals_over: Int,
  aging: Aging,
  max_top_oil: Celsius,
  max_hot_spot: Celsius,
}

pub data Day { date: time.Date, totals: Totals }

// How every view prints a temperature.
pub fn degrees(temperature: Celsius) -> Text { temperature.to_fixed(1) }

// This goes by the printed figures, so that a reader of the rows would say the same.
pub fn is_over(temperatures: Temperatures, limits: Limits) -> Bool {
  as_printed(temperatures.hot_spot) > limits.hot_spot
    or as_printed(temperatures.top_oil) > limits.top_oil
}

fn as_printed(temperature: Celsius) -> F64 {
  degrees(temperature).to_float() else panic("a temperature prints as a number")
}

fn totals_of(steps: [Step], limits: Limits) -> Totals {
  require steps.size > 0

  first = steps[0].temperatures
  var totals = Totals {
    intervals: steps.size,
    intervals_over: 0,
    aging: 0,
    max_top_oil: first.top_oil,
    max_hot_spot: first.hot_spot,
  }

  for step in steps {
    if is_over(step.temperatures, limits) { totals.intervals_over += 1 }
    totals.aging += step.aging
    totals.max_top_oil = max(totals.max_top_oil, step.temperatures.top_oil)
    totals.max_hot_spot = max(totals.max_hot_spot, step.temperatures.hot_spot)
  }

  totals
}

// A day's intervals needn't be next to each other, since some clocks have gone back across
// midnight.
pub fn days(steps: [Step], zone: Zone, limits: Limits) -> List<Day> {
  by_date = steps.group_by(step => zone.to_local(step.reading.time).date)
  by_date.keys().sorted().map(date => Day { date, totals: totals_of(by_date[date], limits) })
}
