import ./local_time { test_zone }
import ./stream { Reading }
import ./testing/streams { test_time }

const usual = Limits { hot_spot: 120.0, top_oil: 105.0 }

// Intervals of 15 minutes with this top oil and hot spot, each with an hour of aging.
fn test_steps(start: Str, pairs: [(Celsius, Celsius)]) -> List<Step> {
  List.filled_by(pairs.size, at => Step {
    reading: Reading { line: at + 2, time: test_time(start) + 15m * at, load: 1.0, ambient: 30.0 },
    temperatures: Temperatures { top_oil: pairs[at].0, hot_spot: pairs[at].1 },
    aging: 1,
  })
}

test "an interval is over if either temperature, as printed, is above its limit" {
  (top_oil, hot_spot, expected) = each(
    (105.0, 120.0, false),
    (105.049, 120.049, false),
    (105.051, 110.0, true),
    (90.0, 120.051, true),
  )
  expect is_over(Temperatures { top_oil, hot_spot }, usual) == expected
}

test "a limit isn't rounded" {
  at_133_4 = Temperatures { top_oil: 90.0, hot_spot: each(133.36, 133.44) }
  expect is_over(at_133_4, Limits { ..usual, hot_spot: 133.39 })
  expect not is_over(at_133_4, Limits { ..usual, hot_spot: 133.4 })
}

test "a day's maximums may be from different intervals, and below zero" {
  steps = test_steps("2026-01-14T00:00:00Z", [(-30.0, -5.0), (-20.0, -10.0), (-40.0, -35.0)])
  [day] = days(steps, test_zone("UTC"), Limits { ..usual, hot_spot: -10.0 }) else panic("one day")
  expect day.totals
    == Totals { intervals: 3, intervals_over: 1, aging: 3, max_top_oil: -20.0, max_hot_spot: -5.0 }
}

fn day_sizes(zone_name: Str, start: Str, count: Int) -> Text {
  steps = test_steps(start, List.filled(count, (85.0, 110.0)))
  found = days(steps, test_zone(zone_name), usual)
  found.map(day => "{day.date}: {day.totals.intervals}").join(", ")
}

test "days follow the zone's clock changes" {
  expect day_sizes("America/Los_Angeles", "2026-03-08T07:45:00Z", 94)
    == "2026-03-07: 1, 2026-03-08: 92, 2026-03-09: 1"
  expect day_sizes("Pacific/Apia", "2011-12-30T09:45:00Z", 2) == "2011-12-29: 1, 2011-12-31: 1"
  expect day_sizes("UTC", "2026-07-14T00:00:00Z", 0) == ""
}

// At 00:01 on 7 November 2010, Newfoundland's clocks went back to 23:01 on the 6th.
test "a day that begins twice has one row, in its place" {
  expect day_sizes("America/St_Johns", "2010-11-07T02:15:00Z", 7) == "2010-11-06: 4, 2010-11-07: 3"
  expect day_sizes("America/St_Johns", "2010-11-07T02:30:00Z", 2) == "2010-11-06: 1, 2010-11-07: 1"
}

test "a spell ends when the next interval starts, and has no end if there's no next one" {
  cool: (Celsius, Celsius) = (85.0, 110.0)
  hot_oil: (Celsius, Celsius) = (106.0, 112.0)
  hot_winding: (Celsius, Celsius) = (90.0, 130.0)
  steps = test_steps("2026-07-14T23:45:00Z", [hot_oil, hot_winding, cool, cool, hot_winding])
  both = Totals {
    intervals: 2,
    intervals_over: 2,
    aging: 2,
    max_top_oil: 106.0,
    max_hot_spot: 130.0,
  }

  one = Totals { intervals: 1, intervals_over: 1, aging: 1, max_top_oil: 90.0, max_hot_spot: 130.0 }
  expect spells(steps, usual) == [
    Spell { start: steps[0].reading.time, end: test_time("2026-07-15T00:15:00Z"), totals: both },
    Spell { start: steps[4].reading.time, end: none, totals: one },
  ]
  expect spells(steps[2..each(2, 4)], usual).is_empty()
}
