// The intervals that are in a unit's total. The report doesn't keep them, so they're stepped again.
import ./aging { Aging }
import ./replay
import ./stream { Interval, Reading }
import ./tally { Tally }
import ./thermal { Model, Temperatures, Unit }

// One interval. The temperatures are those at its end.
pub data Step { reading: Reading, temperatures: Temperatures, aging: Aging }

pub type Untraceable =
  | halted(replay.Halt, index: Int)
  | other_total(Aging)  // what the intervals add up to now

// In billionths of an hour.
pub spec fn aging_of(steps: [Step]) -> Int { steps.sum(step => step.aging.units) }

// Returns each interval that `saved` has counted, in order.
pub fn retrace(
  model: Model,
  unit: Unit,
  interval: Interval,
  readings: [Reading],
  saved: Tally,
) -> List<Step> {
  require saved.counted() <= readings.size

  // They're the readings before the resume point, each once, and they add up to the total.
  claim if succeeds {
    result.size == saved.resume_at - 1
      and every at, step in result { identical(step.reading, readings[at]) }
  }

  claim if succeeds { aging_of(result) == saved.aging_hours.units }

  // Each has the aging of its own hot spot, which isn't below its top oil.
  claim if succeeds {
    every step in result {
      aging.during(interval, step.temperatures.hot_spot) == step.aging
        and step.temperatures.hot_spot >= step.temperatures.top_oil
    }
  }

  // They're only refused if a step fails, or they add up to something else.
  claim (fails Untraceable.halted(_, _)) == (replay.replay failed _)
  claim if fails Untraceable.other_total(found) {
    found.units == replay.aging_worked_out() and found != saved.aging_hours
  }

  var steps = List<Step>(), scratch = Tally.new()
  for index in 0..saved.counted() {
    invariant scratch.resume_at == index + 1

    earlier = scratch.aging_hours
    replay.replay(model, unit, interval, readings[..index + 1], edit scratch) catch halt {
      fail Untraceable.halted(halt, index)
    }

    temperatures = scratch.latest else panic("an interval has just been counted")
    steps.push(Step {
      reading: readings[index],
      temperatures,
      aging: scratch.aging_hours - earlier,
    })
  }

  // An earlier run's total may be from a library that gave other answers.
  if scratch.aging_hours != saved.aging_hours { fail Untraceable.other_total(scratch.aging_hours) }
  steps
}
