// The intervals that are in a unit's total. The report doesn't keep them, so they're stepped again.
import ./aging { Aging }
import ./replay
import ./stream { Interval, Reading }
import ./tally { Tally }
import ./thermal { Model, Temperatures, Unit }

// One interval. The temperatures are those at its end.
pub data Step { reading: Reading, temperatures: Temperatures, aging: Aging }

pub type Untraceable =
  | halted(replay.Halt, index: Int)
  | other_total(Aging)  // what the intervals add up to now

// Returns each interval that `saved` has counted, in order.
pub fn retrace(
  model: Model,
  unit: Unit,
  interval: Interval,
  readings: [Reading],
  saved: Tally,
) -> List<Step> {
  require saved.counted() <= readings.size

  var steps = List<Step>(), scratch = Tally.new()
  for index in 0..saved.counted() {
    earlier = scratch.aging_hours
    replay.replay(model, unit, interval, readings[..index + 1], edit scratch) catch halt {
      fail Untraceable.halted(halt, index)
    }

    temperatures = scratch.latest else panic("an interval has just been counted")
    steps.push(Step {
      reading: readings[index],
      temperatures,
      aging: scratch.aging_hours - earlier,
    })
  }

  // An earlier run's total may be from a library that gave other answers.
  if scratch.aging_hours != saved.aging_hours { fail Untraceable.other_total(scratch.aging_hours) }
  steps
}
