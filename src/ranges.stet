// Decides which readings are in range, and so how much of a stream may be counted.
import ./gaps { is_well_filled }
import ./stream { Reading }
import ./thermal { Unit }

// In °C. Anything beyond these is a logger's code or another scale, and not weather.
pub const min_ambient = -60.0
pub const max_ambient = 60.0

pub spec fn is_in_range(unit: Unit, reading: Reading) -> Bool {
  unit.min_load <= reading.load <= unit.max_load and -60.0 <= reading.ambient <= 60.0
}

pub fn accepts(unit: Unit, reading: Reading) -> Bool {
  claim result == is_in_range(unit, reading)

  accepts_load(unit, reading.load) and accepts_ambient(reading.ambient)
}

pub fn accepts_load(unit: Unit, load: F64) -> Bool {
  claim result == (unit.min_load <= load <= unit.max_load)

  load >= unit.min_load and load <= unit.max_load
}

pub fn accepts_ambient(ambient: F64) -> Bool { ambient >= min_ambient and ambient <= max_ambient }

// The reading at this index is in range. If it's filled, so are the rest of its gap and the row
// after that.
pub spec fn is_sound(unit: Unit, readings: [Reading], at: Int) -> Bool {
  0 <= at < readings.size and is_in_range(unit, readings[at]) and every end in at..readings.size {
    is_in_range(unit, readings[end]) or any between in at..end { not readings[between].is_filled }
  }
}

// Returns how many of the readings may be counted. They end before the first that's out of range,
// and before any gap that leads to it, whose estimates would each hold a share of the bad value.
pub fn countable(unit: Unit, readings: [Reading]) -> Int {
  claim 0 <= result <= readings.size
  claim every at in 0..result { is_sound(unit, readings, at) }
  claim result == readings.size or not is_sound(unit, readings, result)

  // Only a recorded value can hold a stream up, and it only holds up its own gap.
  claim if result < readings.size and is_well_filled(readings, 100) {
    any bad in result..readings.size {
      not readings[bad].is_filled
        and not is_in_range(unit, readings[bad])
        and every at in result..bad { readings[at].is_filled }
    }
  }

  var end = readings.find_where(reading => not accepts(unit, reading)) else return readings.size
  while end > 0 and readings[end - 1].is_filled { end -= 1 }
  end
}
