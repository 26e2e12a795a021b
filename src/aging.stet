// How fast a transformer's paper insulation ages, by IEEE C57.91, clause 5.
import ./stream { Interval }
import ./thermal { Celsius }

// Insulation life that has been used, in hours at a hot spot of 110 °C. It's a decimal so that a
// total is exactly the sum of its intervals.
pub type Hours = Decimal(9)
pub type Aging = Hours where it >= 0

// Returns none if it's too large to hold, which takes a hot spot of several hundred degrees.
pub fn during(interval: Interval, hot_spot: Celsius) -> Aging? {
  acceleration = (15_000.0 / 383.0 - 15_000.0 / (hot_spot + 273.0)).exp()
  Aging.of(try Hours.from_float(acceleration * interval.float_seconds() / 3600.0, :half_even))
}

test "the rates are those of the standard's table" {
  expect during(1h, 110.0) == 1 and during(15m, 110.0) == 0.25
  expect during(1h, 80.0)?.round(4, :half_even) == 0.0358
  expect during(1h, 120.0)?.round(4, :half_even) == 2.7089
  expect during(1h, 140.0)?.round(4, :half_even) == 17.1995
}

test "extreme temperatures" {
  expect during(1h, -272.999) == 0
  expect during(1h, each(1000.0, F64.max_value())) is none
}
