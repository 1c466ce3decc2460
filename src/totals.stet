// What a summary needs to know of some readings. Nothing is rounded until the mean is asked for, so
// it makes no difference how the readings were grouped, or in what order they were added up.
import big { Integer }
import ./periods { Time }
import ./readings { Reading }

// Every F64 is a whole multiple of 2^-1074.
const fraction_bits = 1074

pub type Count = Int where it >= 1

// `least` and `greatest` are ordered bits, which compare as the values do. `sum` is in units of
// 2^-1074.
pub data Totals { count: Count, least: u64, greatest: u64, sum: Integer }

// The totals of a sensor's readings in one UTC hour. A condensed hour has none if all of its
// readings were deleted, but other files may still have values that those had replaced.
pub data Hour { start: Time, totals: Totals? }

fn ordered(reading: Reading) -> u64 { F64.from_bits(reading.value).ordered_bits() }

// Returns the value as a whole number of units, and how far to shift that to the left.
fn in_units(value: u64) -> (Int, Size) {
  exponent = Int((value >> 52) & 0x7ff)
  fraction = Int(value & 0xf_ffff_ffff_ffff)
  digits = if exponent == 0 { fraction } else { fraction + (1 << 52) }
  (if (value >> 63) == 1 { -digits } else { digits }, max(exponent - 1, 0))
}

pub fn Totals.of(readings: [Reading]) -> Totals {
  require not readings.is_empty()
  claim result.count == readings.size
  claim every reading in readings { result.least <= ordered(reading) <= result.greatest }
  claim any reading in readings { ordered(reading) == result.least }
  claim any reading in readings { ordered(reading) == result.greatest }

  var least = ordered(readings[0]), greatest = least
  for reading in readings {
    least = min(least, ordered(reading))
    greatest = max(greatest, ordered(reading))
  }

  Totals { count: readings.size, least, greatest, sum: exact_sum(readings) }
}

// A sensor's values have few exponents, so adding up each exponent's first saves most of the work.
fn exact_sum(readings: [Reading]) -> Integer {
  var by_shift = Map<Size, i128>()
  for reading in readings {
    (digits, shift) = in_units(reading.value)
    by_shift.get_or_insert(shift, 0) += digits
  }

  var sum = Integer.from_int(0)
  for shift, digits in by_shift { sum = sum.add(Integer.from_i128(digits).shl(shift)) }
  sum
}

pub fn Totals.plus(self, other: Totals) -> Totals {
  claim result.count == @count + other.count
  claim result.sum.value() == @sum.value() + other.sum.value()
  claim result.least == min(@least, other.least)
    and result.greatest == max(@greatest, other.greatest)

  Totals {
    count: @count + other.count,
    least: min(@least, other.least),
    greatest: max(@greatest, other.greatest),
    sum: @sum.add(other.sum),
  }
}

pub fn joined(one: Totals?, other: Totals?) -> Totals? {
  if one is some(left) and other is some(right) { left.plus(right) } else { one else other }
}

// The exact mean lies between two F64s, the least and the greatest, so the nearest F64 does too.
pub fn Totals.mean(self) -> F64 {
  @sum.divide_to_float(Integer.from_int(@count).shl(fraction_bits))
    else panic("a mean is no larger than the values")
}

// Returns COUNT LEAST GREATEST MEAN.
pub fn Totals.columns(self) -> Text {
  "{@count} {F64.from_ordered_bits(@least)} {F64.from_ordered_bits(@greatest)} {@mean()}"
}
