// Ranges of floats. Every operation rounds outward, so the true value never slips out of a range.

pub data Interval { low: F64, high: F64 }

pub fn Interval.at(value: F64) -> Interval { Interval { low: value, high: value } }

// This is exact for any number below 2^53, as every count in a manuscript is.
pub fn Interval.of(count: Int) -> Interval { Interval.at(F64(count)) }

// Makes a range from two ends that have each been rounded once.
pub fn Interval.around(low: F64, high: F64) -> Interval {
  Interval { low: low.nextafter(-F64.infinity()), high: high.nextafter(F64.infinity()) }
}

pub fn Interval.has(self, value: F64) -> Bool { @low <= value <= @high }

pub fn Interval.meets(self, other: Interval) -> Bool { @low <= other.high and other.low <= @high }

pub fn Interval.overlap(self, other: Interval) -> Interval? {
  if not @meets(other) { return none }
  Interval { low: max(@low, other.low), high: min(@high, other.high) }
}

// Returns the smallest range that holds both.
pub fn Interval.hull(self, other: Interval) -> Interval {
  Interval { low: min(@low, other.low), high: max(@high, other.high) }
}

// Raises each value that's below `floor` to it.
pub fn Interval.at_least(self, floor: F64) -> Interval {
  Interval { low: max(@low, floor), high: max(@high, floor) }
}

pub fn Interval.floor(self) -> Interval { Interval { low: @low.floor(), high: @high.floor() } }

pub fn Interval.plus(self, other: Interval) -> Interval {
  // Rounding never changes a sum's sign, so a sum of squares mustn't be pushed below zero.
  sum = Interval.around(@low + other.low, @high + other.high)
  if @low + other.low >= 0.0 { sum.at_least(0.0) } else { sum }
}

pub fn Interval.minus(self, other: Interval) -> Interval {
  Interval.around(@low - other.high, @high - other.low)
}

pub fn Interval.abs(self) -> Interval {
  Interval { low: max(@low, -@high), high: max(-@low, @high) }.at_least(0.0)
}

pub fn Interval.squared(self) -> Interval { @abs().times(@abs()) }

pub fn Interval.times(self, other: Interval) -> Interval {
  require @low >= 0.0 and other.low >= 0.0

  Interval.around(@low * other.low, @high * other.high).at_least(0.0)
}

// If the divisor may be zero, the quotient has no upper limit.
pub fn Interval.over(self, divisor: Interval) -> Interval {
  require @low >= 0.0 and divisor.low >= 0.0 and divisor.high > 0.0

  high = if divisor.low == 0.0 { F64.infinity() } else { @high / divisor.low }
  Interval.around(@low / divisor.high, high).at_least(0.0)
}

pub fn Interval.sqrt(self) -> Interval {
  require @low >= 0.0

  Interval.around(@low.sqrt(), @high.sqrt()).at_least(0.0)
}

pub fn Interval.ln(self) -> Interval {
  require @low > 0.0

  Interval.around(@low.ln(), @high.ln()).widened()
}

pub fn Interval.exp(self) -> Interval {
  Interval.around(@low.exp(), @high.exp()).widened().at_least(0.0)
}

// A logarithm or a power may be one float off the nearest.
fn Interval.widened(self) -> Interval { Interval.around(@low, @high) }

pub fn sum_of<T>(items: [T], term: fn(T) -> Interval) -> Interval {
  var total = Interval.of(0)
  for item in items { total = total.plus(term(item)) }
  total
}

pub fn hull_of(ranges: [Interval]) -> Interval {
  require ranges.size > 0
  claim every range in ranges { not (range.low < result.low or range.high > result.high) }

  var hull = ranges[0]
  for range in ranges[1..] { hull = hull.hull(range) }
  hull
}
