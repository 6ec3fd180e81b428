// The p-values of t, F and chi-squared statistics.
import ./interval { Interval }

// A series or a continued fraction stops once a term changes it by less than this share.
const convergence = 1e-14

// Each case holds its degrees of freedom. They're 1 or more, and may be rounded figures too.
pub type Distribution = t(Interval) | f(Interval, Interval) | chi_squared(Interval)

// A one-tailed test takes the near tail if the effect went the way that was predicted, and the far
// one if it didn't.
pub data Tails { both: Interval, near: Interval, far: Interval }

// A test that has no direction has only its usual p-values.
pub fn Distribution.tails(self, statistics: Interval) -> Tails {
  both = @p_values(statistics)
  if not @has_direction() { return Tails { both, near: both, far: both } }
  near = both.over(Interval.of(2))
  Tails { both, near, far: Interval.of(1).minus(near) }
}

// Whether the statistic is the size or the square of a difference, so that one tail can be tested.
pub fn Distribution.has_direction(self) -> Bool {
  self is :t(_) or (self is :chi_squared(df) and df == Interval.of(1))
}

// Returns the p-values of all these statistics, none of which is negative. For t, they're
// two-tailed.
pub fn Distribution.p_values(self, statistics: Interval) -> Interval {
  Interval { low: @p_values_at(statistics.high).low, high: @p_values_at(statistics.low).high }
}

// Returns a range that holds each statistic whose p-value is in `alpha`. If that's too small for a
// float, the range has no upper limit.
pub fn Distribution.critical_values(self, alpha: Interval) -> Interval {
  Interval {
    low: turning_point(statistic => @p_values_at(statistic).low > alpha.high).low,
    high: turning_point(statistic => @p_values_at(statistic).high >= alpha.low).high,
  }
}

// Returns the neighboring floats where `is_short` stops holding. From zero to infinity, floats are
// in the order of their bits.
fn turning_point(is_short: fn(F64) -> Bool) -> Interval {
  var low = (0.0).bits(), high = F64.infinity().bits()
  while high - low > 1 {
    middle = low + (high - low) / 2
    if is_short(F64.from_bits(middle)) { low = middle } else { high = middle }
  }

  Interval { low: F64.from_bits(low), high: F64.from_bits(high) }
}

fn Distribution.p_values_at(self, statistic: F64) -> Interval {
  match self {
    :t(df) => {
      square = statistic * statistic
      with_margin(f_tail(square, 1.0, df.high), f_tail(square, 1.0, df.low), df.high)
    }
    :chi_squared(df) => {
      with_margin(
        chi_squared_tail(statistic, df.low),
        chi_squared_tail(statistic, df.high),
        df.high,
      )
    }
    :f(effect, error) => {
      // Near F = 1, the tail can rise and then fall as the degrees of freedom grow.
      low = -peak(effect, df1 => peak(error, df2 => -f_tail(statistic, df1, df2)))
      high = peak(effect, df1 => peak(error, df2 => f_tail(statistic, df1, df2)))
      with_margin(low, high, effect.high + error.high)
    }
  }
}

// Widens two tails by more than their floating-point error, which grows with the degrees of freedom
// because large logarithms cancel.
pub fn with_margin(low: F64, high: F64, df: F64 = 0.0) -> Interval {
  share = 1e-9 + 1e-13 * df
  underflow = 1e-300
  Interval {
    low: max(low * (1.0 - share) - underflow, 0.0),
    high: min(high * (1.0 + share) + underflow, 1.0),
  }
}

// Returns the greatest value of a smooth function that turns at most once in the range.
fn peak(range: Interval, height: fn(F64) -> F64) -> F64 {
  if range.low == range.high { return height(range.low) }

  var low = range.low, high = range.high
  for _ in 0..25 {
    third = (high - low) / 3.0
    if height(low + third) < height(high - third) { low += third } else { high -= third }
  }

  max(height((low + high) / 2.0), max(height(range.low), height(range.high)))
}

fn f_tail(statistic: F64, df1: F64, df2: F64) -> F64 {
  odds = statistic * df1 / df2
  if odds == 0.0 { return 1.0 }
  if odds == F64.infinity() { return 0.0 }

  // This is the incomplete beta function, whose fraction converges quickly on one side of the mean.
  (a, b) = (df2 / 2.0, df1 / 2.0)
  (x, rest) = (1.0 / (1.0 + odds), odds / (1.0 + odds))
  ln_beta = a.ln_gamma() + b.ln_gamma() - (a + b).ln_gamma()
  factor = (b * rest.ln() - a * odds.log1p() - ln_beta).exp()
  if x < (a + 1.0) / (a + b + 2.0) {
    factor / (a * beta_fraction(a, b, x))
  } else {
    1.0 - factor / (b * beta_fraction(b, a, rest))
  }
}

// See the NIST Digital Library of Mathematical Functions (DLMF), 8.17.22.
fn beta_fraction(a: F64, b: F64, x: F64) -> F64 {
  continued_fraction(1.0, index => {
    m = F64(index / 2)
    product = if index % 2 == 0 { m * (b - m) } else { -(a + m) * (a + b + m) }
    (product * x / ((a + F64(index) - 1.0) * (a + F64(index))), 1.0)
  })
}

// This is the incomplete gamma function: Legendre's fraction above the mean, and below it the
// series in DLMF 8.7.1.
fn chi_squared_tail(statistic: F64, df: F64) -> F64 {
  (a, x) = (df / 2.0, statistic / 2.0)
  if x == 0.0 { return 1.0 }
  if x == F64.infinity() { return 0.0 }

  factor = (a * x.ln() - x - a.ln_gamma()).exp()
  if x >= a + 1.0 {
    start = x + 1.0 - a
    fraction = continued_fraction(start, i => (F64(i) * (a - F64(i)), start + 2.0 * F64(i)))
    return factor / fraction
  }

  var term = 1.0 / a, sum = 1.0 / a, divisor = a
  while term > sum * convergence {
    divisor += 1.0
    term *= x / divisor
    sum += term
  }

  1.0 - factor * sum
}

// Evaluates start + a1 / (b1 + a2 / (b2 + …)) by Lentz's method, where `term(i)` is (ai, bi).
fn continued_fraction(start: F64, term: fn(Int) -> (F64, F64)) -> F64 {
  var value = start, numerator_ratio = start, denominator_ratio = 0.0
  var index = 0, settled_terms = 0

  // The beta fraction's even terms can be tiny while its odd ones still matter, so wait for two.
  while settled_terms < 2 {
    index += 1
    (a, b) = term(index)
    numerator_ratio = away_from_zero(b + a / numerator_ratio)
    denominator_ratio = 1.0 / away_from_zero(b + a * denominator_ratio)
    change = numerator_ratio * denominator_ratio
    value *= change
    settled_terms = if (change - 1.0).abs() > convergence { 0 } else { settled_terms + 1 }
  }

  value
}

// Lentz's method steps over a zero divisor by putting a tiny number in its place.
fn away_from_zero(divisor: F64) -> F64 {
  if divisor == 0.0 { 1e-150 } else { divisor }
}
