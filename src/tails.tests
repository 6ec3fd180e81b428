fn t(df: F64) -> Distribution { :t(Interval.at(df)) }
fn f(df1: F64, df2: F64) -> Distribution { :f(Interval.at(df1), Interval.at(df2)) }
fn chi_squared(df: F64) -> Distribution { :chi_squared(Interval.at(df)) }

// Whether the range for a statistic holds `expected`, and hardly anything else.
fn gives(distribution: Distribution, statistic: F64, expected: F64) -> Bool {
  found = distribution.p_values(Interval.at(statistic))
  found.has(expected) and found.high - found.low <= expected * 1e-8 + 1e-299
}

test "tails match those that mpmath computes to 40 digits" {
  expect gives(t(28.0), 2.2, 0.0362254847788378)
  expect gives(t(10.0), 0.001, 0.999221783374741)
  expect gives(t(1.0), 1.0, 0.5)
  expect gives(f(2.0, 84.0), 3.1, 0.0502406717816725)
  expect gives(f(5.0, 3.0), 0.5, 0.767376081999921)
  expect gives(f(1.62, 45.4), 7.3, 0.00327550046639112)
  expect gives(f(3.0, 996.0), 250.0, 6.51030197209994e-121)
  expect gives(f(2000.0, 3000.0), 1.01, 0.402643845951532)
  expect gives(chi_squared(1.0), 3.84, 0.0500435212487051)
  expect gives(chi_squared(5.0), 0.2, 0.999113861211188)
  expect gives(chi_squared(12.0), 30.0, 0.00279242933270092)
  expect gives(chi_squared(3.0), 1000.0, 1.79942087653145e-216)
  expect gives(chi_squared(10000.0), 10100.0, 0.239015325240175)
}

test "a statistic of zero, and one with no limit" {
  distribution = each(t(5.0), f(2.0, 9.0), chi_squared(3.0))
  expect gives(distribution, 0.0, 1.0)
  expect gives(distribution, each(1e300, F64.infinity()), 0.0)
}

test "two degrees of freedom match their closed forms" (hundredths: u16, extra_df: u32) {
  x = F64(hundredths) / 100.0
  df = 1.0 + F64(extra_df)
  expect gives(chi_squared(2.0), x, (-x / 2.0).exp())
  expect f(2.0, df).p_values_at(x).has((-df / 2.0 * (2.0 * x / df).log1p()).exp())
}

test "with the largest samples, t is normal" {
  z = F64(each(1..60)) / 10.0
  normal = (z / F64(2).sqrt()).erfc()
  found = t(1e10).p_values_at(z)
  expect found.has(normal) and found.high - found.low < normal * 0.003
}

test "rounded degrees of freedom cover every value between their ends" {
  statistic = each(0.3, 0.7, 0.8, 0.9, 1.1, 1.2, 1.5, 4.0)
  range = Interval { low: 1.5, high: 4.5 }
  df = 1.5 + F64(each(0..=12)) / 4.0
  expect Distribution.t(range).p_values_at(statistic).has(f_tail(statistic * statistic, 1.0, df))
  expect Distribution.chi_squared(range).p_values_at(statistic).has(chi_squared_tail(statistic, df))

  other = Interval.at(9.0)
  expect Distribution.f(range, other).p_values_at(statistic).has(f_tail(statistic, df, 9.0))
  expect Distribution.f(other, range).p_values_at(statistic).has(f_tail(statistic, 9.0, df))
}

test "critical values" {
  (distribution, alpha, value) = each(
    (Distribution.t(Interval.of(1)), 0.05, 12.706204736174705),
    (Distribution.t(Interval.of(120)), 0.1, 1.657650899355236),
    (Distribution.chi_squared(Interval.of(1)), 0.05, 3.841458820694124),
  )

  found = distribution.critical_values(Interval.at(alpha))
  expect found.has(value) and found.high - found.low < 1e-7
}

test "critical values at the ends of what a float can hold" {
  normal = Distribution.chi_squared(Interval.of(1))
  expect normal.critical_values(Interval.at(1.0)).has(0.0)
  expect normal.critical_values(Interval.at(0.0)).high == F64.infinity()
}
