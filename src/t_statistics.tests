import ./helpers { exact_group, is_near, rounded_group }

test "exact summaries give the textbook values" {
  (a, b) = (exact_group(4, 10.0, 6.0), exact_group(9, 20.0, 12.0))
  expect is_near(one_sample(a, Interval.of(16)), 2.0, 2.0)
  expect is_near(welch(a, b), 2.0, 2.0)
  expect is_near(welch_df(a, b), 625.0 / 59.0, 625.0 / 59.0)

  pooled = 10.0 / (F64(1260 * 13) / F64(11 * 36)).sqrt()
  expect is_near(student(a, b), pooled, pooled)
}

test "the range runs from the least favorable rounding to the most" {
  (a, b) = (rounded_group(8, "5.0", "1.0"), rounded_group(8, "4.0", "1.0"))
  expect is_near(each(student(a, b), welch(b, a)), 0.9 / 0.525, 1.1 / 0.475)
  expect student(a, a).low == 0.0
}

test "Welch's degrees of freedom can peak between the ends of the deviations' ranges" {
  group = rounded_group(8, "5", "1")
  expect is_near(welch_df(group, group), 7.0 / 0.82, 14.0)
}

test "pairs may have any correlation" {
  expect is_near(paired(exact_group(16, 5.0, 3.0), exact_group(16, 4.0, 1.0)), 1.0, 2.0)
  expect paired(exact_group(16, 5.0, 1.0), exact_group(16, 4.0, 1.0)).high == F64.infinity()
}

test "a deviation that may be zero leaves t with no upper limit" {
  group = rounded_group(8, "5.0", "0.0")
  expect student(group, group) == Interval { low: 0.0, high: F64.infinity() }
  expect is_near(welch_df(group, group), 7.0, 14.0)
}
