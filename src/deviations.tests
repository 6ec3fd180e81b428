import ./helpers { printed, standard_deviation, standard_error }

fn is_possible(size: Int, mean: Str, deviation: Str, allowed: Span? = none) -> Bool {
  totals = printed(mean).totals(Integer.from_int(size), :nearest)
  scatters = scatters_behind(standard_deviation(deviation), size, 1, :nearest)
  Sample { size, totals, allowed }.may_have(scatters)
}

test "only some deviations go with a mean" {
  // Five answers that average 3 can be 3 3 3 3 3, then 2 3 3 3 4, then 2 2 3 4 4.
  expect is_possible(5, "3.00", each("0.00", "0.71", "1.00"))
  expect not is_possible(5, "3.00", "0.60")

  // These would take a sum of squares that's even, with a total that's odd.
  expect not is_possible(5, "3.00", each("0.50", "0.87"))
}

test "a mean that isn't whole needs some deviation" {
  expect is_possible(each(100, 1_000_000_000), "3.50", "0.50")
  expect not is_possible(each(100, 1_000_000_000), "3.50", "0.49")
}

test "a scale limits the deviation" {
  expect is_possible(10, "3.00", "2.11", Span.of(1, 5))
  expect not is_possible(10, "3.00", "2.16", Span.of(1, 5))
  expect is_possible(10, "3.00", "2.16")
  expect is_possible(1_000_000_000, "3.00", "2.00", Span.of(1, 5))
  expect not is_possible(1_000_000_000, "3.00", "2.02", Span.of(1, 5))
}

test "the deviation of a mean of items is that of their sum, divided" {
  // Two people's sums are 4 and 10, so their means over three items differ by 2.
  expect scatters_behind(standard_deviation("1.414"), 2, 3, :nearest) == Span.of(36, 36)
  expect scatters_behind(standard_error("1.000"), 2, 3, :nearest) == Span.of(36, 36)
}

test "every sample of four answers from -1 to 3 is possible" {
  scores = [each(-1..4), each(-1..4), each(-1..4), each(-1..4)]
  total = scores.sum()
  actual = 4 * scores.sum(score => score * score) - total * total
  sample = Sample { size: 4, totals: Span.of(total, total), allowed: Span.of(-1, 3) }
  expect sample.may_have(Span.of(actual, actual))
  expect not sample.may_have(Span.of(actual + 1, actual + 7))
}
