import ./helpers { judged, test_in, verdict_on }

const summaries = """
  A: n = 20, M = 5.00, SD = 1.00, 50%
  B: n = 20, M = 4.00, SD = 1.00, 30%
  No mean: n = 20, 30%

  """

test "N may count pairs even where no paired t is tried" {
  reported = test_in("{summaries}{each("t(38) = 3.16", "t = 3.16", "p = .003")}, groups = A vs B")
  expect total_may_count_pairs(reported) and not may_use_paired_t(reported)
}

test "N doesn't count pairs unless the test may be of means" {
  line =
    each("chi2 = 1.67, groups = A vs B", "OR = 2, groups = A vs B", "ns, groups = A vs No mean")
  expect not total_may_count_pairs(test_in(summaries + line))
}

test "a t that may be paired leaves the interval of a difference unchecked, but not a ratio's" {
  start = "{summaries}t(19) = 4.10, groups = A vs B, 95% CI 0.64 to 8.54"
  expect verdict_on(:interval, "{start}, diff = 1.00") == "no_correlation"
  expect verdict_on(:interval, "{start}, OR = 2.33") == "consistent"
}

test "a paired difference still says if a mean is missing" {
  expect judged(summaries, "diff = 1, 95% CI 0 to 2, paired, groups = A vs No mean")
    == "no_mean, no_mean"
}
