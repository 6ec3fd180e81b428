import ./helpers { checked_test, test_in, verdicts }

test "with no groups or table, an estimate is only held to its interval" {
  expect verdicts(checked_test("HR = 0.80")) == "no_data"
  expect verdicts(checked_test("HR = 0.80, 95% CI 0.62 to 1.04")) == "no_data, no_data"
  expect verdicts(checked_test("HR = {each("0.60", "1.06")}, 95% CI 0.62 to 1.04"))
    == "may_change, no_data"
}

test "an estimate is only outside its interval if no rounding brings it in" {
  rounding = each(Rounding.all)
  expect verdicts(check_estimate(test_in("diff = 0.61, 95% CI 0.62 to 1.04"), rounding))
    == "no_data, no_data"
  expect verdicts(check_estimate(test_in("diff = 1, 95% CI 1.4 to 2.0"), rounding))
    == "no_data, no_data"

  // Even if they're rounded up and down, both would have to be 0.61, which neither can be.
  expect verdicts(check_estimate(test_in("diff = 0.60, 95% CI 0.62 to 1.04"), rounding))
    == "may_change, no_data"
}

test "an estimate and its interval have their rows between the statistic's and the p-value's" {
  findings = checked_test("p = .036, 95% CI (0.1, 2.1), diff = 3.1, t(28) = 2.20, N = 30")
  expect findings.map(found => found.figure)
    == ["N = 30", "t(28) = 2.20", "diff = 3.1", "95% CI 0.1 to 2.1", "p = .036"]
  expect verdicts(findings) == "consistent, no_data, may_change, no_data, consistent"
}
