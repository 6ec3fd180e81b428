import ./helpers { checked_test, queries, test_in, verdicts }

test "with no groups or table, an estimate is only held to its interval" {
  expect verdicts(checked_test("HR = 0.80")) == "no_data"
  expect verdicts(checked_test("HR = 0.80, 95% CI 0.62 to 1.04")) == "no_data, no_data"
  expect verdicts(checked_test("HR = {each("0.60", "1.06")}, 95% CI 0.62 to 1.04"))
    == "may_change, no_data"
}

test "an estimate is only outside its interval if no rounding brings it in" {
  rounding = each(Rounding.all)
  expect verdicts(check_estimate(test_in("diff = 0.61, 95% CI 0.62 to 1.04"), rounding))
    == "no_data, no_data"
  expect verdicts(check_estimate(test_in("diff = 1, 95% CI 1.4 to 2.0"), rounding))
    == "no_data, no_data"

  // Even if they're rounded up and down, both would have to be 0.61, which neither can be.
  expect verdicts(check_estimate(test_in("diff = 0.60, 95% CI 0.62 to 1.04"), rounding))
    == "may_change, no_data"
}

test "an estimate and its interval have their rows between the statistic's and the p-value's" {
  findings = checked_test("p = .036, 95% CI (0.1, 2.1), diff = 3.1, t(28) = 2.20, N = 30")
  expect findings.map(found => found.figure)
    == ["N = 30", "t(28) = 2.20", "diff = 3.1", "95% CI 0.1 to 2.1", "p = .036"]
  expect verdicts(findings) == "consistent, no_data, may_change, no_data, consistent"
}

const groups = """
  A: n = 60, M = 3.41, SD = 1.80
  B: n = 62, M = 4.02, SD = 1.96
  No SD: n = 60, M = 4.0
  No n: M = 4.02, SD = 1.96
  Bare: n = 60

  """

// Returns the verdicts on just the estimate and any interval.
fn estimate_verdicts(line: Str, rounding: Rounding = :nearest) -> Text {
  verdicts(check_estimate(test_in(groups + line), rounding))
}

test "a difference passes if the means give it, in either order" {
  (sign, design) = (each("", "-"), each("groups = A vs B", "groups = B vs A"))
  expect estimate_verdicts("diff = {sign}{each("0.60", "0.62", "0.6", "0.600", "0.620")}, {design}")
    == "consistent"
  expect estimate_verdicts("diff = {sign}{each("0.59", "0.63", "0.599", "0.621")}, {design}")
    == "none_seen"
}

test "no float decides whether a difference is reached" {
  expect estimate_verdicts("diff = 0.620000000000000000000, groups = A vs B") == "consistent"
  expect estimate_verdicts("diff = 0.620000000000000000001, groups = A vs B") == "none_seen"
  expect estimate_verdicts("diff = 0.63, groups = A vs B", :any) == "consistent"
  expect estimate_verdicts("diff = 0.64, groups = A vs B", :any) == "none_seen"
}

test "a query about a difference gives both orders" {
  expect queries(checked_test("{groups}diff = 0.7, groups = A vs B"))
    == "We could not reproduce diff = 0.7 from the reported summaries. We obtain -0.62 to -0.60, or "
      + "0.60 to 0.62 with the groups reversed. Could you please check the estimate, and say if it was "
      + "adjusted?"
}

test "what a difference needs" {
  expect estimate_verdicts("diff = 0.6, groups = A vs No SD") == "consistent"
  expect estimate_verdicts("diff = 0.6, groups = A vs Bare") == "no_mean"
  expect estimate_verdicts("diff = 0.6, groups = A vs No n") == "no_sample_size"
}

test "complete pairs may have other means than groups of unequal size" {
  expect estimate_verdicts("diff = 0.61, paired, groups = A vs B") == "consistent"
  expect estimate_verdicts("diff = 0.91, paired, groups = A vs B") == "unequal_pairs"
  expect estimate_verdicts("diff = 0.91, paired, groups = A vs No SD") == "none_seen"
}

test "a ratio passes if a table gives it in either order, with a tie going either way" {
  counts = each("table = 25 75 / 20 80", "table = 20 80 / 25 75")
  expect estimate_verdicts("RR = {each("1.2", "1.3", "1.250", "0.80")}, {counts}") == "consistent"
  expect estimate_verdicts("OR = {each("1.33", "0.75")}, {counts}") == "consistent"
  expect estimate_verdicts("{each("RR = 1.30", "RR = 1.33", "OR = 1.25")}, {counts}") == "none_seen"
}

test "a ratio has to come from whole counts that the percentages allow" {
  // These allow 49 to 51 cases against 25, so the risk ratio is 1.96, 2 or 2.04.
  shares = "C: n = 200, 25%\nD: n = 200, 12.5%\ngroups = {each("C vs D", "D vs C")}"
  expect estimate_verdicts("{shares}, RR = {each("1.96", "2.00", "2.04", "0.49")}") == "consistent"
  expect estimate_verdicts("{shares}, RR = {each("1.98", "2.05")}") == "none_seen"
  expect estimate_verdicts("{shares.replace("25%", "25%, count = 50")}, RR = 1.96") == "none_seen"
}

test "a query about a ratio gives the range of both orders" {
  expect queries(checked_test("C: n = 200, 25%\nD: n = 200, 12.5%\nRR = 3.0, groups = C vs D"))
    .contains("We obtain 1.96 to 2.04, or 0.49 to 0.51 with the groups reversed.")
}

test "what a ratio needs" {
  counts = each("0 40 / 6 34", "40 0 / 6 34", "6 34 / 0 0")
  expect estimate_verdicts("{each("OR", "RR")} = 9, table = {counts}") == "empty_cell"

  design = "OR = 9, groups = {each("C vs D", "D vs C")}"
  expect estimate_verdicts("C: n = 300, 0%\nD: n = 20, 25%\n{design}") == "empty_cell"
  expect estimate_verdicts("C: n = 20, 26%\nD: n = 20, 25%\n{design}") == "percent_queried"
  expect estimate_verdicts("C: n = 20, 26%\nD: n = 20\n{design}") == "no_percent"
  expect estimate_verdicts("C: 26%\nD: n = 20\n{design}") == "no_sample_size"
}

// Returns the verdicts on a paired result, whose first group is always the same.
fn matched(second: Str, line: Str) -> Text {
  arms = "C: n = 40, M = 5.0, SD = 1.0, 50%\nD: {second}\n"
  verdicts(checked_test("{arms}{line}, paired, groups = {each("C vs D", "D vs C")}"))
}

test "a matched odds ratio is unchecked, whatever the sizes and percentages are" {
  second = each("n = 30, 30%", "n = 40, 0%", "n = 40, 31%", "n = 40, M = 9.0, SD = 1.0, 30%")
  expect matched(second, "OR = 2.33, 95% CI 1 to 9, p = .9, ns")
    == "no_correlation, no_correlation, no_correlation, no_correlation"
}

test "a matched risk ratio is checked, but not its interval or its p" {
  (second, verdict) = each(
    ("n = 40, 30%", "consistent"),
    ("n = 30, 30%", "consistent"),
    ("n = 40, 20%", "none_seen"),
    ("n = 30, 20%", "unequal_pairs"),
    ("n = 40, 0%", "empty_cell"),
  )

  expect matched(second, "RR = 1.67, 95% CI 1 to 9, p = .9")
    == "{verdict}, no_correlation, no_correlation"
}

test "a matched ratio still says if a size or a percentage is missing" {
  line = "{each("OR", "RR")} = 5, 95% CI 1 to 9"
  expect matched("30%", line) == "no_sample_size, no_sample_size"
  expect matched("n = 40", line) == "no_percent, no_percent"
}

test "a t beside a matched ratio still has its p checked" {
  expect matched("n = 40, M = 4.5, SD = 1.0, 30%", "t = 3.00, OR = 5, p = .9")
    == "consistent, no_correlation, changes"
}
