import ./helpers { checked_test, queries, verdict_on }

// At these exact values, A less B is 1.50, with a 95% interval of -0.46 to 3.46 by Student's test
// and 0.22 to 2.78 by Welch's.
const groups = """
  A: n = 10, M = 5.50, SD = 1.00
  B: n = 30, M = 4.00, SD = 3.00
  C: n = 10, M = 3.00, SD = 2.00
  No SD: n = 30, M = 4.00
  No n: M = 4.00, SD = 3.00
  Single: n = 1, M = 4.00, SD = 0.00

  """

fn interval_verdict(line: Str) -> Text { verdict_on(:interval, groups + line) }

test "the interval of a difference is Student's or Welch's, or the one named" {
  design = each("groups = A vs B", "groups = B vs A")
  expect interval_verdict("diff = 1.50, 95% CI -0.46 to 3.46, {each("", "student")}, {design}")
    == "consistent"
  expect interval_verdict("diff = 1.50, 95% CI 0.22 to 2.78, {each("", "welch")}, {design}")
    == "consistent"
  expect interval_verdict("diff = 1.50, 95% CI -0.46 to 3.46, welch, {design}") == "changes"
  expect interval_verdict("diff = 1.50, 95% CI 0.22 to 2.78, student, {design}") == "changes"
}

test "both ends have to come from one method, at the stated level" {
  expect interval_verdict("diff = 1.50, 95% CI -0.46 to 2.78, groups = A vs B") == "may_change"
  expect interval_verdict("diff = 1.50, 80% CI 0.24 to 2.76, student, groups = A vs B")
    == "consistent"
  expect interval_verdict("diff = 1.50, 80% CI 0.40 to 2.60, groups = A vs B") == "none_seen"
}

test "the estimate settles the order of the groups, if it fits just one" {
  expect interval_verdict("diff = -1.50, 95% CI -2.78 to -0.22, groups = A vs B") == "consistent"
  expect interval_verdict("diff = 1.50, 95% CI -2.78 to -0.22, welch, groups = A vs B")
    == "none_seen"
  expect interval_verdict("diff = 9.00, 95% CI -2.78 to -0.22, welch, groups = A vs B")
    == "consistent"
  expect queries(checked_test("{groups}diff = 9, 95% CI 0.0 to 9.0, welch, groups = A vs B"))
    .ends_with(
      "We obtain 0.21 to 0.23 for the lower end and 2.77 to 2.79 for the upper by Welch's test, or -2.79 "
        + "to -2.77 for the lower end and -0.23 to -0.21 for the upper by Welch's test with the groups "
        + "reversed. Could you please check the interval, and say how it was calculated?"
    )
}

test "an end that may be the null value might change a conclusion" {
  expect interval_verdict("diff = 1.50, 95% CI 0.00 to 3.00, welch, groups = A vs B")
    == "may_change"
  expect interval_verdict("diff = 1.50, 95% CI 0.01 to 3.00, welch, groups = A vs B") == "none_seen"
}

test "Welch's degrees of freedom may have been rounded down" {
  // The unrounded 5.9 give 0.03 to 3.77, and 5 give -0.06 to 3.86.
  small = "D: n = 4, M = 5.00, SD = 1.00\nE: n = 4, M = 3.10, SD = 1.15\ndiff = 1.90, welch, groups = D vs E"
  expect interval_verdict("{small}, 95% CI {each("0.03 to 3.77", "-0.06 to 3.86")}") == "consistent"
  expect interval_verdict("{small}, 95% CI -0.06 to 3.77") == "changes"
}

test "what leaves the interval of a difference unchecked" {
  start = "diff = 2.50, 95% CI 1.9 to 3.1"
  expect interval_verdict("{start}, {each("paired", "t(9) = 9.4")}, groups = A vs C")
    == "no_correlation"
  expect interval_verdict("{start}, t(18) = 3.54, groups = A vs C") == "none_seen"
  expect interval_verdict("{start}, groups = A vs No SD") == "no_deviation"
  expect interval_verdict("{start}, groups = A vs Single") == "too_few_cases"
  expect interval_verdict("{start}, {each("", "paired")}, groups = A vs No n") == "no_sample_size"
}

test "the interval of a ratio is Wald's, in the estimate's order" {
  counts = each("table = 12 48 / 22 40", "table = 22 40 / 12 48")
  expect interval_verdict("RR = 0.56, 95% CI 0.31 to 1.03, {counts}") == "consistent"
  expect interval_verdict("OR = 2.20, 95% CI 0.97 to 4.99, {counts}") == "consistent"
  expect interval_verdict("OR = 2.20, 95% CI 0.20 to 1.03, {counts}") == "none_seen"
  expect interval_verdict("OR = 2.20, 95% CI 1.01 to 4.99, {counts}") == "changes"
  expect interval_verdict("OR = 2.20, 95% CI 1.00 to 4.99, {counts}") == "may_change"
  expect interval_verdict("OR = 0.07, 95% CI 0.00 to 1.21, table = 0 40 / 6 34") == "empty_cell"
}

test "percentages may leave it in doubt whether an interval includes the null value" {
  // The upper end is below 1 with 147 and 183 cases, and above it with 153 and 177.
  shares = "D: n = 600, 25%\nE: n = 600, 30%\ngroups = D vs E"
  expect interval_verdict("{shares}, RR = 0.83, 95% CI 0.69 to 1.10") == "may_change"
}
