import ./helpers { checked_test, verdicts }

// Returns the verdicts on a Welch's test of two groups of five.
fn by_welch(first: Str, second: Str, line: Str) -> Text {
  verdicts(checked_test("A: n = 5, {first}\nB: n = 5, {second}\n{line}, welch, groups = A vs B"))
}

test "a lone p or an interval may use a fraction below the range, but a p beside t may not" {
  // The degrees of freedom are 5.98 to 6.01, which give .045, and 5 gives .053.
  (a, b) = ("M = 19.8000, SD = 3.46", "M = 24.2000, SD = 1.79")
  expect by_welch(a, b, "t = 2.526, p = .053") == "consistent, consistent"
  expect by_welch(a, b, "t = 2.526, p = .049") == "consistent, none_seen"
  expect by_welch(a, b, "p = .049") == "consistent"
  expect by_welch(a, b, "diff = 4.40, 95% CI 0.03 to 8.77") == "consistent, consistent"
}

test "an SD of zero may cost a lone p or an interval a degree of freedom, but not a p beside t" {
  // There are 4 degrees of freedom, which give .044, and 3 give .062.
  (a, b) = ("M = 3.00, SD = 1.00", "M = 1.70, SD = 0.00")
  expect by_welch(a, b, "t = 2.91, p = .062") == "consistent, changes"
  expect by_welch(a, b, "p = .062") == "consistent"
  expect by_welch(a, b, "diff = 1.30, 95% CI -0.12 to 2.72") == "consistent, consistent"
}
