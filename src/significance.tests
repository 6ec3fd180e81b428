import ./helpers { test_in, usual_policy }

fn concluded_from(p: Str, alpha: Str = ".05") -> Conclusion {
  reported = test_in("t = 1, p {p}, alpha = {alpha}")
  policy = Policy { rounding: :nearest, alpha: reported.alpha else panic("it's given") }
  policy.reported_conclusion(reported.p else panic("it's given"))
}

test "what a reported p-value concludes" {
  expect concluded_from(each("= .049", "= .04", "= .000", "< .05", "<= .05")) == :significant
  expect concluded_from(each("= .051", "> .05", ">= .10", "= 1")) == :not_significant
  expect concluded_from(each("= .05", "= .050", "< .10", "> .01")) == :unclear
}

test "at a corrected level, rounding can hide which side a p-value is on" {
  expect concluded_from("= .02", ".0167") == :unclear
  expect concluded_from("= .020", ".0167") == :not_significant
}

test "recomputed p-values conclude something only if they all agree" {
  policy = usual_policy()
  expect policy.conclusion(Interval { low: 0.01, high: 0.049 }) == :significant
  expect policy.conclusion(Interval { low: 0.049, high: 0.051 }) == :unclear
  expect policy.conclusion(Interval { low: 0.051, high: 0.2 }) == :not_significant
  expect policy.conclusion(Interval { low: 0.0, high: F64.nan() }) == :unclear
}
