import ./helpers { checked_test, p_verdict, queries }

test "the statistic's rounding and the p-value's both count" {
  // Exactly 2 would give .0553, and 2.05 gives .0498.
  expect p_verdict("t(28) = 2.0, p {each("< .05", "= .05", "= .050", "= .061")}") == "consistent"
  expect p_verdict("t(28) = 2.00, p {each("= .06", "= .055")}") == "consistent"
  expect p_verdict("t(28) = 2.00, p = .060") == "none_seen"
}

test "a p-value on the wrong side of the level changes a conclusion" {
  expect p_verdict("t(28) = -2.00, p < .05") == "changes"
  expect p_verdict("F(2, 84) = 2.50, p = .03") == "changes"
  expect p_verdict("chi2(1) = 6.00, {each("ns", "p > .05", "p = .14")}") == "changes"
  expect p_verdict("chi2(1) = 6.00, p < .001") == "none_seen"
  expect p_verdict("chi2(1) = 6.00, p < .001, alpha = .01") == "changes"
}

test "a p-value at the level might change one" {
  expect p_verdict("chi2(1) = 2.00, p = .05") == "may_change"
  expect p_verdict("chi2(1) = 3.84, p = .01") == "may_change"
}

test "a strict bound isn't rounded" {
  expect p_verdict("chi2(1) = 3.80, p < .05") == "changes"
  expect p_verdict("chi2(1) = 3.80, p <= .05") == "consistent"
}

test "a statistic may be a bound" {
  expect p_verdict("F(1, 30) < 1, {each("ns", "p = .90", "p = .33")}") == "consistent"
  expect p_verdict("F(1, 30) < 1, p = .04") == "changes"
  expect p_verdict("t(30) > 3, p < .0001") == "consistent"
}

test "very small p-values" {
  expect p_verdict("F(3, 996) = 250.00, p {each("= .000", "< 2.2e-16", "= 6.5e-121")}")
    == "consistent"
  expect p_verdict("F(3, 996) = 250.00, p = 6.5e-112") == "none_seen"
  expect p_verdict("chi2(1) = 2000.0, p = 9e-437") == "consistent"
}

test "one tail has to be declared, and may be either" {
  expect p_verdict("t(28) = 1.80, p = {each(".041", ".959")}, one-tailed") == "consistent"
  expect p_verdict("t(28) = 1.80, p = .083, one-tailed") == "changes"
  expect p_verdict("t(28) = 1.80, p = {each(".51", ".90")}, one-tailed") == "none_seen"
  expect queries(checked_test("t(28) = 1.80, p = .041"))
    == "We could not reproduce p = .041. We obtain .0817 to .0837 from t(28) = 1.80, two-tailed. "
      + "The reported value would fit a one-tailed test. "
      + "Could you please check the p-value, and say if it was adjusted?"
}

test "without degrees of freedom, a p-value is unchecked" {
  expect p_verdict("{each("t", "F", "chi2")} = 0.10, p < .001") == "no_df"
}

// Every way to reach a p-value, with an effect that grows until no float can hold that.
fn results_of_size(size: Int) -> List<Text> {
  arms = "A: n = 2000, M = {size}, SD = 1, 90%\nB: n = 2000, M = 0, SD = 1, 10%\n"
  [
    "chi2(190) = {size}",
    "F(3, 996) = {size}",
    "t(500) = {size}",
    "t(500) = {size}, one-tailed",
    "t(30) > {size}",
    "table = {size} 1 / 1 {size}",
    "table = {size} 1 1",
    "{arms}t > {size}, groups = A vs B",
    "{arms}groups = A vs B",
    "{arms}group = A, mu = 0",
    "{arms}No SD: n = 2000, M = 0, 10%\ngroups = A vs No SD",
  ]
}

test "wherever the tiniest bound on p passes, a bound of zero is queried" {
  line = each(results_of_size(10.pow(each(0..=9))))
  zero = each(".000", "0", "0e-400")
  if p_verdict("{line}, p < 1e-400") != "consistent" {
    expect p_verdict("{line}, p < {zero}") == p_verdict("{line}, p < 1e-400")
    return
  }

  asked = queries(checked_test("{line}, p < {zero}").last_items(1))
  expect asked.starts_with("We could not reproduce p < {zero}.") and not asked.contains("would fit")
  expect p_verdict("{line}, p {each("=", "<=")} {zero}") == "consistent"
}
