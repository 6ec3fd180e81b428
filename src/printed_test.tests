import ./helpers { checked_test, queries, verdicts }

test "whole degrees of freedom are exact unless they could be Welch's" {
  expect verdicts(checked_test("t(8) = 2.50, p = .035")) == "no_data, consistent"
  expect verdicts(checked_test("F(2, 8) = 5.00, p = .037")) == "no_data, consistent"
  expect verdicts(checked_test("t(8) = 2.50, p = .035, {each("student", "paired")}"))
    == "no_data, none_seen"
}

test "a test that's said to be Welch's may round its df down without naming its groups" {
  expect verdicts(checked_test("t(5) = 2.49, p = .048, welch")) == "no_data, consistent"
}

test "leaving out a sample size doesn't raise a query" {
  // Welch's degrees of freedom are 5.9, which the authors rounded down.
  size = each("n = 4", "n = ?")
  summaries = "A: n = 4, M = 5.00, SD = 1.00\nB: {size}, M = 3.10, SD = 1.15\n"
  expect queries(checked_test(summaries + "t(5) = 2.49, p = .048, groups = A vs B")) == ""
}
