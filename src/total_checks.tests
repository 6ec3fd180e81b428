import ./helpers { checked_test, mistakes, queries, verdict_on }

const groups = "A: n = 10\nB: n = 10\nC: M = 3\n"

fn total_verdict(line: Str) -> Text { verdict_on(:total, groups + line) }

test "a total has to be the sum of the table or the groups" {
  expect total_verdict("χ²(1, N = 90) = 2.25, table = 10 20 / 30 30") == "consistent"
  expect total_verdict("χ²(1, N = 91) = 2.25, table = 10 20 / 30 30") == "none_seen"
  expect total_verdict("t = 1, N = 10, group = A, mu = 0") == "consistent"
  expect total_verdict("t = 1, N = 11, group = A, mu = 0") == "none_seen"
  expect total_verdict("F = 1, N = 20, groups = A vs B") == "consistent"
  expect total_verdict("F = 1, N = 10, groups = A vs B") == "none_seen"
}

test "pairs may be counted once" {
  expect total_verdict("t = 1, N = {each(10, 20)}, groups = A vs B, {each("paired", "")}")
    == "consistent"
  expect total_verdict("t = 1, N = 10, groups = A vs B, student") == "none_seen"
}

test "with no groups, a total still limits the degrees of freedom" {
  expect total_verdict("{each("t(29)", "t(20)", "F(2, 58)", "F(1.6, 47.6)")} = 1, N = 30")
    == "consistent"
  expect total_verdict("{each("t(30)", "F(2, 59)", "F(1.6, 48.0)")} = 1, N = 30") == "none_seen"
  expect queries(checked_test("F(2, 90) = 1, N = 31")).contains("at most 60 in place of 90.")
  expect total_verdict("chi2(1, N = 30) = 1") == "no_data"
  expect total_verdict("t = 1, N = 30") == "no_df"
}

test "a missing size, on either side, is never a query" {
  expect total_verdict("F = 1, N = 5, groups = A vs C") == "no_sample_size"
  expect total_verdict("chi2(1, N = ?) = 2.25, table = 10 20 / 30 30") == ""
}

test "a total is given once" {
  expect mistakes("chi2(1, N = 9) = 1, N = 8") == "1: n is given twice"
}

test "complete pairs may be fewer than the cases at either time" {
  expect total_verdict("D: n = 12\nt(9) = 3.00, N = 10, paired, groups = A vs D") == "unequal_pairs"
  expect total_verdict("D: n = 12\nt(9) = 3.00, N = 23, paired, groups = A vs D") == "none_seen"
  expect total_verdict("t(9) = 3.00, N = 9, paired, groups = A vs B") == "none_seen"
}

test "a result that's only significant with too many degrees of freedom comes first" {
  // Ten cases allow at most t(9), which gives .077.
  expect total_verdict("t(280) = 2.00, {each("p = .046", "")}, N = 10") == "changes"
  expect total_verdict("t(280) = 3.00, p = .003, N = 10") == "none_seen"
  expect total_verdict("t(280) = 3.00, p = .003, N = 1") == "may_change"
}

test "a total is checked with no statistic too" {
  expect total_verdict("p = .2, N = 20, groups = A vs B") == "consistent"
  expect total_verdict("p = .2, N = 10, groups = A vs B, paired") == "consistent"
  expect total_verdict("p = .2, N = 10, table = 4 6 / 5 5") == "none_seen"
  expect total_verdict("p = .2, N = 10") == "no_data"
}
