import ./helpers { checked_test, judged, queries, test_in, usual_policy, verdicts }
import ./hypothesis_checks { check_test }

// At these exact values, A against B has Student's t(38) = 1.55 and Welch's t(37.96) = 2.37.
const groups = """
  A: n = 10, M = 5.50, SD = 1.00, 70%
  B: n = 30, M = 4.00, SD = 3.00, 33%
  C: n = 10, M = 3.00, SD = 2.00
  No SD: n = 30, M = 4.00
  No n: M = 4.00, SD = 3.00, 33%

  """

// The verdicts are on the degrees of freedom, the statistic and the p-value, in that order.
const all_consistent = "consistent, consistent, consistent"

test "any standard method may explain a test" {
  expect judged(groups, "t(38) = {each("1.55", "-1.55")}, p = .13, groups = A vs B")
    == all_consistent
  expect judged(groups, "t({each("37.96", "38", "37")}) = 2.37, p = .023, groups = A vs B")
    == all_consistent
  expect judged(groups, "t(9) = 4.00, p = .003, groups = A vs C") == all_consistent
  expect judged(groups, "t(9) = 4.74, p = .001, group = A, mu = 4") == all_consistent
  expect judged(groups, "F(2, 47) = 2.48, p = .09, groups = A vs B vs C") == all_consistent
  expect judged(groups, "chi2(1) = {each("4.13, p = .042", "2.76, p = .097")}, groups = A vs B")
    == all_consistent
  expect judged(groups, "chi2(1) = 2.25, p = .134, table = 10 20 / 30 30") == all_consistent
}

test "one method has to explain the statistic and the p-value together" {
  expect judged(groups, "t(38) = 1.55, p = .023, groups = A vs B")
    == "consistent, consistent, changes"

  // On its own, 4 could stand for 3.6, and so for p = .058.
  expect judged(groups, "chi2(1) = 4, p = .058") == "no_data, consistent"
  expect judged(groups, "chi2(1) = 4, p = .058, groups = A vs B")
    == "consistent, consistent, changes"
}

test "a p-value may have been looked up from the rounded statistic" {
  expect judged(groups, "chi2(1) = 4, p = .046, groups = A vs B") == all_consistent
}

test "Welch's p-value goes with the printed degrees of freedom, rounded or not" {
  // Welch's degrees of freedom are 5.9, and .0470 takes the whole 6.
  fine = "D: n = 4, M = 5.00, SD = 1.00\nE: n = 4, M = 3.10, SD = 1.15\n"
  expect judged(groups, "{fine}t(6) = 2.49, p = .0470, groups = D vs E, welch") == all_consistent

  // These summaries allow 4 degrees of freedom too, which would give .067.
  coarse = "D: n = 4, M = 5.0, SD = 1\nE: n = 4, M = 3.0, SD = 1\n"
  expect judged(groups, "{coarse}t(5.9) = 2.50, p = .067, groups = D vs E")
    == "consistent, consistent, changes"
}

test "a stated count narrows a test of percentages" {
  line = "chi2 = 21.5, groups = D vs E"
  expect judged(groups, "D: n = 1000, 50%\nE: n = 1000, 40%\n{line}") == "consistent"
  expect judged(groups, "D: n = 1000, 50%, count = 500\nE: n = 1000, 40%, count = 400\n{line}")
    == "none_seen"
}

test "the degrees of freedom of a table follow from its shape" {
  expect judged(groups, "chi2(2) = 10.0, p = .007, table = 10 20 30") == all_consistent
  expect judged(groups, "chi2(3) = 10.0, table = 10 20 30") == "none_seen, consistent"
  expect judged(groups, "chi2(2) = 20.0, p < .001, table = 10 20 30 / 30 20 10") == all_consistent
}

test "a statistic that the summaries don't support" {
  expect judged(groups, "t(38) = 2.37, p = .023, groups = A vs B, student")
    == "consistent, changes, consistent"
  expect judged(groups, "F(2, 47) = 4.48, groups = A vs B vs C") == "consistent, changes"
  expect queries(checked_test("chi2(1) = 5.25, p = .022, table = 10 20 / 30 30"))
    == "We could not reproduce chi2(1) = 5.25 from the reported counts. We obtain 2.250 by "
      + "Pearson's test, or 1.626 by Pearson's test with Yates's correction. "
      + "Could you please check these figures, and say if another test was used?"
}

test "a misprinted statistic doesn't put a sound p-value in doubt" {
  expect judged(groups, "t(9) = 1.74, p = .001, group = A, mu = 4")
    == "consistent, none_seen, consistent"
}

test "a one-tailed ns may be a large effect that went the wrong way" {
  design = "{each("ns", "p > .05", "p >= .5")}, one-tailed, group = A"
  expect judged(groups, "t(9) = 4.47, {design}, mu = 4") == "consistent, may_change, consistent"
  expect judged(groups, "t(9) = 1.00, {design}, mu = 5") == "consistent, none_seen, consistent"
}

test "degrees of freedom that don't follow from the sample sizes" {
  line = "F(2, 74) = 2.48, p = .09, groups = A vs B vs C"
  expect judged(groups, line) == "none_seen, consistent, consistent"
  expect queries(checked_test(groups + line)).contains("We obtain 2 and 47 for a one-way ANOVA.")
  expect judged(groups, "t({each(8, 39)}) = 5.0, groups = A vs No SD") == "none_seen, no_deviation"
  expect judged(groups, "t({each(9, 20, 38)}) = 5.0, groups = A vs No SD")
    == "consistent, no_deviation"
}

test "sample sizes stand in for degrees of freedom that aren't printed" {
  expect judged(groups, "t = 4.74, p = .001, group = A, mu = 4") == "consistent, consistent"
  expect judged(groups, "t = 4.74, p = .10, group = A, mu = 4") == "consistent, changes"
}

test "a group with no sample size leaves the statistic unchecked" {
  statistic = each("t(38)", "F(1, 38)", "chi2(1)")
  expect judged(groups, "{statistic} = 99, p < .001, groups = A vs No n")
    == "no_sample_size, consistent"
  expect judged(groups, "t = 0.1, p < .001, groups = A vs No n") == "no_sample_size, no_df"
}

test "no rounding lifts Welch's degrees of freedom above Student's" {
  same = "n = 30, M = 5.0, SD = 1.0"
  reported = test_in("A: {same}\nB: {same}\nt(59) = 0.1, groups = A vs B")
  expect verdicts(check_test(reported, Policy { ..usual_policy(), rounding: each(Rounding.all) }))
    == "none_seen, consistent"
}

test "corrected degrees of freedom may end in a zero" {
  expect judged(groups, "F(2, {each("23.1", "23.0")}) = 7.4, groups = A vs B vs C")
    == "corrected_df"
  expect judged(groups, "F(2.0, 47.0) = 7.4, groups = A vs B vs C") == "consistent, changes"
  expect judged(groups, "F(2, {each("23", "74.0")}) = 7.4, groups = A vs B vs C")
    == "changes, changes"
}

test "a very coarse mean doesn't make F's verdict depend on the order of the groups" {
  arms = "A: n = 25, M = 0e99, SD = 1.0\nB: n = 25, M = 1.0, SD = 1.0\nC: n = 25, M = 3.0, SD = 1.0"
  order = each("A vs B vs C", "B vs A vs C", "C vs B vs A")
  expect verdicts(checked_test("{arms}\nF = 1.0, groups = {order}")) == "changes"
  expect verdicts(checked_test("{arms}\nF = 25.0, groups = {order}")) == "consistent"
}

// Welch's 5.96 degrees of freedom give p = .046, and 5 give .054.
const small_groups = "D: n = 5, M = 19.80, SD = 3.49\nE: n = 5, M = 24.20, SD = 1.79\n"

test "a misprinted t with no df is ranked by the unrounded ones, and p may use either" {
  design = "{small_groups}welch, groups = {each("D vs E", "E vs D")}"
  expect judged(groups, "{design}, t = 2.15, p = {each(".054", ".084")}") == "changes, consistent"
  expect judged(groups, "{design}, t = 2.15, p = .046") == "none_seen, consistent"
}

test "degrees of freedom that are printed with a fraction weren't rounded down" {
  expect judged(groups, "{small_groups}t(5.96) = 2.51, p = .054, groups = D vs E")
    == "consistent, consistent, changes"
}

test "rounding down gives a whole number, and nothing between that and the unrounded range" {
  // The degrees of freedom are 5.8 to 6.1. It would take 5.4 to give .051.
  design = "D: n = 5, M = 19.8, SD = 3.5\nE: n = 5, M = 24.2, SD = 1.8\nwelch, groups = D vs E"
  expect judged(groups, "{design}, t = 2.51, p = .054") == "consistent, consistent"
  expect judged(groups, "{design}, t = 2.51, p = .051") == "consistent, changes"
}

test "an SD of zero doesn't cost a degree of freedom" {
  // Each t is significant on n - 1 degrees of freedom, and not on n - 2.
  (size, t) = each((3, "4.4"), (5, "2.8"), (8, "2.4"), (12, "2.21"))
  arms = "D: n = {size}, M = 3, SD = 1\nE: n = {each(2..13)}, M = 1, SD = 0.00\n"
  expect judged(groups, "{arms}t > {t}, ns, welch, groups = {each("D vs E", "E vs D")}")
    == "consistent, changes"
}

test "an F at the very end of its range has one verdict in any order" {
  arms = "A: n = 11, M = 1.3, SD = 1.1\nB: n = 17, M = 2.7, SD = 0.7\nC: n = 23, M = 4.1, SD = 1.9"
  start = "{arms}\nF = 17.058065185540644, groups ="
  expect checked_test("{start} A vs B vs C") == checked_test("{start} C vs A vs B")
}
