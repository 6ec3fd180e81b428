// Whole reports on t, F and chi-squared, and the p-values beside them.
import server/scenarios
import ../main { expect_report }

test "printed tests are ranked at the chosen level, or at their own" with scenarios {
  input = """
    Small: t(81) = 3.10, p < .001
    Edge: chi2(1) = 2.00, p = .01
    Strict: chi2(1) = 6.00, p = .004
    Own level: chi2(1) = 6.00, p = .004, alpha = .05
    Sided: t(28) = 1.80, p = .041, one-tailed
    Too few: t(280) = 3.00, p = .003, N = 10
    """
  report = """
    Queries that would change a conclusion

    1. Strict: We could not reproduce p = .004. We obtain .0143 from chi2(1) =
       6.00. Could you please check the p-value, and say if it was adjusted?

    2. Too few: We could not reproduce the degrees of freedom in t(280) = 3.00
       from N = 10. We obtain at most 9 in place of 280. Could you please check
       them and the number of cases?

    Queries that might change a conclusion

    3. Edge: We could not reproduce p = .01. We obtain .157 to .158 from chi2(1)
       = 2.00. Could you please check the p-value, and say if it was adjusted?

    Queries with no known effect on a conclusion

    4. Small: We could not reproduce p < .001. We obtain .00262 to .00271 from
       t(81) = 3.10, two-tailed. Could you please check the p-value, and say if
       it was adjusted?

    5. Own level: We could not reproduce p = .004. We obtain .0143 from chi2(1) =
       6.00. Could you please check the p-value, and say if it was adjusted?

    """
  expect_report("--alpha .01 --queries-only", input, 1, report)
}

test "p < .000 beside a huge statistic" with scenarios {
  input = """
    Huge: chi2(190) = 3512.40, p < .000
    Large: chi2(190) = 1512.40, p < .000
    Rounded: chi2(190) = 3512.40, p = .000
    At most: chi2(190) = 3512.40, p <= .000
    Bound: chi2(190) = 3512.40, p < .001
    """
  report = """
    Queries with no known effect on a conclusion

    1. Huge: We could not reproduce p < .000. We obtain at most 1.00e-290 from
       chi2(190) = 3512.40. Could you please check the p-value, and say if it was
       adjusted?

    2. Large: We could not reproduce p < .000. We obtain 1.58e-204 to 1.59e-204
       from chi2(190) = 1512.40. Could you please check the p-value, and say if
       it was adjusted?

    For the editor: 3 consistent, 2 inconsistent, 5 unchecked

    Line  Label    Figure               Result
       1  Huge     chi2(190) = 3512.40  unchecked: no groups or table
       1  Huge     p < .000             inconsistent
       2  Large    chi2(190) = 1512.40  unchecked: no groups or table
       2  Large    p < .000             inconsistent
       3  Rounded  chi2(190) = 3512.40  unchecked: no groups or table
       3  Rounded  p = .000             consistent
       4  At most  chi2(190) = 3512.40  unchecked: no groups or table
       4  At most  p <= .000            consistent
       5  Bound    chi2(190) = 3512.40  unchecked: no groups or table
       5  Bound    p < .001             consistent

    """
  expect_report("", input, 1, report)
}

test "one group gives a standard error and the other an SD" with scenarios {
  input = """
    Drug: n = 60, M = 3.41, SE = 0.23
    Placebo: n = 62, M = 4.02, SD = 1.96
    Pain: diff = -0.61, 95% CI [-1.28, 0.06], p = .075, groups = Drug vs Placebo
    Abstract: t(120) = 1.80, p = .007, student, groups = Drug vs Placebo
    """
  report = """
    Queries that would change a conclusion

    1. Abstract: We could not reproduce p = .007. We obtain .0736 to .0752 from
       Student's test on the reported figures, two-tailed. Could you please check
       the p-value, and say if it was adjusted?

    For the editor: 5 consistent, 1 inconsistent, 4 unchecked

    Line  Label     Figure                Result
       1  Drug      M = 3.41              unchecked: answers aren't marked as whole
       1  Drug      SE = 0.23 (SD 1.78)   unchecked: answers aren't marked as whole
       2  Placebo   M = 4.02              unchecked: answers aren't marked as whole
       2  Placebo   SD = 1.96             unchecked: answers aren't marked as whole
       3  Pain      diff = -0.61          consistent
       3  Pain      95% CI -1.28 to 0.06  consistent
       3  Pain      p = .075              consistent
       4  Abstract  df = 120              consistent
       4  Abstract  t(120) = 1.80         consistent
       4  Abstract  p = .007              inconsistent

    """
  expect_report("", input, 1, report)
}

test "an F from standard errors" with scenarios {
  input = """
    Chow: n = 12, M = 24.1, sem = 1.2
    Sugar: n = 12, M = 27.3, se = 1.1
    Fat: n = 10, M = 29.0, SD = 3.9
    Weight: F(2, 31) = 4.40, p = .021, groups = Chow vs Sugar vs Fat
    """
  report = """
    No queries for the authors.

    For the editor: 3 consistent, 0 inconsistent, 6 unchecked

    Line  Label   Figure             Result
       1  Chow    M = 24.1           unchecked: answers aren't marked as whole
       1  Chow    SE = 1.2 (SD 4.2)  unchecked: answers aren't marked as whole
       2  Sugar   M = 27.3           unchecked: answers aren't marked as whole
       2  Sugar   SE = 1.1 (SD 3.8)  unchecked: answers aren't marked as whole
       3  Fat     M = 29.0           unchecked: answers aren't marked as whole
       3  Fat     SD = 3.9           unchecked: answers aren't marked as whole
       4  Weight  df = 2, 31         consistent
       4  Weight  F(2, 31) = 4.40    consistent
       4  Weight  p = .021           consistent

    """
  expect_report("", input, 0, report)
}

test "a one-sample t from a standard error" with scenarios {
  input = """
    Rating: n = 25, M = 4.60, SE = 0.240
    Midpoint: t(24) = 2.50, p = .020, group = Rating, mu = 4
    """
  report = """
    No queries for the authors.

    For the editor: 3 consistent, 0 inconsistent, 2 unchecked

    Line  Label     Figure                 Result
       1  Rating    M = 4.60               unchecked: answers aren't marked as whole
       1  Rating    SE = 0.240 (SD 1.200)  unchecked: answers aren't marked as whole
       2  Midpoint  df = 24                consistent
       2  Midpoint  t(24) = 2.50           consistent
       2  Midpoint  p = .020               consistent

    """
  expect_report("", input, 0, report)
}

test "a chi-squared of three percentages near 0%" with scenarios {
  input = """
    A: n = 150, 1%
    B: n = 150, 0%
    C: n = 150, 0%
    High: chi2(2) = 7.50, p = .024, groups = A vs B vs C
    Alone: p = .024, groups = A vs B vs C
    Low: chi2(2) = 1.50, groups = A vs B vs C
    One: chi2(2) = 2.00, p = .37, groups = A vs B vs C
    Two: chi2(2) = 4.02, p = .13, groups = A vs B vs C
    """
  report = """
    Queries that would change a conclusion

    1. High: We could not reproduce chi2(2) = 7.50 from the reported summaries.
       We obtain 2.004 to 4.018 by Pearson's test. Could you please check these
       figures, and say if another test was used?

    2. Alone: We could not reproduce p = .024. We obtain .134 to .367 from
       Pearson's test on the reported figures. Could you please check the
       p-value, and say which test was used?

    Queries with no known effect on a conclusion

    3. Low: We could not reproduce chi2(2) = 1.50 from the reported summaries. We
       obtain 2.004 to 4.018 by Pearson's test. Could you please check these
       figures, and say if another test was used?

    For the editor: 12 consistent, 3 inconsistent, 0 unchecked

    Line  Label  Figure          Result
       1  A      1%              consistent
       2  B      0%              consistent
       3  C      0%              consistent
       4  High   df = 2          consistent
       4  High   chi2(2) = 7.50  inconsistent
       4  High   p = .024        consistent
       5  Alone  p = .024        inconsistent
       6  Low    df = 2          consistent
       6  Low    chi2(2) = 1.50  inconsistent
       7  One    df = 2          consistent
       7  One    chi2(2) = 2.00  consistent
       7  One    p = .37         consistent
       8  Two    df = 2          consistent
       8  Two    chi2(2) = 4.02  consistent
       8  Two    p = .13         consistent

    """
  expect_report("", input, 1, report)
}

test "a chi-squared where nobody, or everybody, may have the outcome" with scenarios {
  input = """
    A: n = 300, 0%
    B: n = 300, 0%
    C: n = 300, 0%
    X: n = 200, 100%
    Y: n = 200, 100%
    Z: n = 200, 100%
    Deaths: chi2(2) = 9999.00, p < .001, groups = A vs B vs C
    Equal: p = 1.00, groups = A vs B vs C
    Cured: chi2(2) = 9.00, groups = X vs Y vs Z
    All but one: chi2(2) = 2.00, groups = X vs Y vs Z
    """
  report = """
    Queries that would change a conclusion

    1. Deaths: We could not reproduce chi2(2) = 9999.00 from the reported
       summaries. We obtain 0.000 to 2.002 by Pearson's test. Could you please
       check these figures, and say if another test was used?

    2. Cured: We could not reproduce chi2(2) = 9.00 from the reported summaries.
       We obtain 0.000 to 2.003 by Pearson's test. Could you please check these
       figures, and say if another test was used?

    For the editor: 12 consistent, 2 inconsistent, 0 unchecked

    Line  Label        Figure             Result
       1  A            0%                 consistent
       2  B            0%                 consistent
       3  C            0%                 consistent
       4  X            100%               consistent
       5  Y            100%               consistent
       6  Z            100%               consistent
       7  Deaths       df = 2             consistent
       7  Deaths       chi2(2) = 9999.00  inconsistent
       7  Deaths       p < .001           consistent
       8  Equal        p = 1.00           consistent
       9  Cured        df = 2             consistent
       9  Cured        chi2(2) = 9.00     inconsistent
      10  All but one  df = 2             consistent
      10  All but one  chi2(2) = 2.00     consistent

    """
  expect_report("", input, 1, report)
}
