// Whole reports on differences, ratios and their intervals.
import server/scenarios
import ../main { expect_report }

test "a difference and its interval" with scenarios {
  input = """
    Drug: n = 60, M = 3.41, SD = 1.80
    Placebo: n = 62, M = 4.02, SD = 1.96
    Pain: diff = -0.61, 95% CI [-1.28, 0.06], p = .075, groups = Drug vs Placebo
    Relief: t(120) = 1.79, p = .076, diff = 0.61, 95% CI (-0.06, 1.28), groups = Drug vs Placebo
    Narrow: diff = -0.61, 90% CI -1.17 to -0.05, groups = Drug vs Placebo
    Abstract: diff = -0.61, 95% CI -1.17 to -0.05, student, groups = Drug vs Placebo
    Summary: diff = -0.71, groups = Drug vs Placebo
    """
  report = """
    Queries that would change a conclusion

    1. Abstract: We could not reproduce 95% CI -1.17 to -0.05 from the reported
       summaries. We obtain -1.297 to -1.273 for the lower end and 0.053 to 0.077
       for the upper by Student's test. Could you please check the interval, and
       say how it was calculated?

    Queries with no known effect on a conclusion

    2. Summary: We could not reproduce diff = -0.71 from the reported summaries.
       We obtain -0.620 to -0.600, or 0.600 to 0.620 with the groups reversed.
       Could you please check the estimate, and say if it was adjusted?

    For the editor: 11 consistent, 2 inconsistent, 4 unchecked

    Line  Label     Figure                 Result
       1  Drug      M = 3.41               unchecked: answers aren't marked as whole
       1  Drug      SD = 1.80              unchecked: answers aren't marked as whole
       2  Placebo   M = 4.02               unchecked: answers aren't marked as whole
       2  Placebo   SD = 1.96              unchecked: answers aren't marked as whole
       3  Pain      diff = -0.61           consistent
       3  Pain      95% CI -1.28 to 0.06   consistent
       3  Pain      p = .075               consistent
       4  Relief    df = 120               consistent
       4  Relief    t(120) = 1.79          consistent
       4  Relief    diff = 0.61            consistent
       4  Relief    95% CI -0.06 to 1.28   consistent
       4  Relief    p = .076               consistent
       5  Narrow    diff = -0.61           consistent
       5  Narrow    90% CI -1.17 to -0.05  consistent
       6  Abstract  diff = -0.61           consistent
       6  Abstract  95% CI -1.17 to -0.05  inconsistent
       7  Summary   diff = -0.71           inconsistent

    """
  expect_report("", input, 1, report)
}

test "a ratio and its interval" with scenarios {
  input = """
    Relapse: RR = 0.56, 95% CI 0.31 to 1.03, p = .064, table = 12 48 / 22 40
    Reversed: OR = 2.20, 95% CI 0.97 to 4.99, table = 12 48 / 22 40
    Mixed: OR = 2.20, 95% CI 0.20 to 1.03, table = 12 48 / 22 40
    Edge: RR = 0.56, 95% CI 0.31 to 1.00, table = 12 48 / 22 40
    Down: RR = 1.2, table = 25 75 / 20 80
    Up: RR = 1.3, table = 25 75 / 20 80
    Zero: RR = 1.30, table = 25 75 / 20 80
    """
  report = """
    Queries that might change a conclusion

    1. Edge: We could not reproduce 95% CI 0.31 to 1.00 from the reported counts.
       We obtain 0.307 for the lower end and 1.034 for the upper by the Wald
       method. Could you please check the interval, and say how it was
       calculated?

    Queries with no known effect on a conclusion

    2. Mixed: We could not reproduce 95% CI 0.20 to 1.03 from the reported
       counts. We obtain 0.970 for the lower end and 4.990 for the upper by the
       Wald method. Could you please check the interval, and say how it was
       calculated?

    3. Zero: We could not reproduce RR = 1.30 from the reported counts. We obtain
       1.250, or 0.800 with the groups reversed. Could you please check the
       estimate, and say if it was adjusted?

    For the editor: 9 consistent, 3 inconsistent, 0 unchecked

    Line  Label     Figure               Result
       1  Relapse   RR = 0.56            consistent
       1  Relapse   95% CI 0.31 to 1.03  consistent
       1  Relapse   p = .064             consistent
       2  Reversed  OR = 2.20            consistent
       2  Reversed  95% CI 0.97 to 4.99  consistent
       3  Mixed     OR = 2.20            consistent
       3  Mixed     95% CI 0.20 to 1.03  inconsistent
       4  Edge      RR = 0.56            consistent
       4  Edge      95% CI 0.31 to 1.00  inconsistent
       5  Down      RR = 1.2             consistent
       6  Up        RR = 1.3             consistent
       7  Zero      RR = 1.30            inconsistent

    """
  expect_report("", input, 1, report)
}

test "a ratio of percentages that were cut short" with scenarios {
  input = """
    Drug: n = 60, 21.6%
    Placebo: n = 62, 38.7%
    Relapse: RR = 0.55, 95% CI 0.31 to 0.99, p = .047, groups = Drug vs Placebo
    """
  report = """
    No queries for the authors.

    For the editor: 5 consistent, 0 inconsistent, 0 unchecked

    Line  Label    Figure               Result
       1  Drug     21.6%                consistent
       2  Placebo  38.7%                consistent
       3  Relapse  RR = 0.55            consistent
       3  Relapse  95% CI 0.31 to 0.99  consistent
       3  Relapse  p = .047             consistent

    """
  expect_report("--rounding any", input, 0, report)
}

test "an estimate with no groups or table" with scenarios {
  input = """
    Survival: HR = 0.80, 95% CI 0.62 to 1.04, p = .03
    Stroke: HR = 0.79, 95% CI 0.62 to 1.00, p = .03
    Falls: OR = 0.52, 95% CI 1.10 to 2.10
    Mood: diff = 0.9, 90% CI -0.2 to 2.0, p = .07
    Sleep: diff = 1.4, 95% CI 0.3 to 2.5, ns
    """
  report = """
    Queries that would change a conclusion

    1. Survival: We could not reproduce p = .03. We obtain p > .05 from 95% CI
       0.62 to 1.04, which includes 1. Could you please check the p-value and the
       interval?

    2. Sleep: We could not reproduce p > .05. We obtain p < .05 from 95% CI 0.3
       to 2.5, which excludes 0. Could you please check the p-value and the
       interval?

    Queries that might change a conclusion

    3. Falls: We could not reproduce OR = 0.52 from 95% CI 1.10 to 2.10. It lies
       outside that interval. Could you please check the estimate and the
       interval?

    Queries with no known effect on a conclusion

    4. Mood: We could not reproduce p = .07. We obtain p > .10 from 90% CI -0.2
       to 2.0, which includes 0. Could you please check the p-value and the
       interval?

    For the editor: 0 consistent, 4 inconsistent, 10 unchecked

    Line  Label     Figure               Result
       1  Survival  HR = 0.80            unchecked: no groups or table
       1  Survival  95% CI 0.62 to 1.04  unchecked: no groups or table
       1  Survival  p = .03              inconsistent
       2  Stroke    HR = 0.79            unchecked: no groups or table
       2  Stroke    95% CI 0.62 to 1.00  unchecked: no groups or table
       2  Stroke    p = .03              unchecked: no groups or table
       3  Falls     OR = 0.52            inconsistent
       3  Falls     95% CI 1.10 to 2.10  unchecked: no groups or table
       4  Mood      diff = 0.9           unchecked: no groups or table
       4  Mood      90% CI -0.2 to 2.0   unchecked: no groups or table
       4  Mood      p = .07              inconsistent
       5  Sleep     diff = 1.4           unchecked: no groups or table
       5  Sleep     95% CI 0.3 to 2.5    unchecked: no groups or table
       5  Sleep     ns                   inconsistent

    """
  expect_report("", input, 1, report)
}

test "what leaves an estimate unchecked" with scenarios {
  input = """
    Drug: n = NR, 21.7%
    Placebo: n = 62, 38.7%
    Relapse: RR = 9.99, 95% CI 0.10 to 0.20, p = .90, groups = Drug vs Placebo
    Bleeding: OR = 0.07, 95% CI 0.00 to 1.21, p = .026, table = 0 40 / 6 34
    Before: n = 20, M = 10.0, SD = 3.0
    After: n = 20, M = 11.0, SD = 3.0
    Change: diff = 1.0, 95% CI 0.4 to 1.6, paired, groups = After vs Before
    """
  report = """
    No queries for the authors.

    For the editor: 3 consistent, 0 inconsistent, 11 unchecked

    Line  Label     Figure               Result
       1  Drug      21.7%                unchecked: no sample size
       2  Placebo   38.7%                consistent
       3  Relapse   RR = 9.99            unchecked: no sample size
       3  Relapse   95% CI 0.10 to 0.20  unchecked: no sample size
       3  Relapse   p = .90              unchecked: no sample size
       4  Bleeding  OR = 0.07            unchecked: a cell may have no cases
       4  Bleeding  95% CI 0.00 to 1.21  unchecked: a cell may have no cases
       4  Bleeding  p = .026             consistent
       5  Before    M = 10.0             unchecked: answers aren't marked as whole
       5  Before    SD = 3.0             unchecked: answers aren't marked as whole
       6  After     M = 11.0             unchecked: answers aren't marked as whole
       6  After     SD = 3.0             unchecked: answers aren't marked as whole
       7  Change    diff = 1.0           consistent
       7  Change    95% CI 0.4 to 1.6    unchecked: the correlation isn't known

    """
  expect_report("", input, 0, report)
}
