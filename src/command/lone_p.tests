// Whole reports on p-values that have no statistic.
import server/scenarios
import ../main { expect_report }

test "a p-value for some groups' means" with scenarios {
  input = """
    Low: n = 60, M = 61.2, SD = 9.8
    Middle: n = 62, M = 63.0, SD = 10.4
    High: n = 58, M = 65.9, SD = 9.1
    Two arms: p = .33, groups = Low vs Middle
    All arms: p = .40, groups = Low vs Middle vs High
    Weight: p = .61
    """
  report = """
    Queries that would change a conclusion

    1. All arms: We could not reproduce p = .40. We obtain .0281 to .0406 from a
       one-way ANOVA on the reported figures. Could you please check the p-value,
       and say which test was used?

    For the editor: 1 consistent, 1 inconsistent, 7 unchecked

    Line  Label     Figure     Result
       1  Low       M = 61.2   unchecked: answers aren't marked as whole
       1  Low       SD = 9.8   unchecked: answers aren't marked as whole
       2  Middle    M = 63.0   unchecked: answers aren't marked as whole
       2  Middle    SD = 10.4  unchecked: answers aren't marked as whole
       3  High      M = 65.9   unchecked: answers aren't marked as whole
       3  High      SD = 9.1   unchecked: answers aren't marked as whole
       4  Two arms  p = .33    consistent
       5  All arms  p = .40    inconsistent
       6  Weight    p = .61    unchecked: no groups or table

    """
  expect_report("", input, 1, report)
}

test "a p-value for percentages or a table" with scenarios {
  input = """
    Drug: n = 60, 45.0%
    Placebo: n = 62, 51.6%
    Women: p = .58, groups = Drug vs Placebo
    Nausea: p = .028, table = 9 51 / 2 60
    Odds: OR = 5.29, p = .038, table = 9 51 / 2 60
    No odds: p = .038, table = 9 51 / 2 60
    Rash: p = .02, table = 27 33 / 32 30
    """
  report = """
    Queries that would change a conclusion

    1. Rash: We could not reproduce p = .02. We obtain .465 from Pearson's test
       on the reported figures, or .583 from Pearson's test with Yates's
       correction on the reported figures, or .476 from Fisher's exact test on
       the reported figures. Could you please check the p-value, and say which
       test was used?

    Queries that might change a conclusion

    2. No odds: We could not reproduce p = .038. We obtain .0232 from Pearson's
       test on the reported figures, or .0507 from Pearson's test with Yates's
       correction on the reported figures, or .0285 from Fisher's exact test on
       the reported figures. Could you please check the p-value, and say which
       test was used?

    For the editor: 6 consistent, 2 inconsistent, 0 unchecked

    Line  Label    Figure     Result
       1  Drug     45.0%      consistent
       2  Placebo  51.6%      consistent
       3  Women    p = .58    consistent
       4  Nausea   p = .028   consistent
       5  Odds     OR = 5.29  consistent
       5  Odds     p = .038   consistent
       6  No odds  p = .038   inconsistent
       7  Rash     p = .02    inconsistent

    """
  expect_report("", input, 1, report)
}

test "a p beside an estimate, for groups that give means and percentages" with scenarios {
  input = """
    A: n = 30, M = 5.00, SD = 1.00, 50%
    B: n = 30, M = 4.00, SD = 1.00, 40%
    C: n = 30, M = 4.90, SD = 1.00, 3%
    Relapse: OR = 1.50, 95% CI 0.54 to 4.17, p < .001, groups = A vs B
    Right: OR = 1.50, p = .44, groups = A vs B
    Either: p < .001, groups = A vs B
    Score: diff = 0.10, p < .001, groups = A vs C
    """
  report = """
    Queries that would change a conclusion

    1. Relapse: We could not reproduce p < .001. We obtain .436 from Pearson's
       test on the reported figures, or .604 from Pearson's test with Yates's
       correction on the reported figures, or .604 from Fisher's exact test on
       the reported figures, or .437 from the Wald test on the reported figures.
       Could you please check the p-value, and say which test was used?

    2. Score: We could not reproduce p < .001. We obtain .670 to .730 from
       Student's test on the reported figures, or .670 to .730 from Welch's test
       on the reported figures. Could you please check the p-value, and say which
       test was used?

    For the editor: 9 consistent, 2 inconsistent, 6 unchecked

    Line  Label    Figure               Result
       1  A        M = 5.00             unchecked: answers aren't marked as whole
       1  A        SD = 1.00            unchecked: answers aren't marked as whole
       1  A        50%                  consistent
       2  B        M = 4.00             unchecked: answers aren't marked as whole
       2  B        SD = 1.00            unchecked: answers aren't marked as whole
       2  B        40%                  consistent
       3  C        M = 4.90             unchecked: answers aren't marked as whole
       3  C        SD = 1.00            unchecked: answers aren't marked as whole
       3  C        3%                   consistent
       4  Relapse  OR = 1.50            consistent
       4  Relapse  95% CI 0.54 to 4.17  consistent
       4  Relapse  p < .001             inconsistent
       5  Right    OR = 1.50            consistent
       5  Right    p = .44              consistent
       6  Either   p < .001             consistent
       7  Score    diff = 0.10          consistent
       7  Score    p < .001             inconsistent

    """
  expect_report("", input, 1, report)
}

test "groups that each lack a different figure" with scenarios {
  input = """
    A: n = 10, M = 5.50, SD = 1.00, 70%
    Means: n = 10, M = 3.00, SD = 2.00
    Shares: n = 30, 33%
    No SD: n = 30, M = 4.00, 33%
    Counts fit: p = .042, groups = A vs No SD
    Nothing fits: p = .50, groups = A vs No SD
    Odds: OR = 4.67, p = .50, groups = A vs No SD
    Only means: OR = 2.00, p = .002, groups = A vs Means
    Only shares: diff = 1.5, p = .042, groups = A vs Shares
    """
  report = """
    Queries that might change a conclusion

    1. Odds: We could not reproduce p = .50. We obtain .0422 from Pearson's test
       on the reported figures, or .0965 from Pearson's test with Yates's
       correction on the reported figures, or .0663 from Fisher's exact test on
       the reported figures, or .0516 from the Wald test on the reported figures.
       Could you please check the p-value, and say which test was used?

    For the editor: 7 consistent, 1 inconsistent, 8 unchecked

    Line  Label         Figure      Result
       1  A             M = 5.50    unchecked: answers aren't marked as whole
       1  A             SD = 1.00   unchecked: answers aren't marked as whole
       1  A             70%         consistent
       2  Means         M = 3.00    unchecked: answers aren't marked as whole
       2  Means         SD = 2.00   unchecked: answers aren't marked as whole
       3  Shares        33%         consistent
       4  No SD         M = 4.00    unchecked: answers aren't marked as whole
       4  No SD         33%         consistent
       5  Counts fit    p = .042    consistent
       6  Nothing fits  p = .50     unchecked: no SD
       7  Odds          OR = 4.67   consistent
       7  Odds          p = .50     inconsistent
       8  Only means    OR = 2.00   unchecked: no percentage
       8  Only means    p = .002    consistent
       9  Only shares   diff = 1.5  unchecked: no mean
       9  Only shares   p = .042    consistent

    """
  expect_report("", input, 1, report)
}
