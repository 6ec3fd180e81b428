// Whole reports on p-values that have no statistic.
import server/scenarios
import ../main { expect_report }

test "groups that each lack a different figure" with scenarios {
  input = """
    A: n = 10, M = 5.50, SD = 1.00, 70%
    Means: n = 10, M = 3.00, SD = 2.00
    Shares: n = 30, 33%
    No SD: n = 30, M = 4.00, 33%
    Counts fit: p = .042, groups = A vs No SD
    Nothing fits: p = .50, groups = A vs No SD
    Odds: OR = 4.67, p = .50, groups = A vs No SD
    Only means: OR = 2.00, p = .002, groups = A vs Means
    Only shares: diff = 1.5, p = .042, groups = A vs Shares
    """
  report = """
    Queries that might change a conclusion

    1. Odds: We could not reproduce p = .50. We obtain .0422 from Pearson's test
       on the reported figures, or .0965 from Pearson's test with Yates's
       correction on the reported figures, or .0663 from Fisher's exact test on
       the reported figures, or .0516 from the Wald test on the reported figures.
       Could you please check the p-value, and say which test was used?

    For the editor: 7 consistent, 1 inconsistent, 8 unchecked

    Line  Label         Figure      Result
       1  A             M = 5.50    unchecked: answers aren't marked as whole
       1  A             SD = 1.00   unchecked: answers aren't marked as whole
       1  A             70%         consistent
       2  Means         M = 3.00    unchecked: answers aren't marked as whole
       2  Means         SD = 2.00   unchecked: answers aren't marked as whole
       3  Shares        33%         consistent
       4  No SD         M = 4.00    unchecked: answers aren't marked as whole
       4  No SD         33%         consistent
       5  Counts fit    p = .042    consistent
       6  Nothing fits  p = .50     unchecked: no SD
       7  Odds          OR = 4.67   consistent
       7  Odds          p = .50     inconsistent
       8  Only means    OR = 2.00   unchecked: no percentage
       8  Only means    p = .002    consistent
       9  Only shares   diff = 1.5  unchecked: no mean
       9  Only shares   p = .042    consistent

    """
  expect_report("", input, 1, report)
}
