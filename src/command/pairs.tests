// Whole reports on paired tests and matched ratios.
import server/scenarios
import ../main { expect_report }

test "a t that may be paired, one that is not, and pairs with dropouts" with scenarios {
  input = """
    Before: n = 20, M = 5.00, SD = 1.00
    After: n = 20, M = 4.00, SD = 1.00
    Late: n = 16, M = 4.00, SD = 1.00
    Pairs: t(19) = 4.10, N = 20, diff = 1.00, 95% CI 0.49 to 1.51, groups = Before vs After
    Apart: t(38) = 3.16, N = 20, student, groups = Before vs After
    Dropouts: t(15) = 4.10, p < .001, N = 16, diff = 1.20, paired, groups = Before vs Late
    """
  report = """
    Queries with no known effect on a conclusion

    1. Apart: We could not reproduce N = 20 for t(38) = 3.16. The cases that it's
       based on add up to 40. Could you please check the number of cases?

    For the editor: 7 consistent, 1 inconsistent, 10 unchecked

    Line  Label     Figure               Result
       1  Before    M = 5.00             unchecked: answers aren't marked as whole
       1  Before    SD = 1.00            unchecked: answers aren't marked as whole
       2  After     M = 4.00             unchecked: answers aren't marked as whole
       2  After     SD = 1.00            unchecked: answers aren't marked as whole
       3  Late      M = 4.00             unchecked: answers aren't marked as whole
       3  Late      SD = 1.00            unchecked: answers aren't marked as whole
       4  Pairs     N = 20               consistent
       4  Pairs     df = 19              consistent
       4  Pairs     t(19) = 4.10         consistent
       4  Pairs     diff = 1.00          consistent
       4  Pairs     95% CI 0.49 to 1.51  unchecked: the correlation isn't known
       5  Apart     N = 20               inconsistent
       5  Apart     df = 38              consistent
       5  Apart     t(38) = 3.16         consistent
       6  Dropouts  N = 16               unchecked: the number of pairs isn't known
       6  Dropouts  t(15) = 4.10         unchecked: the number of pairs isn't known
       6  Dropouts  diff = 1.20          unchecked: the number of pairs isn't known
       6  Dropouts  p < .001             consistent

    """
  expect_report("", input, 1, report)
}

test "a matched odds ratio or risk ratio" with scenarios {
  input = """
    A: n = 40, 50%
    B: n = 40, 30%
    C: n = 30, 30%
    Odds: OR = 5.00, 95% CI 1.10 to 22.8, p = .039, paired, groups = A vs B
    Risk: RR = 1.67, 95% CI 1.08 to 2.58, paired, groups = A vs B
    Misprint: RR = 1.76, paired, groups = A vs B
    Unequal: RR = 1.78, paired, groups = A vs C
    """
  report = """
    Queries with no known effect on a conclusion

    1. Misprint: We could not reproduce RR = 1.76 from the reported summaries. We
       obtain 1.667, or 0.600 with the groups reversed. Could you please check
       the estimate, and say if it was adjusted?

    For the editor: 4 consistent, 1 inconsistent, 5 unchecked

    Line  Label     Figure               Result
       1  A         50%                  consistent
       2  B         30%                  consistent
       3  C         30%                  consistent
       4  Odds      OR = 5.00            unchecked: the correlation isn't known
       4  Odds      95% CI 1.10 to 22.8  unchecked: the correlation isn't known
       4  Odds      p = .039             unchecked: the correlation isn't known
       5  Risk      RR = 1.67            consistent
       5  Risk      95% CI 1.08 to 2.58  unchecked: the correlation isn't known
       6  Misprint  RR = 1.76            inconsistent
       7  Unequal   RR = 1.78            unchecked: the number of pairs isn't known

    """
  expect_report("", input, 1, report)
}
