// Whole reports on t, F and chi-squared, and the p-values beside them.
import server/scenarios
import ../main { expect_report }

test "printed tests are ranked at the chosen level, or at their own" with scenarios {
  input = """
    Small: t(81) = 3.10, p < .001
    Edge: chi2(1) = 2.00, p = .01
    Strict: chi2(1) = 6.00, p = .004
    Own level: chi2(1) = 6.00, p = .004, alpha = .05
    Sided: t(28) = 1.80, p = .041, one-tailed
    Too few: t(280) = 3.00, p = .003, N = 10
    """
  report = """
    Queries that would change a conclusion

    1. Strict: We could not reproduce p = .004. We obtain .0143 from chi2(1) =
       6.00. Could you please check the p-value, and say if it was adjusted?

    2. Too few: We could not reproduce the degrees of freedom in t(280) = 3.00
       from N = 10. We obtain at most 9 in place of 280. Could you please check
       them and the number of cases?

    Queries that might change a conclusion

    3. Edge: We could not reproduce p = .01. We obtain .157 to .158 from chi2(1)
       = 2.00. Could you please check the p-value, and say if it was adjusted?

    Queries with no known effect on a conclusion

    4. Small: We could not reproduce p < .001. We obtain .00262 to .00271 from
       t(81) = 3.10, two-tailed. Could you please check the p-value, and say if
       it was adjusted?

    5. Own level: We could not reproduce p = .004. We obtain .0143 from chi2(1) =
       6.00. Could you please check the p-value, and say if it was adjusted?

    """
  expect_report("--alpha .01 --queries-only", input, 1, report)
}
