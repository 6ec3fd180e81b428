// Whole reports on means, percentages and standard errors.
import server/scenarios
import ../main { expect_report }

test "means and percentages, by their places, ties and counts" with scenarios {
  input = """
    Coarse: n = 28, M = 5.2, whole 1 to 7
    Fine: n = 28, M = 5.20, whole 1 to 7
    Scale: n = 28, M = 5.19, whole 1 to 7, items = 3
    Tie: n = 8, 12%
    Other tie: n = 8, 13%
    Counted: n = 40, 32.5%, count = 14
    Unsized: n = NR, M = 5.20, SD = 9.00, whole 1 to 7
    """
  report = """
    Queries with no known effect on a conclusion

    1. Fine: We could not reproduce M = 5.20 from n = 28, with whole-number
       answers on a scale of 1 to 7. The nearest attainable mean is 5.18 or 5.21.
       Could you please check the mean and the number of answers behind it?

    2. Counted: We could not reproduce 32.5% from n = 40. The stated count, 14,
       gives 35.0%. Could you please check the percentage and the number of cases
       behind it?

    For the editor: 4 consistent, 2 inconsistent, 2 unchecked

    Line  Label      Figure     Result
       1  Coarse     M = 5.2    consistent
       2  Fine       M = 5.20   inconsistent
       3  Scale      M = 5.19   consistent
       4  Tie        12%        consistent
       5  Other tie  13%        consistent
       6  Counted    32.5%      inconsistent
       7  Unsized    M = 5.20   unchecked: no sample size
       7  Unsized    SD = 9.00  unchecked: no sample size

    """
  expect_report("", input, 1, report)
}

test "a standard error of whole answers" with scenarios {
  input = """
    Treatment: n = 30, M = 4.50, SE = 0.22, whole 1 to 7
    Control: n = 28, M = 5.18, SEM = 1.34, whole 1 to 7
    """
  report = """
    Queries with no known effect on a conclusion

    1. Control: We could not reproduce SE = 1.34 from n = 28, with whole-number
       answers on a scale of 1 to 7. We found no such answers with both M = 5.18
       and that standard error. Could you please check the SE and how it was
       calculated?

    For the editor: 3 consistent, 1 inconsistent, 0 unchecked

    Line  Label      Figure               Result
       1  Treatment  M = 4.50             consistent
       1  Treatment  SE = 0.22 (SD 1.20)  consistent
       2  Control    M = 5.18             consistent
       2  Control    SE = 1.34 (SD 7.09)  inconsistent

    """
  expect_report("", input, 1, report)
}
