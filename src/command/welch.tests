// Whole reports on Welch's test, whose degrees of freedom may have been rounded down.
import server/scenarios
import ../main { expect_report }

test "Welch's p beside a t with no degrees of freedom" with scenarios {
  input = """
    A: n = 5, M = 19.80, SD = 3.49
    B: n = 5, M = 24.20, SD = 1.79
    Named: t = 2.51, p = .054, welch, groups = A vs B
    Marked: t = 2.51, ns, welch, groups = A vs B
    Unnamed: t = 2.51, p = .054, groups = A vs B
    Exact: t = 2.51, p = .046, welch, groups = A vs B
    Pooled: t = 2.51, p = .054, student, groups = A vs B
    Between: t = 2.51, p = .050, welch, groups = A vs B
    """
  report = """
    Queries that would change a conclusion

    1. Pooled: We could not reproduce p = .054. We obtain .0361 to .0367 from
       Student's test on the reported figures, two-tailed. Could you please check
       the p-value, and say if it was adjusted?

    Queries that might change a conclusion

    2. Between: We could not reproduce p = .050. We obtain .0457 to .0465 from
       Welch's test on the reported figures, two-tailed. Could you please check
       the p-value, and say if it was adjusted?

    For the editor: 10 consistent, 2 inconsistent, 4 unchecked

    Line  Label    Figure     Result
       1  A        M = 19.80  unchecked: answers aren't marked as whole
       1  A        SD = 3.49  unchecked: answers aren't marked as whole
       2  B        M = 24.20  unchecked: answers aren't marked as whole
       2  B        SD = 1.79  unchecked: answers aren't marked as whole
       3  Named    t = 2.51   consistent
       3  Named    p = .054   consistent
       4  Marked   t = 2.51   consistent
       4  Marked   ns         consistent
       5  Unnamed  t = 2.51   consistent
       5  Unnamed  p = .054   consistent
       6  Exact    t = 2.51   consistent
       6  Exact    p = .046   consistent
       7  Pooled   t = 2.51   consistent
       7  Pooled   p = .054   inconsistent
       8  Between  t = 2.51   consistent
       8  Between  p = .050   inconsistent

    """
  expect_report("", input, 1, report)
}

test "rounded-down degrees of freedom explain a figure, but no query shows them" with scenarios {
  input = """
    A: n = 4, M = 5.00, SD = 1.00
    B: n = 4, M = 3.10, SD = 1.15
    Textbook: t = 2.49, diff = 1.90, 95% CI -0.06 to 3.86, p = .055, welch, groups = A vs B
    Alone: p = .055, welch, groups = A vs B
    Whole: t(5) = 2.49, p = .055, welch, groups = A vs B
    Fraction: t(5.89) = 2.49, p = .055, welch, groups = A vs B
    Between: p = .052, welch, groups = A vs B
    Mixed: diff = 1.90, 95% CI -0.06 to 3.77, welch, groups = A vs B
    """
  report = """
    Queries that would change a conclusion

    1. Fraction: We could not reproduce p = .055. We obtain .0475 to .0483 from
       Welch's test on the reported figures, two-tailed. Could you please check
       the p-value, and say if it was adjusted?

    2. Between: We could not reproduce p = .052. We obtain .0460 to .0494 from
       Welch's test on the reported figures. Could you please check the p-value,
       and say which test was used?

    3. Mixed: We could not reproduce 95% CI -0.06 to 3.77 from the reported
       summaries. We obtain 0.007 to 0.047 for the lower end and 3.753 to 3.793
       for the upper by Welch's test. Could you please check the interval, and
       say how it was calculated?

    For the editor: 11 consistent, 3 inconsistent, 4 unchecked

    Line  Label     Figure                Result
       1  A         M = 5.00              unchecked: answers aren't marked as whole
       1  A         SD = 1.00             unchecked: answers aren't marked as whole
       2  B         M = 3.10              unchecked: answers aren't marked as whole
       2  B         SD = 1.15             unchecked: answers aren't marked as whole
       3  Textbook  t = 2.49              consistent
       3  Textbook  diff = 1.90           consistent
       3  Textbook  95% CI -0.06 to 3.86  consistent
       3  Textbook  p = .055              consistent
       4  Alone     p = .055              consistent
       5  Whole     df = 5                consistent
       5  Whole     t(5) = 2.49           consistent
       5  Whole     p = .055              consistent
       6  Fraction  df = 5.89             consistent
       6  Fraction  t(5.89) = 2.49        consistent
       6  Fraction  p = .055              inconsistent
       7  Between   p = .052              inconsistent
       8  Mixed     diff = 1.90           consistent
       8  Mixed     95% CI -0.06 to 3.77  inconsistent

    """
  expect_report("", input, 1, report)
}
