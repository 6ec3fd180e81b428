// Decides when two groups may be the same cases measured twice, and what that leaves unknown.
import ./estimate { Measure }
import ./hypothesis { Test }
import ./outcomes { Outcome, indicated_outcomes }

// Whether a paired t-test is one of the methods. If no kind is named, that takes two groups of the
// same n, and a t with n - 1 degrees of freedom.
pub fn may_use_paired_t(test: Test) -> Bool {
  if test.form is some(named) { return named is :paired }

  :groups([a, b]) = test.design else return false
  (some(size), some(statistic)) = (a.size, test.statistic) else return false
  b.size == size and statistic.kind is :t and statistic.df is [df] and df.float() == F64(size - 1)
}

// Whether N may be the size of each group, and not of both together. This allows more than
// `may_use_paired_t` does, since N is judged without looking at the degrees of freedom.
pub fn total_may_count_pairs(test: Test) -> Bool {
  :groups([a, b]) = test.design else return false
  if a.size != b.size or test.form is some(:student) | some(:welch) { return false }

  match test.statistic {
    some(statistic) => statistic.kind is :t
    none => indicated_outcomes(test, [a, b]).has(:means)
  }
}

// Whether a paired test's groups differ in size. The complete pairs then have a number, means and
// percentages of their own, which the summaries don't give.
pub fn has_unequal_pairs(test: Test) -> Bool {
  test.form is some(:paired) and test.design is :groups([a, b]) and a.size != b.size
}

// A figure that goes with an estimate. A lone p is one that has no statistic.
pub type EstimateFigure = value | interval | lone_p

// Whether a figure can't be checked without knowing how the pairs are correlated. If a group lacks
// the estimate's outcome, that's the gap to report instead.
pub fn needs_correlation(test: Test, measure: Measure, figure: EstimateFigure) -> Bool {
  // No interval of a paired test goes on to be judged as if its groups were independent.
  claim if figure is :interval and test.form is some(:paired) and test.design is :groups(groups) {
    result == Outcome.of(measure).is_given_by_all(groups)
  }

  :groups(groups) = test.design else return false
  may_be_of_pairs = match measure {
    :difference => may_use_paired_t(test)
    else => test.form is some(:paired)
  }

  may_be_of_pairs
    and depends_on_correlation(figure, measure)
    and Outcome.of(measure).is_given_by_all(groups)
}

// A matched odds ratio comes from the pairs that differ, while the other estimates are the same as
// for separate groups. The p of a difference is left to the paired t, which allows any correlation.
table depends_on_correlation(figure: EstimateFigure, measure: Measure) -> Bool {
  :value    | :odds_ratio => true
  :value    | _           => false
  :interval | _           => true
  :lone_p   | :difference => false
  :lone_p   | _           => true
}
