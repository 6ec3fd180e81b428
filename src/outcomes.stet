// Decides whether a test that gives no statistic compares its groups' means or their percentages.
import ./estimate { Measure }
import ./hypothesis { Test }
import ./summary { Summary }

pub type Outcome = means | percentages

pub fn Outcome.of(measure: Measure) -> Outcome {
  if measure is :difference { :means } else { :percentages }
}

pub fn Outcome.is_given_by_all(self, groups: [Summary]) -> Bool {
  match self {
    :means => groups.all(group => group.mean is not none)
    :percentages => groups.all(group => group.percent is not none)
  }
}

fn Outcome.other(self) -> Outcome {
  if self is :means { :percentages } else { :means }
}

// Returns the outcomes that a test shows signs of comparing. The strongest sign is a kind of
// t-test, then an estimate, and then what the groups give.
pub fn indicated_outcomes(test: Test, groups: [Summary]) -> List<Outcome> {
  if test.form is not none { return [:means] }
  if test.estimate is some(estimate) { return [Outcome.of(estimate.measure)] }
  Outcome.all.filter(outcome => outcome.is_given_by_all(groups))
}

// Returns the outcomes whose tests may explain a p-value. If none of those tests does, and some
// lack a figure, the earliest outcome's gap is the one that's reported.
pub fn outcomes_to_try(test: Test, groups: [Summary]) -> List<Outcome> {
  indicated = indicated_outcomes(test, groups)
  match indicated {
    // No test can be computed, so this only chooses which figure is said to be lacking.
    [] => if groups.any(group => group.percent is not none) { [:percentages] } else { [:means] }

    // If a group lacks the estimate's own outcome, the other one may still explain p.
    [own] if test.form is none and not own.is_given_by_all(groups) => [own, own.other()]
    else => indicated
  }
}
