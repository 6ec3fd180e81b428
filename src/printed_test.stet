// What a test says as it's printed, before anything is recomputed from its groups or table.
import ./figure { Figure, Rounding }
import ./hypothesis { Kind, Statistic, Test }
import ./interval { Interval }
import ./p_checks { Basis, conclusion_from }
import ./significance { Conclusion, Policy }

// Returns the printed statistic, on its printed degrees of freedom.
pub fn printed_basis(test: Test, statistic: Statistic, rounding: Rounding) -> Basis {
  require statistic.df.size > 0

  as_printed(statistic, statistic.headline(), df_behind(test, statistic, rounding), rounding)
}

// Returns the printed statistic, on any degrees of freedom.
pub fn as_printed(statistic: Statistic, name: Str, df: [Interval], rounding: Rounding) -> Basis {
  sizes = statistic.value.sizes(rounding)
  Basis { name, evidence: :statistics(statistic.kind.distribution(df), sizes) }
}

// With no p-value and no "ns", a reader would go by the printed statistic.
pub fn reported_conclusion(test: Test, printed: [Basis], policy: Policy) -> Conclusion {
  if test.is_marked_ns { return :not_significant }
  if test.p is some(p) { return policy.reported_conclusion(p) }
  conclusion_from(test, printed, policy)
}

// Returns the range that each of the printed degrees of freedom may stand for. Welch's tests
// compute their last ones from the deviations, so there even a whole number may have been rounded.
fn df_behind(test: Test, statistic: Statistic, rounding: Rounding) -> List<Interval> {
  List.filled_by(statistic.df.size, i => {
    df = statistic.df[i]
    values = if i < statistic.df.size - 1 or not may_be_welch(test, statistic.kind) {
      df.exact_if_whole(rounding)
    } else if may_round_down(test, statistic.kind) {
      welch_df_behind(df, rounding)
    } else {
      df.interval(rounding)
    }

    values.at_least(1.0)
  })
}

fn may_be_welch(test: Test, kind: Kind) -> Bool {
  match kind {
    :t => test.form is none | some(:welch) and test.design is not :one_sample(_, _)
    :f => true
    :chi_squared => false
  }
}

// Naming the groups is enough even if an n is missing, so that leaving one out raises no query.
fn may_round_down(test: Test, kind: Kind) -> Bool {
  test.form is some(:welch) or (kind is :t and test.design is :groups(_))
}

// Returns the values of Welch's degrees of freedom that may be printed as this figure. Textbooks
// round them down to a whole number, so that's always permitted.
pub fn welch_df_behind(df: Figure, rounding: Rounding) -> Interval {
  rounded = df.interval(rounding)
  if not df.is_whole() { return rounded }

  // No rounding turns one whole number into the next, so both neighbors are left out.
  value = df.float()
  Interval {
    low: max(rounded.low, (value - 1.0).nextafter(value)),
    high: (value + 1.0).nextafter(value),
  }
}
