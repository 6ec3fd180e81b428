// Checks a sample size that's stated with a test, as in "chi2(1, N = 90)".
import ./finding { Impact, Verdict, query }
import ./hypothesis { Statistic, Test }
import ./interval { Interval }
import ./p_checks { conclusion_from }
import ./pairs { has_unequal_pairs, total_may_count_pairs }
import ./printed_test { as_printed, printed_basis, reported_conclusion }
import ./significance { Policy, impact }

pub fn check_total(test: Test, total: Int, policy: Policy) -> Verdict {
  if test.design is :unstated {
    statistic = test.statistic else return :unchecked(:no_data)
    return check_against_df(test, statistic, total, policy)
  }

  sizes = test.design.sizes() else return :unchecked(:no_sample_size)
  if total == sizes.sum() or (total == sizes[0] and total_may_count_pairs(test)) {
    return :consistent
  }

  if has_unequal_pairs(test) and total < sizes.sum() { return :unchecked(:unequal_pairs) }

  which = if test.statistic is some(statistic) { " for {statistic.headline()}" } else { "" }
  query(
    :none_seen,
    "N = {total}{which}",
    "The cases that it's based on add up to {sizes.sum()}",
    "the number of cases",
  )
}

// With the design unknown, there's only an upper limit, which repeated measures reach.
fn check_against_df(test: Test, statistic: Statistic, total: Int, policy: Policy) -> Verdict {
  if statistic.kind is :chi_squared { return :unchecked(:no_data) }

  error_df = statistic.df.last() else return :unchecked(:no_df)
  effect_df = if statistic.kind is :f {
    statistic.df[0].exact_if_whole(policy.rounding).at_least(1.0)
  } else {
    Interval.of(1)
  }

  limit = effect_df.times(Interval.of(total - 1))
  if error_df.exact_if_whole(policy.rounding).low <= limit.high { return :consistent }

  // One case allows no test at all, so there's no p-value to go by.
  most_df: List<Interval> = if statistic.kind is :f { [effect_df, limit] } else { [limit] }
  effect: Impact = if total == 1 {
    :may_change
  } else {
    impact_of_df(test, statistic, most_df.map(df => df.at_least(1.0)), policy)
  }

  query(
    effect,
    "the degrees of freedom in {statistic.headline()} from N = {total}",
    "We obtain at most {limit.high.to_fixed(2).without_trailing_zeros()} in place of {error_df}",
    "them and the number of cases",
  )
}

// What it would do to the conclusion if the printed statistic had these degrees of freedom instead.
fn impact_of_df(test: Test, statistic: Statistic, df: [Interval], policy: Policy) -> Impact {
  require statistic.df.size > 0

  printed = [printed_basis(test, statistic, policy.rounding)]
  changed = [as_printed(statistic, statistic.headline(), df, policy.rounding)]
  impact(reported_conclusion(test, printed, policy), conclusion_from(test, changed, policy))
}
