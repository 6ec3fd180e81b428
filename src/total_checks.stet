// Checks a sample size that's stated with a test, as in "chi2(1, N = 90)".
import ./figure { Rounding }
import ./finding { Impact, Verdict, query }
import ./hypothesis { Statistic, Test }
import ./interval { Interval }
import ./pairs { has_unequal_pairs, total_may_count_pairs }

// `impact_of` says what other degrees of freedom would do to the test's conclusion.
pub fn check_total(
  test: Test,
  total: Int,
  rounding: Rounding,
  impact_of: fn(Statistic, [Interval]) -> Impact,
) -> Verdict {
  if test.design is :unstated {
    statistic = test.statistic else return :unchecked(:no_data)
    return check_against_df(statistic, total, rounding, impact_of)
  }

  sizes = test.design.sizes() else return :unchecked(:no_sample_size)
  if total == sizes.sum() or (total == sizes[0] and total_may_count_pairs(test)) {
    return :consistent
  }

  if has_unequal_pairs(test) and total < sizes.sum() { return :unchecked(:unequal_pairs) }

  which = if test.statistic is some(statistic) { " for {statistic.headline()}" } else { "" }
  query(
    :none_seen,
    "N = {total}{which}",
    "The cases that it's based on add up to {sizes.sum()}",
    "the number of cases",
  )
}

// With the design unknown, there's only an upper limit, which repeated measures reach.
fn check_against_df(
  statistic: Statistic,
  total: Int,
  rounding: Rounding,
  impact_of: fn(Statistic, [Interval]) -> Impact,
) -> Verdict {
  if statistic.kind is :chi_squared { return :unchecked(:no_data) }

  error_df = statistic.df.last() else return :unchecked(:no_df)
  effect_df = if statistic.kind is :f {
    statistic.df[0].exact_if_whole(rounding).at_least(1.0)
  } else {
    Interval.of(1)
  }

  limit = effect_df.times(Interval.of(total - 1))
  if error_df.exact_if_whole(rounding).low <= limit.high { return :consistent }

  // One case allows no test at all, so there's no p-value to go by.
  most_df: List<Interval> = if statistic.kind is :f { [effect_df, limit] } else { [limit] }
  impact: Impact = if total == 1 {
    :may_change
  } else {
    impact_of(statistic, most_df.map(df => df.at_least(1.0)))
  }

  query(
    impact,
    "the degrees of freedom in {statistic.headline()} from N = {total}",
    "We obtain at most {limit.high.to_fixed(2).without_trailing_zeros()} in place of {error_df}",
    "them and the number of cases",
  )
}
