// The sizes that t can take while each mean and deviation moves across its range. Its sign only
// says which group was named first, so that's left out.
import ./interval { Interval }

pub data Group { size: Int, mean: Interval, deviation: Interval } where size >= 2

pub fn Group.squares_within(self) -> Interval { @deviation.squared().times(Interval.of(@size - 1)) }

fn Group.variance_of_mean(self) -> Interval { @deviation.squared().over(Interval.of(@size)) }

fn standardized(a: Interval, b: Interval, variance: Interval) -> Interval {
  a.minus(b).abs().over(variance.sqrt())
}

pub fn one_sample(group: Group, tested_mean: Interval) -> Interval {
  standardized(group.mean, tested_mean, group.variance_of_mean())
}

pub fn student(a: Group, b: Group) -> Interval {
  standardized(a.mean, b.mean, student_variance(a, b))
}

pub fn welch(a: Group, b: Group) -> Interval { standardized(a.mean, b.mean, welch_variance(a, b)) }

// The variance of the difference between two means.
pub fn student_variance(a: Group, b: Group) -> Interval {
  pooled = a.squares_within().plus(b.squares_within()).over(Interval.of(a.size + b.size - 2))
  pooled.over(Interval.of(a.size)).plus(pooled.over(Interval.of(b.size)))
}

pub fn welch_variance(a: Group, b: Group) -> Interval {
  a.variance_of_mean().plus(b.variance_of_mean())
}

// Summaries don't say how the pairs are correlated, so this allows anything from -1 to 1.
pub fn paired(a: Group, b: Group) -> Interval {
  require a.size == b.size

  deviation = a.deviation.minus(b.deviation).abs().hull(a.deviation.plus(b.deviation))
  standardized(a.mean, b.mean, deviation.squared().over(Interval.of(a.size)))
}

// The Welch-Satterthwaite degrees of freedom. They depend only on the first group's share of the
// variance, and peak at Student's where that equals its share of the degrees of freedom.
pub fn welch_df(a: Group, b: Group) -> Interval {
  one = Interval.of(1)
  share = one.over(one.plus(b.variance_of_mean().over(a.variance_of_mean())))
  ends = welch_df_at(share.low, a.size, b.size).hull(welch_df_at(share.high, a.size, b.size))
  pooled_df = Interval.of(a.size + b.size - 2)
  has_peak = share.meets(Interval.of(a.size - 1).over(pooled_df))
  if has_peak { Interval { ..ends, high: pooled_df.high } } else { ends }
}

fn welch_df_at(share: F64, first_size: Int, second_size: Int) -> Interval {
  one = Interval.of(1)
  first = Interval.at(share).squared().over(Interval.of(first_size - 1))
  second = one.minus(Interval.at(share)).squared().over(Interval.of(second_size - 1))
  one.over(first.plus(second))
}
