// The values that a one-way F can take while each mean and deviation moves across its range.
import ./interval { Interval, sum_of }
import ./t_statistics { Group }

// The greatest spread is found by trying both ends of every mean, which doubles with each group.
const max_groups_searched = 12

// This is far more than the floating-point error of a sum of squares, as a share of it.
const margin = 1e-9

pub data Mean { size: Int, values: Interval }

pub fn one_way(groups: [Group]) -> Interval {
  require groups.size >= 2

  // With the groups in a fixed order, not even a rounding error depends on how they were named.
  sorted = groups.sorted_by(group => {
    (group.size, group.mean.low, group.mean.high, group.deviation.low, group.deviation.high)
  })

  between = squares_between(sorted.map(group => Mean { size: group.size, values: group.mean }))
  within = sum_of(sorted, group => group.squares_within())
  error_df = groups.sum(group => group.size - 1)
  between.over(Interval.of(groups.size - 1)).over(within.over(Interval.of(error_df)))
}

// Returns the range of the sum of squares between groups.
pub fn squares_between(means: [Mean]) -> Interval {
  require means.size > 0

  // Measuring from one of the means keeps what they have in common from swamping their differences.
  origin = Interval.at(origin_among(means))
  shifted = means.map(mean => Mean { ..mean, values: mean.values.minus(origin) })
  low = least_squares(shifted) * (1.0 - margin)
  high = greatest_squares(shifted) * (1.0 + margin)
  Interval.around(low, high).at_least(0.0)
}

// Passes over a mean whose range is so wide that the gap between the others would be lost in it.
fn origin_among(means: [Mean]) -> F64 {
  (low, high) = gap_between(means)
  usable = means.first_where(mean => (mean.values.high - mean.values.low) * margin <= high - low)
  (usable else means[0]).values.low
}

// Returns the lowest upper end and the highest lower end of any mean.
fn gap_between(means: [Mean]) -> (F64, F64) {
  var low = F64.infinity(), high = -F64.infinity()
  for mean in means {
    low = min(low, mean.values.high)
    high = max(high, mean.values.low)
  }

  (low, high)
}

// The spread is least when every mean is as near as it can be to one level, and that level is their
// grand mean. Bisection finds it.
fn least_squares(means: [Mean]) -> F64 {
  var (low, high) = gap_between(means)
  if high <= low { return 0.0 }  // The means could all be equal.

  for _ in 0..64 {
    level = (low + high) / 2.0
    if grand_mean(means, nearest_to(means, level)) > level { low = level } else { high = level }
  }

  squares_at(means, nearest_to(means, low))
}

fn nearest_to(means: [Mean], level: F64) -> List<F64> {
  means.map(mean => level.clamp(mean.values.low, mean.values.high))
}

// A sum of squares is convex, so it's greatest with every mean at one end of its range.
fn greatest_squares(means: [Mean]) -> F64 {
  if means.size > max_groups_searched { return limit_on_squares(means) }

  var greatest = 0.0
  for choice in 0..(1 << means.size) {
    ends = List.filled_by(means.size, i => {
      if ((choice >> i) & 1) == 0 { means[i].values.low } else { means[i].values.high }
    })

    greatest = max(greatest, squares_at(means, ends))
  }

  greatest
}

// Squares about any fixed level add up to at least as much as those about the grand mean.
fn limit_on_squares(means: [Mean]) -> F64 {
  middles = means.map(mean => (mean.values.low + mean.values.high) / 2.0)
  level = Interval.at(grand_mean(means, middles))
  weighted_sum(means, means.map(mean => mean.values.minus(level).squared().high))
}

fn squares_at(means: [Mean], values: [F64]) -> F64 {
  center = grand_mean(means, values)
  weighted_sum(means, values.map(value => (value - center).powi(2)))
}

fn grand_mean(means: [Mean], values: [F64]) -> F64 {
  weighted_sum(means, values) / F64(means.sum(mean => mean.size))
}

fn weighted_sum(means: [Mean], values: [F64]) -> F64 {
  var total = 0.0
  for i, mean in means { total += F64(mean.size) * values[i] }
  total
}
