// The Wald method, which takes the logarithm of an odds ratio or a risk ratio to be normal.
import ./estimate { Measure }
import ./interval { Interval }
import ./ratios { Ratio, base }
import ./share { Share }
import ./tails { Distribution }

// The point that's z standard errors from the logarithm moves one way with a count, until a cell
// has fewer than z² / 2 cases. No float can hold the p-value of a z above 40.
const small_cell = 800

// The distribution of z².
pub const squares = Distribution.chi_squared(Interval.of(1))

// Returns the range of each end of the interval.
pub fn ends(ratio: Ratio, alpha: Interval) -> (Interval, Interval) {
  Ratio { measure, a, b } = ratio
  z = squares.critical_values(alpha).sqrt()
  low = across(measure, a, b, (log, variance) => log.minus(z.times(variance.sqrt())))
  high = across(measure, a, b, (log, variance) => log.plus(z.times(variance.sqrt())))
  (some(lower), some(upper)) = (low, high) else panic("no cell of a Ratio is zero")
  (lower.exp(), upper.exp())
}

// Returns the range of z², over the counts for which it's defined, or none if there are none.
pub fn statistics(measure: Measure, a: Share, b: Share) -> Interval? {
  (first, second) = (try with_a_logarithm(measure, a), try with_a_logarithm(measure, b))
  found = try across(measure, first, second, (log, variance) => log.squared().over(variance))
  if first.proportions().meets(second.proportions()) { found.hull(Interval.of(0)) } else { found }
}

fn with_a_logarithm(measure: Measure, share: Share) -> Share? {
  fewest = max(share.fewest, 1)
  most = if measure is :odds_ratio { min(share.most, share.size - 1) } else { share.most }
  if fewest <= most { Share { ..share, fewest, most } } else { none }
}

// Returns the range of some function of the ratio's logarithm and its variance.
fn across(
  measure: Measure,
  a: Share,
  b: Share,
  value: fn(Interval, Interval) -> Interval,
) -> Interval? {
  var found: Interval? = none
  others = parts(measure, b)
  for first in parts(measure, a) {
    for second in others {
      if first.is_everyone and second.is_everyone { continue }  // There's no variance.
      next = value(first.log.minus(second.log), first.variance.plus(second.variance))
      found = next.hull(found else next)
    }
  }

  found
}

// What one group's count adds to the logarithm and to its variance.
data Part { log: Interval, variance: Interval, is_everyone: Bool }

// Returns a Part for each count that may give an extreme: the two ends, and those with a small
// cell.
fn parts(measure: Measure, share: Share) -> List<Part> {
  var counts: List<Int> = [share.fewest]
  for count in share.fewest..=min(share.most, small_cell) { counts.push(count) }
  for count in max(share.fewest, share.size - small_cell)..=share.most { counts.push(count) }
  counts.push(share.most)
  counts.sort()
  counts.dedup()
  counts.map(count => {
    (cases, divisor) = (Interval.of(count), Interval.of(base(measure, count, share.size)))
    spread = if measure is :odds_ratio { share.size } else { share.size - count }
    Part {
      log: cases.over(divisor).ln(),
      variance: Interval.of(spread).over(cases.times(divisor)),
      is_everyone: count == share.size,
    }
  })
}
