// What the tests and ratios of counts all start from: a table's row, or the range of counts that a
// rounded percentage stands for.
import ./interval { Interval }

// Between `fewest` and `most` of a group's cases have some outcome.
pub data Share { size: Int, fewest: Int, most: Int } where 0 <= fewest <= most <= size and size > 0

pub fn Share.proportions(self) -> Interval {
  Interval.of(@fewest).hull(Interval.of(@most)).over(Interval.of(@size))
}
