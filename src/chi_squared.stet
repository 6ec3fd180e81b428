// Pearson's chi-squared, from counts or from the ranges of counts that percentages stand for.
import ./anova { Mean, squares_between }
import ./interval { Interval, hull_of, sum_of }

// Yates's correction moves each count half a case toward its expected value.
pub table Correction | test_name: Str {
  uncorrected        | "Pearson's test"
  yates              | "Pearson's test with Yates's correction"
}

// Tests whether rows and columns are independent. Returns none if a row or a column has no cases.
pub fn independence(rows: [List<Int>], correction: Correction) -> Interval? {
  row_totals = rows.map(row => row.sum())
  column_totals = List.filled_by(rows[0].size, column => rows.sum(row => row[column]))
  if row_totals.has(0) or column_totals.has(0) { return none }

  total = row_totals.sum()
  var statistic = Interval.of(0)
  for row, counts in rows {
    for column, count in counts {
      expected = i128(row_totals[row]) * column_totals[column]
      statistic = statistic.plus(cell(count, expected, total, correction))
    }
  }

  statistic
}

// Tests whether some categories are equally common. Returns none if there are no cases.
pub fn equal_shares(counts: [Int]) -> Interval? {
  total = counts.sum()
  if total == 0 { return none }
  sum_of(counts, count => cell(count, total, counts.size, :uncorrected))
}

// One cell's part of the statistic, where the expected count is `expected / divisor`.
fn cell(count: Int, expected: i128, divisor: Int, correction: Correction) -> Interval {
  var twice_gap = 2 * (i128(count) * divisor - expected).abs()
  if correction is :yates { twice_gap = max(twice_gap - divisor, 0) }
  enclose(twice_gap).squared().over(enclose(4 * expected).times(enclose(divisor)))
}

fn enclose(number: i128) -> Interval { Interval.around(F64(number), F64(number)) }

// Between `fewest` and `most` of a group's cases have some outcome.
pub data Share { size: Int, fewest: Int, most: Int } where 0 <= fewest <= most <= size and size > 0

pub fn Share.proportions(self) -> Interval {
  Interval.of(@fewest).hull(Interval.of(@most)).over(Interval.of(@size))
}

// Compares two groups. Returns none if nobody can have the outcome, or everybody has to.
pub fn two_shares(a: Share, b: Share, correction: Correction) -> Interval? {
  // The statistic grows as the two proportions move apart, so only their ends need to be tried.
  ends = [(a.fewest, b.most), (a.most, b.fewest)]
  var found = ends.filter_map(((first, second)) => {
    independence([[first, a.size - first], [second, b.size - second]], correction)
  })

  if found.is_empty() { return none }
  if a.proportions().meets(b.proportions()) { found.push(Interval.of(0)) }
  hull_of(found)
}

// Compares any number of groups, and returns none as `two_shares` does. The spread and the pooled
// proportion are bounded separately, so the range is a little wide if a count is uncertain.
pub fn many_shares(shares: [Share]) -> Interval? {
  pooled = Share {
    size: shares.sum(share => share.size),
    fewest: shares.sum(share => share.fewest),
    most: shares.sum(share => share.most),
  }

  if pooled.most == 0 or pooled.fewest == pooled.size { return none }
  variance = pooled.proportions().times(Interval.of(1).minus(pooled.proportions()).abs())
  means = shares.map(share => Mean { size: share.size, values: share.proportions() })
  squares_between(means).over(variance)
}
