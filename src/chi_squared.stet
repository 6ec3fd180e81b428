// Pearson's chi-squared, from counts or from the ranges of counts that percentages stand for.
import ./anova { Mean, squares_between }
import ./interval { Interval, hull_of, sum_of }
import ./share { Share }

// The most ways to choose the counts behind three or more percentages that are tried.
const max_tables_searched = 10_000

// How far a statistic from `Totals` is widened, as a share of it. Each group adds one positive term
// that's been rounded a few times, so this is far more than its floating-point error.
const margin = 1e-9

// Yates's correction moves each count half a case toward its expected value.
pub table Correction | test_name: Str {
  uncorrected        | "Pearson's test"
  yates              | "Pearson's test with Yates's correction"
}

// Tests whether rows and columns are independent. Returns none if a row or a column has no cases.
pub fn independence(rows: [List<Int>], correction: Correction) -> Interval? {
  row_totals = rows.map(row => row.sum())
  column_totals = List.filled_by(rows[0].size, column => rows.sum(row => row[column]))
  if row_totals.has(0) or column_totals.has(0) { return none }

  total = row_totals.sum()
  var statistic = Interval.of(0)
  for row, counts in rows {
    for column, count in counts {
      expected = i128(row_totals[row]) * column_totals[column]
      statistic = statistic.plus(cell(count, expected, total, correction))
    }
  }

  statistic
}

// Tests whether some categories are equally common. Returns none if there are no cases.
pub fn equal_shares(counts: [Int]) -> Interval? {
  total = counts.sum()
  if total == 0 { return none }
  sum_of(counts, count => cell(count, total, counts.size, :uncorrected))
}

// One cell's part of the statistic, where the expected count is `expected / divisor`.
fn cell(count: Int, expected: i128, divisor: Int, correction: Correction) -> Interval {
  var twice_gap = 2 * (i128(count) * divisor - expected).abs()
  if correction is :yates { twice_gap = max(twice_gap - divisor, 0) }
  enclose(twice_gap).squared().over(enclose(4 * expected).times(enclose(divisor)))
}

fn enclose(number: i128) -> Interval { Interval.around(F64(number), F64(number)) }

// Compares two groups. Returns none if nobody can have the outcome, or everybody has to.
pub fn two_shares(a: Share, b: Share, correction: Correction) -> Interval? {
  // The statistic grows as the two proportions move apart, so only their ends need to be tried.
  ends = [(a.fewest, b.most), (a.most, b.fewest)]
  var found = ends.filter_map(((first, second)) => {
    independence([[first, a.size - first], [second, b.size - second]], correction)
  })

  if found.is_empty() { return none }
  if a.proportions().meets(b.proportions()) { found.push(Interval.of(0)) }
  hull_of(found)
}

// Compares any number of groups, and returns none as `two_shares` does. The range runs from the
// least statistic that whole counts give to the greatest, unless there are too many to try.
pub fn many_shares(shares: [Share]) -> Interval? {
  pooled = Share {
    size: shares.sum(share => share.size),
    fewest: shares.sum(share => share.fewest),
    most: shares.sum(share => share.most),
  }

  if pooled.most == 0 or pooled.fewest == pooled.size { return none }

  // Counts that are certain come first, so that each is only added once. With the rest in a fixed
  // order too, not even a rounding error depends on how the groups were named.
  sorted = shares.sorted_by(share => (share.most - share.fewest, share.size, share.fewest))
  searched_range(sorted, :every_count) else bounds_on_tables(sorted, pooled)
}

// Returns a range that holds every table's statistic, for when there are too many tables to try.
fn bounds_on_tables(shares: [Share], pooled: Share) -> Interval {
  loose = loose_bounds(shares, pooled)

  // The statistic is convex, so it's greatest with every count at one end of its range.
  Interval { ..loose, high: searched_range(shares, :ends_only)?.high else loose.high }
}

// Bounds the spread and the pooled proportion separately. That needs no search, but gives a range
// that's too wide. No statistic is above the number of cases.
fn loose_bounds(shares: [Share], pooled: Share) -> Interval {
  variance = pooled.proportions().times(Interval.of(1).minus(pooled.proportions()).abs())
  means = shares.map(share => Mean { size: share.size, values: share.proportions() })
  bounds = squares_between(means).over(variance)
  Interval { ..bounds, high: min(bounds.high, F64(pooled.size)) }
}

// Which of each group's possible counts are tried.
type Search = every_count | ends_only

// The distance from one count that's tried to the next.
fn Search.step(self, share: Share) -> Int {
  match self {
    :every_count => 1
    :ends_only => max(share.most - share.fewest, 1)
  }
}

// Returns the range of the statistic over the tables that a search tries, or none if they're too
// many. It's inline so that each search has its own loop, which is quicker with a step of 1.
inline fn searched_range(shares: [Share], search: Search) -> Interval? {
  var tables: List<Totals> = [Totals {}]
  for share in shares {
    step = search.step(share)
    choices = (share.most - share.fewest) / step + 1
    if tables.size * choices > max_tables_searched { return none }

    tables = tables.flat_map(totals => {
      List.filled_by(choices, i => totals.with_group(share.size, share.fewest + i * step))
    })
  }

  hull_of(tables.map(totals => totals.statistic()))
}

// Of `size` cases in some groups, `count` have the outcome. `squares` is the sum of squares between
// the groups' proportions.
data Totals { size: Int = 0, count: Int = 0, squares: F64 = 0.0 }

fn Totals.with_group(self, size: Int, count: Int) -> Totals {
  if @size == 0 { return Totals { size, count } }

  // The only subtraction is exact, so proportions that are nearly equal lose no digits.
  gap = F64(i128(count) * @size - i128(@count) * size)
  added = gap * gap / (F64(size) * F64(@size) * F64(size + @size))
  Totals { size: @size + size, count: @count + count, squares: @squares + added }
}

// If nobody or everybody has the outcome, the groups don't differ, so that counts as 0.
fn Totals.statistic(self) -> Interval {
  if @count == 0 or @count == @size { return Interval.of(0) }

  value = @squares * F64(@size) / F64(@count) * F64(@size) / F64(@size - @count)
  Interval { low: value * (1.0 - margin), high: min(value * (1.0 + margin), F64(@size)) }
}
