import ./helpers { Tolerance, is_near }

// Whether there's a statistic, and both ends of its range are near one value.
fn is_just(found: Interval?, expected: F64) -> Bool {
  found is some(range) and is_near(range, expected, expected)
}

test "tables give the textbook values" {
  expect is_just(independence([[10, 20], [30, 30]], :uncorrected), 2.25)
  expect is_just(independence([[10, 20], [30, 30]], :yates), 1.625625)
  expect is_just(independence([[10, 20, 30], [30, 20, 10]], :uncorrected), 20.0)
  expect is_just(equal_shares([10, 20, 30]), 10.0)
}

test "Yates's correction stops at the expected count" {
  expect is_just(independence([[5, 5], [5, 5]], :yates), 0.0)
}

test "an empty row or column leaves nothing to test" {
  expect independence([[0, 0], [3, 4]], :uncorrected) is none
  expect independence([[0, 3], [0, 4]], :uncorrected) is none
  expect equal_shares([0, 0]) is none

  count = each(0, 9)
  share = Share { size: 9, fewest: count, most: count }
  expect two_shares(share, share, :uncorrected) is none
  expect many_shares([share, share, share]) is none
}

// Makes a share, and a table's row that lies within it, from any four numbers.
fn share_and_row(numbers: [u8; 4]) -> (Share, List<Int>) {
  [fewest, count, most, largest] =
    numbers.map(number => Int(number)).sorted() else panic("there are four")
  size = max(largest, 1)
  (Share { size, fewest, most }, [count, size - count])
}

test "the range for two shares holds every table within them" (
  first: [u8; 4],
  second: [u8; 4],
  correction: Correction,
) {
  (a, b) = (share_and_row(first), share_and_row(second))
  actual = independence([a.1, b.1], correction) else return
  expect two_shares(a.0, b.0, correction) is some(range) and range.meets(actual)
}

test "the range for many shares holds every table within them" (numbers: [[u8; 4]; 3]) {
  drawn = numbers.map(four => share_and_row(four))
  actual = independence(drawn.map(pair => pair.1), :uncorrected) else return
  expect many_shares(drawn.map(pair => pair.0)) is some(range) and range.meets(actual)
}

test "shares whose counts are certain give one value" {
  shares = [10, 20, 30].map(count => Share { size: 40, fewest: count, most: count })
  expect is_just(two_shares(shares[0], shares[2], :uncorrected), 20.0)

  // A sum of squares between groups has a margin of one part in a billion.
  expect many_shares(shares) is some(range) and is_near(range, 20.0 - 2e-8, 20.0 + 2e-8)
}

type Few = Int where 0 <= it <= 3
type Several = Int where 3 <= it <= 5

// A group with a few possible counts, which may lie near either end or between them.
data Arm { gap: Few, width: Few, rest: u8, is_near_all: Bool }

fn Arm.share(self) -> Share {
  size = max(@gap + @width + Int(@rest), 1)
  fewest = if @is_near_all { Int(@rest) } else { @gap }
  Share { size, fewest, most: fewest + @width }
}

// Tries every table. One in which nobody or everybody has the outcome counts as 0.
fn range_of_tables(shares: [Share], rows: [List<Int>] = []) -> Interval {
  share = shares.get(rows.size) else return independence(rows, :uncorrected) else Interval.of(0)
  counts = List.filled_by(share.most - share.fewest + 1, i => share.fewest + i)
  hull_of(counts.map(count => range_of_tables(shares, rows + [[count, share.size - count]])))
}

// This is ten times the margin on a searched statistic. The fixed amount is for one of zero.
const tolerance = Tolerance { relative: 1e-8, absolute: 1e-8 }

test "the range for many shares runs from the least table to the greatest, in any order" (
  arms: [Arm; 5],
  count: Several,
) {
  shares = arms[..count].map(arm => arm.share())
  range = many_shares(shares) else {
    expect shares.all(share => share.most == 0) or shares.all(share => share.fewest == share.size)
    return
  }

  expected = range_of_tables(shares)
  expect tolerance.allows_ends(range, expected)
  expect many_shares(shares.reversed()) == range and many_shares(shares[1..] + shares[..1]) == range
}

test "both ends are exact for as many as 10,000 choices of counts" {
  shares =
    [(1, 10), (20, 29), (100, 199)].map(((fewest, most)) => Share { size: 9000, fewest, most })
  expected = range_of_tables(shares)
  expect many_shares(shares) is some(range) and tolerance.allows_ends(range, expected)
}

test "beyond that, the range still holds every table, and ends at the greatest" {
  ends = each([(1, 11), (20, 29), (100, 199)], [(0, 10), (0, 9), (0, 99)])
  shares = ends.map(((fewest, most)) => Share { size: 9000, fewest, most })
  expected = range_of_tables(shares)
  expect many_shares(shares) is some(range)
    and range.low <= expected.low
    and tolerance.allows(range.high, expected.high)
}

test "it may end higher only with over 12 groups, and never above their total size" {
  (count, fewest) = (each(12, 13, 14, 70), each(0, 995))
  range = many_shares(List.filled(count, Share { size: 1000, fewest, most: fewest + 5 }))
    else panic("some may have the outcome, and some not")

  // It's greatest if one group has five cases that differ from everyone else.
  greatest = F64(5 * (count - 1) * 1000 * count) / F64(1000 * count - 5)
  expect range.low == 0.0 and greatest <= range.high <= F64(1000 * count)
  expect count > 12 or tolerance.allows(range.high, greatest)
}

test "groups that differ completely give their total size, and no more" {
  shares = [0, 0, 40].map(count => Share { size: 40, fewest: count, most: count })
  expect many_shares(shares)?.high == 120.0
}
