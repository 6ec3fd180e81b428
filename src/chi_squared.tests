import ./helpers { is_near }

fn is_about(found: Interval?, expected: F64) -> Bool {
  found is some(range) and is_near(range, expected, expected)
}

test "tables give the textbook values" {
  expect is_about(independence([[10, 20], [30, 30]], :uncorrected), 2.25)
  expect is_about(independence([[10, 20], [30, 30]], :yates), 1.625625)
  expect is_about(independence([[10, 20, 30], [30, 20, 10]], :uncorrected), 20.0)
  expect is_about(equal_shares([10, 20, 30]), 10.0)
}

test "Yates's correction stops at the expected count" {
  expect is_about(independence([[5, 5], [5, 5]], :yates), 0.0)
}

test "an empty row or column leaves nothing to test" {
  expect independence([[0, 0], [3, 4]], :uncorrected) is none
  expect independence([[0, 3], [0, 4]], :uncorrected) is none
  expect equal_shares([0, 0]) is none

  count = each(0, 9)
  share = Share { size: 9, fewest: count, most: count }
  expect two_shares(share, share, :uncorrected) is none
  expect many_shares([share, share, share]) is none
}

// Makes a share, and a table's row that lies within it, from any four numbers.
fn share_and_row(numbers: [u8; 4]) -> (Share, List<Int>) {
  [fewest, count, most, largest] =
    numbers.map(number => Int(number)).sorted() else panic("there are four")
  size = max(largest, 1)
  (Share { size, fewest, most }, [count, size - count])
}

test "the range for two shares holds every table within them" (
  first: [u8; 4],
  second: [u8; 4],
  correction: Correction,
) {
  (a, b) = (share_and_row(first), share_and_row(second))
  actual = independence([a.1, b.1], correction) else return
  expect two_shares(a.0, b.0, correction) is some(range) and range.meets(actual)
}

test "the range for many shares holds every table within them" (numbers: [[u8; 4]; 3]) {
  drawn = numbers.map(four => share_and_row(four))
  actual = independence(drawn.map(pair => pair.1), :uncorrected) else return
  expect many_shares(drawn.map(pair => pair.0)) is some(range) and range.meets(actual)
}

test "shares whose counts are certain give one value" {
  shares = [10, 20, 30].map(count => Share { size: 40, fewest: count, most: count })
  expect is_about(two_shares(shares[0], shares[2], :uncorrected), 20.0)

  // A sum of squares between groups has a margin of one part in a billion.
  expect many_shares(shares) is some(range) and is_near(range, 20.0 - 2e-8, 20.0 + 2e-8)
}
