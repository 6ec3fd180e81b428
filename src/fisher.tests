import ./helpers { is_near, share_from }

fn exactly(events: Int, others: Int) -> Share {
  Share { size: events + others, fewest: events, most: events }
}

fn tails_of(a: Share, b: Share) -> Tails { p_values(a, b) else panic("a test's table is small") }

test "the lady tasting tea" {
  tails = tails_of(exactly(3, 1), exactly(1, 3))
  expect tails.both.has(34.0 / 70.0) and tails.both.high - tails.both.low < 1e-8
  expect tails.near.has(17.0 / 70.0) and tails.far.has(69.0 / 70.0)
}

test "a table with an empty column is the only one with its totals" {
  expect tails_of(exactly(0, 9), exactly(0, 4)).both.has(1.0)
}

test "a p-value too small for a float is only known to be tiny" {
  expect is_near(tails_of(exactly(40000, 10000), exactly(10000, 40000)).both, 0.0, 0.0)
}

test "the number of cases is limited" {
  expect p_values(exactly(1, 49999), exactly(1, 50000)) is none
}

fn choose(n: Int, k: Int) -> Int {
  if k < 0 or k > n { return 0 }
  var ways = 1
  for i in 0..k { ways = ways * (n - i) / (i + 1) }
  ways
}

type Few = Int where 0 <= it <= 24

test "the range is that of every table, counted in whole numbers" (xs: [Few; 3], ys: [Few; 3]) {
  (a, b) = (share_from(xs), share_from(ys))
  tails = tails_of(a, b)
  var found = List<Interval>()
  for x in a.fewest..=a.most {
    for y in b.fewest..=b.most {
      ways =
        List.filled_by(a.size + 1, count => choose(a.size, count) * choose(b.size, x + y - count))
      total = F64(ways.sum())
      found.push(Interval.at(F64(ways.filter(other => other <= ways[x]).sum()) / total))
      for p in [F64(ways[..=x].sum()) / total, F64(ways[x..].sum()) / total] {
        expect tails.near.has(p) or tails.far.has(p)
      }
    }
  }

  exact = hull_of(found)
  expect tails.both.has(exact.low) and tails.both.low > exact.low * 0.999999
  expect tails.both.has(exact.high) and tails.both.high < exact.high * 1.000001
}
