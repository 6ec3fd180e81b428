import ./helpers { Tolerance }
import ./interval { hull_of }

// Returns the logarithm of a ratio and its standard error, as a textbook gives them.
fn textbook(measure: Measure, x: Int, m: Int, y: Int, n: Int) -> (F64, F64) {
  (a, b, c, d) = (F64(x), F64(m - x), F64(y), F64(n - y))
  if measure is :odds_ratio {
    ((a * d / (b * c)).ln(), (1.0 / a + 1.0 / b + 1.0 / c + 1.0 / d).sqrt())
  } else {
    ((a / (a + b) / (c / (c + d))).ln(), (1.0 / a - 1.0 / (a + b) + 1.0 / c - 1.0 / (c + d)).sqrt())
  }
}

// The program finds z from p-values that it has widened, and an end grows exponentially with z. The
// fixed amount is for a z² of zero.
const tolerance = Tolerance { relative: 1e-6, absolute: 1e-12 }

type Few = Int where 1 <= it <= 30
type Room = Int where 0 <= it <= 3

// Each cell is near zero or near `small_cell`, or else it's large.
fn share_around_small_cell(numbers: [Few; 3], room: [Room; 2]) -> Share {
  extra = room.map(choice => [0, 0, 785, 5000][choice])
  fewest = numbers[0] + extra[0]
  most = fewest + numbers[1] - 1
  Share { size: most + numbers[2] + extra[1], fewest, most }
}

test "the ranges are those of trying every count" (
  xs: [Few; 3],
  ys: [Few; 3],
  room: [[Room; 2]; 2],
) {
  (a, b) = (share_around_small_cell(xs, room[0]), share_around_small_cell(ys, room[1]))
  measure = each(Measure.odds_ratio, Measure.risk_ratio)
  (alpha, z) = each((0.05, 1.959963984540054), (1e-10, 6.466951087240516))
  var lows = List<Interval>(), highs = List<Interval>(), scores = List<Interval>()
  for x in a.fewest..=a.most {
    for y in b.fewest..=b.most {
      (log, error) = textbook(measure, x, a.size, y, b.size)
      lows.push(Interval.at((log - z * error).exp()))
      highs.push(Interval.at((log + z * error).exp()))
      scores.push(Interval.at(log / error))
    }
  }

  (low, high) = ends(Ratio { measure, a, b }, Interval.at(alpha))
  squared = statistics(measure, a, b) else panic("no cell is zero")
  for (found, expected) in [
    (low, hull_of(lows)),
    (high, hull_of(highs)),
    (squared, hull_of(scores).squared()),
  ] {
    expect tolerance.allows_ends(found, expected)
  }
}

test "the test is made on whichever counts it's defined for" {
  (none_of_9, all_of_9) =
    (Share { size: 9, fewest: 0, most: 0 }, Share { size: 9, fewest: 9, most: 9 })
  some_of_9 = Share { size: 9, fewest: 0, most: 1 }
  expect statistics(each(Measure.odds_ratio, Measure.risk_ratio), none_of_9, some_of_9) is none
  expect statistics(:odds_ratio, all_of_9, some_of_9) is none
  expect statistics(:risk_ratio, all_of_9, all_of_9) is none

  (log, error) = textbook(:risk_ratio, 9, 9, 1, 9)
  expect statistics(:risk_ratio, all_of_9, some_of_9) is some(found)
    and tolerance.allows(found.low, (log / error).powi(2))
}
