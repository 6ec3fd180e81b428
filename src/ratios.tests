import ./figure { Rounding }
import ./helpers { printed, share_from }

type Few = Int where 1 <= it <= 40
type Thousandths = Int where 0 <= it <= 4000
type Places = Int where 0 <= it <= 3

test "a figure is reached exactly when trying every count finds it" (
  xs: [Few; 3],
  ys: [Few; 3],
  value: Thousandths,
  places: Places,
  rounding: Rounding,
) {
  // No cell of a Ratio may be zero.
  (a, b) = (share_from(xs, spare_cases: 1), share_from(ys, spare_cases: 1))
  measure = each(Measure.odds_ratio, Measure.risk_ratio)
  figure = printed((F64(value) / 1000.0).to_fixed(places))
  var is_found = false
  for x in a.fewest..=a.most {
    for y in b.fewest..=b.most {
      (above, below) = if measure is :odds_ratio {
        (x * (b.size - y), y * (a.size - x))
      } else {
        (x * b.size, y * a.size)
      }

      if figure.matches(Integer.from_int(above), Integer.from_int(below), rounding) {
        is_found = true
      }
    }
  }

  expect Ratio { measure, a, b }.reaches(figure.values(rounding)) == is_found
}

test "a hundred million counts in each group are searched at once" {
  half = Share { size: 10_000_000_000, fewest: 4_950_000_000, most: 5_050_000_000 }
  ratio = Ratio { measure: each(Measure.odds_ratio, Measure.risk_ratio), a: half, b: half }
  expect ratio.reaches(printed(each("0.99", "1.0123456789")).values(:nearest))
  expect not ratio.reaches(printed(each("0.95", "1.05")).values(:nearest))
}
