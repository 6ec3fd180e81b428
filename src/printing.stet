// Prints recomputed ranges with a digit more than the reported figure has, so the difference shows.
import ./exact { Fractions, decimal_text }
import ./figure { Figure }
import ./interval { Interval }

// A float has no more digits than these to show.
const max_statistic_places = 15
const max_p_digits = 8
const smallest_p = 1e-290

pub fn statistic_range(values: Interval, reported: Figure) -> Text {
  places = (reported.places + 1).clamp(2, max_statistic_places)
  low = values.low.to_fixed(places)
  if values.high == F64.infinity() { return "{low} or more" }
  from_to(low, values.high.to_fixed(places))
}

pub fn exact_range(values: Fractions, reported: Figure) -> Text {
  proved require values.denominator.value() > 0

  places = max(reported.places + 1, 2)
  from_to(
    decimal_text(values.low, values.denominator, places),
    decimal_text(values.high, values.denominator, places),
  )
}

pub fn p_range(values: Interval, reported: Figure) -> Text {
  digits = (reported.numerator.decimal().size + 1).clamp(3, max_p_digits)
  if values.low < smallest_p {
    return "at most {p_text(max(values.high, smallest_p), digits)}"
  }

  from_to(p_text(values.low, digits), p_text(values.high, digits))
}

fn p_text(p: F64, digits: Int) -> Text {
  exponent = p.log10().floor().to_int() else panic("p is positive")
  if exponent >= -4 { return p.to_fixed(digits - 1 - exponent).trim_prefix("0") }
  "{(p / F64.from_decimal(1, exponent)).to_fixed(digits - 1)}e{exponent}"
}

fn from_to(low: Str, high: Str) -> Text {
  if low == high { low } else { "{low} to {high}" }
}
