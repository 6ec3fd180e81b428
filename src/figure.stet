// A number as a manuscript prints it, and the values that it could stand for.
import big { Integer, Nat, power }
import decimal
import ./exact { Fractions, Span, Whole }
import ./interval { Interval }
import ./numerals { last_place, signed_digits }

// These keep a figure's square within a float's range, and its denominator quick to work with.
const max_whole_digits = 100
const max_places = 5000

// The ways in which authors are permitted to have rounded.
pub type Rounding =
  | nearest  // to the nearest, with a tie going either way
  | any      // up or down, which covers cutting digits off

// The printed value is `numerator / denominator`, and its last digit is worth `step / denominator`.
// The fraction is never reduced, which is how 3.50 says more than 3.5.
pub type Figure {
  pub readonly printed: Text,
  pub readonly places: Size,
  pub readonly numerator: Integer,
  pub readonly step: Integer,
  pub readonly denominator: Integer,
}
  claim @step.value() > 0 and @denominator.value() > 0
  // Its value and its last digit are those of the printed text, trailing zeros and all.
  claim @numerator.value() == signed_digits(@printed) * @step.value()
  claim @step.value() == power(10, max(last_place(@printed), 0))
  claim @denominator.value() == power(10, @places) and @places == max(-last_place(@printed), 0)

pub Figure is Shown {
  fn text(self) -> Text { @printed }
}

// Reads a figure such as 3.50, .05, -12 or 2.2e-16.
pub fn Figure.read(text: Str) -> Figure? {
  claim if result is some(figure) { figure.printed == text }

  written = try split(text)
  digits = written.digits()
  scale = written.scale()
  if scale < -max_places or digits.size + scale > max_whole_digits { return none }

  places = max(-scale, 0)
  step = power_of_ten(max(scale, 0))
  size = Integer.from_sign_and_magnitude(false, try Nat.parse_decimal(digits)).mul(step)
  numerator = if written.is_negative { size.neg() } else { size }
  Figure { printed: text, places, numerator, step, denominator: power_of_ten(places) }
}

fn split(text: Str) -> decimal.Written? {
  claim if result is some(written) {
    written.is_negative == text.starts_with("-")
      and written.whole == numerals.before_point(text)
      and written.fraction == numerals.after_point(text)
      and written.exponent == numerals.exponent(text).clamp(-(1 << 56), 1 << 56)
  }

  decimal.split(text)
}

fn power_of_ten(exponent: Size) -> Integer {
  claim result.value() > 0 and result.value() == power(10, exponent)

  Integer.from_int(10).pow(exponent)
}

// Whether `total / count` may be printed as this figure: it's no more than half of the last digit
// away, or under any rounding, less than a whole one.
pub spec fn Figure.stands_for(self, total: Int, count: Int, rounding: Rounding) -> Bool {
  distance = total * @denominator.value() - @numerator.value() * count
  last_digit = @step.value() * count
  match rounding {
    :nearest => -last_digit <= 2 * distance <= last_digit
    :any => -last_digit < distance < last_digit
  }
}

// The same, for the square root of `squares / count`. Its ends are measured in half digits.
pub spec fn Figure.stands_for_root_of(self, squares: Int, count: Int, rounding: Rounding) -> Bool {
  reach = @step.value() * if rounding is :nearest { 1 } else { 2 }
  (low, high) = (2 * @numerator.value() - reach, 2 * @numerator.value() + reach)
  if squares < 0 or count <= 0 or high < 0 { return false }

  scaled = squares * (2 * @denominator.value()) * (2 * @denominator.value())
  match rounding {
    :nearest => (low < 0 or low * low * count <= scaled) and scaled <= high * high * count
    :any => (low < 0 or low * low * count < scaled) and scaled < high * high * count
  }
}

// A zero after the last decimal place keeps a figure's value, and makes its last digit worth a
// tenth as much. So 3.50 stands for nothing that 3.5 doesn't.
pub proof fn a_trailing_zero_counts(short: Figure, long: Figure, rounding: Rounding) {
  require long.printed.bytes == short.printed.bytes + ['0']
  require short.printed.has('.') and not short.printed.has('e') and not short.printed.has('E')
  claim long.step.value() == 1 and short.step.value() == 1
  claim long.numerator.value() == 10 * short.numerator.value()
  claim long.denominator.value() == 10 * short.denominator.value()
  claim every total: Whole {
    every count: Whole {
      if long.stands_for(total.value, count.value, rounding) {
        short.stands_for(total.value, count.value, rounding)
      }
    }
  }

  numerals.one_more_zero(short.printed)
}

// Returns all the values that may be printed as this figure.
pub fn Figure.values(self, rounding: Rounding) -> Fractions {
  half_steps = match rounding {
    :nearest => 1
    :any => 2
  }

  reach = @step.mul_int(half_steps)
  Fractions {
    low: @numerator.mul_int(2).sub(reach),
    high: @numerator.mul_int(2).add(reach),
    denominator: @denominator.mul_int(2),
    includes_ends: rounding is :nearest,
  }
}

// Returns just the printed value.
pub fn Figure.exactly(self) -> Fractions { Fractions.at(@numerator, @denominator) }

// Returns the whole totals whose average over `count` may be printed as this figure.
pub fn Figure.totals(self, count: Integer, rounding: Rounding) -> Span {
  claim every total: Whole {
    result.has(total.value) == @stands_for(total.value, count.value(), rounding)
  }

  @values(rounding).numerators_over(count)
}

// Whether the last printed digit is in the ones place.
pub fn Figure.is_whole(self) -> Bool { @step == @denominator }

// Returns the float that's nearest to the printed value.
pub fn Figure.float(self) -> F64 { to_float(@numerator, @denominator) }

// Returns a range of floats that holds all the values that may be printed as this figure.
pub fn Figure.interval(self, rounding: Rounding) -> Interval {
  Fractions { low, high, denominator, .. } = @values(rounding)
  Interval.around(to_float(low, denominator), to_float(high, denominator))
}

// Like `interval`, for a figure that's exact unless it has decimal places, as a count of degrees of
// freedom is until it's corrected.
pub fn Figure.exact_if_whole(self, rounding: Rounding) -> Interval {
  if @is_whole() { Interval.at(@float()) } else { @interval(rounding) }
}

// Whether `numerator / denominator` may be printed as this figure.
pub fn Figure.matches(self, numerator: Integer, denominator: Integer, rounding: Rounding) -> Bool {
  claim result == @stands_for(numerator.value(), denominator.value(), rounding)

  totals = @totals(denominator, rounding)
  totals.first.compare(numerator) <= 0 and numerator.compare(totals.last) <= 0
}

fn to_float(numerator: Integer, denominator: Integer) -> F64 {
  numerator.divide_to_float(denominator) else panic("a figure's size is limited when it's read")
}
