// Ranges of whole numbers and of fractions, with no rounding error and no overflow.
import big { Integer }

// Lets a claim speak of every whole number, however large.
pub spec data Whole { value: Int }

// The same, for every two fractions: `x / divisor` and `y / divisor`.
pub spec data Pair { x: Int, y: Int, divisor: Int } where divisor > 0

// The whole numbers from `first` to `last`. It's empty if `first` is the larger.
pub data Span { first: Integer, last: Integer }

pub fn Span.of(first: Int, last: Int) -> Span {
  Span { first: Integer.from_int(first), last: Integer.from_int(last) }
}

pub spec fn Span.has(self, number: Int) -> Bool { @first.value() <= number <= @last.value() }

pub fn Span.is_empty(self) -> Bool {
  claim result == (@first.value() > @last.value())
  claim result or any number: Whole { @has(number.value) }

  proof is_a_member(self, Whole { value: @first.value() })
  @first.compare(@last) > 0
}

proof fn is_a_member(span: Span, member: Whole) {
  claim if span.has(member.value) {
    any number: Whole { span.has(number.value) }
  }
}

pub fn Span.overlap(self, other: Span) -> Span {
  Span { first: larger(@first, other.first), last: smaller(@last, other.last) }
}

pub fn Span.nearest_to(self, number: Integer) -> Integer { larger(@first, smaller(number, @last)) }

// The fractions between `low / denominator` and `high / denominator`.
pub data Fractions { low: Integer, high: Integer, denominator: Integer, includes_ends: Bool }

pub spec fn Fractions.has(self, numerator: Int, divisor: Int) -> Bool {
  scaled = numerator * @denominator.value()
  if @includes_ends {
    @low.value() * divisor <= scaled <= @high.value() * divisor
  } else {
    @low.value() * divisor < scaled < @high.value() * divisor
  }
}

pub fn Fractions.at(numerator: Integer, denominator: Integer) -> Fractions {
  Fractions { low: numerator, high: numerator, denominator, includes_ends: true }
}

pub fn Fractions.of(number: Int) -> Fractions {
  Fractions.at(Integer.from_int(number), Integer.from_int(1))
}

// Whether every value in this range is less than every value in the other.
pub fn Fractions.is_below(self, other: Fractions) -> Bool {
  order = @high.mul(other.denominator).compare(other.low.mul(@denominator))
  order < 0 or (order == 0 and not (@includes_ends and other.includes_ends))
}

pub proof fn is_wholly_below(a: Fractions, b: Fractions, pair: Pair) {
  require a.denominator.value() > 0 and b.denominator.value() > 0
  claim if a.is_below(b) and a.has(pair.x, pair.divisor) and b.has(pair.y, pair.divisor) {
    pair.x < pair.y
  }

  (first, second) = (a.denominator.value(), b.denominator.value())
  scaling_keeps_order(pair.x * first, a.high.value() * pair.divisor, second)
  scaling_keeps_order(a.high.value() * second, b.low.value() * first, pair.divisor)
}

proof fn scaling_keeps_order(x: Int, y: Int, factor: Int) {
  require factor > 0
  claim (x < y) == (x * factor < y * factor) and (x <= y) == (x * factor <= y * factor)
}

pub fn Fractions.meets(self, other: Fractions) -> Bool {
  not @is_below(other) and not other.is_below(self)
}

// Returns every difference between a value in this range and one in the other.
pub fn Fractions.minus(self, other: Fractions) -> Fractions {
  Fractions {
    low: @low.mul(other.denominator).sub(other.high.mul(@denominator)),
    high: @high.mul(other.denominator).sub(other.low.mul(@denominator)),
    denominator: @denominator.mul(other.denominator),
    includes_ends: @includes_ends and other.includes_ends,
  }
}

pub proof fn has_each_difference(a: Fractions, b: Fractions, pair: Pair) {
  require a.denominator.value() > 0 and b.denominator.value() > 0
  claim if a.has(pair.x, pair.divisor) and b.has(pair.y, pair.divisor) {
    a.minus(b).has(pair.x - pair.y, pair.divisor)
  }
}

// Returns the whole numbers that land in this range when they're divided by `divisor`.
pub fn Fractions.numerators_over(self, divisor: Integer) -> Span {
  proved require @denominator.value() > 0
  claim every numerator: Whole {
    result.has(numerator.value) == @has(numerator.value, divisor.value())
  }

  // Among whole numbers, "more than x" is the same as "at least x + 1".
  inset = if @includes_ends { 0 } else { 1 }
  Span {
    first: floor_div(@low.mul(divisor).add_int(inset - 1), @denominator).add_int(1),
    last: floor_div(@high.mul(divisor).sub_int(inset), @denominator),
  }
}

// Whether the square root of `numerator / divisor` is in this range.
pub spec fn Fractions.has_root_of(self, numerator: Int, divisor: Int) -> Bool {
  (low, high) = (@low.value(), @high.value())
  if numerator < 0 or divisor <= 0 or high < 0 { return false }

  scaled = numerator * @denominator.value() * @denominator.value()
  if @includes_ends {
    (low < 0 or low * low * divisor <= scaled) and scaled <= high * high * divisor
  } else {
    (low < 0 or low * low * divisor < scaled) and scaled < high * high * divisor
  }
}

// Returns the squares of this range's values. The square of a negative value is given a minus
// sign, so that the order is kept.
pub fn Fractions.signed_squares(self) -> Fractions {
  claim every numerator: Whole {
    every divisor: Whole {
      if @has_root_of(numerator.value, divisor.value) { result.has(numerator.value, divisor.value) }
    }
  }

  Fractions {
    low: @low.mul(@low.abs()),
    high: @high.mul(@high.abs()),
    denominator: @denominator.mul(@denominator),
    includes_ends: @includes_ends,
  }
}

pub fn floor_div(dividend: Integer, divisor: Integer) -> Integer {
  proved require divisor.value() > 0
  claim 0 <= dividend.value() - result.value() * divisor.value() < divisor.value()
  claim result.value() == dividend.value().floor_div(divisor.value())

  division = dividend.div_rem_floor(divisor) else panic("the divisor is positive")
  division.quotient
}

pub fn floor_mod(dividend: Integer, divisor: Integer) -> Integer {
  proved require divisor.value() > 0
  claim result.value() == dividend.value().floor_mod(divisor.value())

  dividend.sub(floor_div(dividend, divisor).mul(divisor))
}

// Returns the whole number that's nearest to a square root. That's never a tie.
pub fn nearest_root(square: Integer) -> Integer {
  require not square.negative

  halves = Integer.from_sign_and_magnitude(false, square.mul_int(4).magnitude.sqrt())
  floor_div(halves.add_int(1), Integer.from_int(2))
}

pub fn larger(a: Integer, b: Integer) -> Integer {
  if a.compare(b) >= 0 { a } else { b }
}

pub fn smaller(a: Integer, b: Integer) -> Integer {
  if a.compare(b) <= 0 { a } else { b }
}

// Prints a fraction, rounded to the nearest number with that many decimal places.
pub fn decimal_text(numerator: Integer, denominator: Integer, places: Size) -> Text {
  proved require denominator.value() > 0

  scaled = numerator.mul(Integer.from_int(10).pow(places))
  units = scaled.div_rounded(denominator, :half_up) else panic("the denominator is positive")
  var digits = units.abs().decimal().pad_start(places + 1, '0')
  if places > 0 { digits.insert(digits.size - places, ".") }
  if units.negative { "-{digits}" } else { digits }
}
