// How a summary gives its standard deviation: as itself, or by the standard error of its mean.
import ./clauses { Field }
import ./exact { decimal_text, nearest_root }
import ./figure { Figure, Rounding }
import ./interval { Interval }

pub table SpreadKind | field: Field    | full_name: Str {
  deviation          | :deviation      | "sample standard deviation"
  standard_error     | :standard_error | "standard error"
}

pub data Spread { kind: SpreadKind, figure: Figure }

pub Spread is Shown {
  fn text(self) -> Text { "{@kind.field.title} = {@figure}" }
}

// Returns how many times the sample's variance is the square of this figure, since SD = SE × √n.
pub fn Spread.variance_factor(self, size: Int) -> Int {
  match @kind {
    :deviation => 1
    :standard_error => size
  }
}

// Returns a range that holds every standard deviation that this may stand for.
pub fn Spread.deviations(self, size: Int, rounding: Rounding) -> Interval {
  values = @figure.interval(rounding).at_least(0.0)
  match @kind {
    :deviation => values
    :standard_error => values.times(Interval.of(size).sqrt())
  }
}

// The record shows a standard error's SD beside it. No check may use that SD, whose last digit says
// more than the standard error's does.
pub fn Spread.row_text(self, size: Int?) -> Text {
  if @kind is :deviation { return "{self}" }
  cases = size else return "{self}"
  units = nearest_root(@figure.numerator.mul(@figure.numerator).mul_int(cases))
  "{self} (SD {decimal_text(units, @figure.denominator, @figure.places)})"
}
