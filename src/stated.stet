// A statistic or a p-value, which may be given as a bound: "= 2.20" or "< .05".
import ./clauses { Relation }
import ./exact { Fractions }
import ./figure { Figure, Rounding }
import ./interval { Interval }

pub data Stated { relation: Relation, figure: Figure }

pub Stated is Shown {
  fn text(self) -> Text { "{@relation.symbol} {@figure}" }
}

// Returns the sizes that the value could have, whatever its sign. A strict bound isn't a rounded
// figure, so .052 isn't "< .05". But "<= .05" allows all that "= .05" does.
pub fn Stated.sizes(self, rounding: Rounding) -> Interval {
  rounded = @figure.interval(rounding).abs()
  match @relation {
    :equals => rounded
    :below => Interval { low: 0.0, high: @figure.float() }
    :at_most => Interval { low: 0.0, high: rounded.high }
    :above => Interval { low: @figure.float(), high: F64.infinity() }
    :at_least => Interval { low: rounded.low, high: F64.infinity() }
  }
}

// The same in exact arithmetic, for a p-value. A bound reaches beyond any that there can be.
pub fn Stated.probabilities(self, rounding: Rounding) -> Fractions {
  ends = match @relation {
    :below | :above => Fractions { ..@figure.exactly(), includes_ends: false }
    else => @figure.values(rounding)
  }

  match @relation {
    :equals => ends
    :below | :at_most => Fractions { ..ends, low: ends.denominator.neg() }
    :above | :at_least => Fractions { ..ends, high: ends.denominator.mul_int(2) }
  }
}
