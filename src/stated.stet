// A statistic or a p-value, which may be given as a bound: "= 2.20" or "< .05".
import ./clauses { Relation }
import ./figure { Figure, Rounding }
import ./interval { Interval }

pub data Stated { relation: Relation, figure: Figure }

pub Stated is Shown {
  fn text(self) -> Text { "{@relation.symbol} {@figure}" }
}

// Returns the sizes that the value could have, whatever its sign. A strict bound isn't a rounded
// figure, so .052 isn't "< .05". But "<= .05" allows all that "= .05" does.
pub fn Stated.sizes(self, rounding: Rounding) -> Interval {
  rounded = @figure.interval(rounding).abs()
  match @relation {
    :equals => rounded
    :below => Interval { low: 0.0, high: @figure.float() }
    :at_most => Interval { low: 0.0, high: rounded.high }
    :above => Interval { low: @figure.float(), high: F64.infinity() }
    :at_least => Interval { low: rounded.low, high: F64.infinity() }
  }
}
