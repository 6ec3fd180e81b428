// A statistic or a p-value, which may be given as a bound: "= 2.20" or "< .05".
import ./clauses { Relation }
import ./figure { Figure }

pub data Stated { relation: Relation, figure: Figure }

pub Stated is Shown {
  fn text(self) -> Text { "{@relation.symbol} {@figure}" }
}
