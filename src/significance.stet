// What a p-value means for a conclusion.
import ./figure { Figure, Rounding }
import ./finding { Impact }
import ./interval { Interval }
import ./stated { Stated }

// A significance level. It's exact, and not a rounded figure.
pub type Alpha { pub readonly level: Figure }

pub Alpha is Shown, FromText {
  misfit = "has to be between 0 and 1"

  fn text(self) -> Text { @level.printed }

  fn read(text: Str) -> Alpha? {
    level = try Figure.read(text)
    if 0.0 < level.float() < 1.0 { Alpha { level } } else { none }
  }
}

pub fn Alpha.usual() -> Alpha { Alpha.read(".05") else panic("it's between 0 and 1") }

// What "ns" says about a p-value.
pub fn Alpha.not_reached(self) -> Stated { Stated { relation: :above, figure: @level } }

// The standards that figures are held to.
pub data Policy { rounding: Rounding, alpha: Alpha }

pub type Conclusion = significant | not_significant | unclear

// What a reader would conclude from a reported p-value. At the usual level, "p = .05" and
// "p < .10" could each be on either side.
pub fn Policy.reported_conclusion(self, p: Stated) -> Conclusion {
  level = @alpha.level
  (value, limit) = (p.figure.float(), level.float())
  match p.relation {
    :below | :at_most => if value <= limit { :significant } else { :unclear }
    :above | :at_least => if value >= limit { :not_significant } else { :unclear }
    :equals if p.figure.matches(level.numerator, level.denominator, @rounding) => :unclear
    :equals => if value < limit { :significant } else { :not_significant }
  }
}

// What one exact p-value concludes.
pub spec fn Policy.side_of(self, p: F64) -> Conclusion {
  limit = @alpha.level.float()
  if p < limit { :significant } else if p > limit { :not_significant } else { :unclear }
}

pub fn Policy.conclusion(self, p_values: Interval) -> Conclusion {
  claim if result is not :unclear {
    every p: F64 {
      if p_values.has(p) { @side_of(p) == result }
    }
  }

  limit = @alpha.level.float()
  if p_values.high < limit { return :significant }
  if p_values.low > limit { :not_significant } else { :unclear }
}

pub table impact(reported: Conclusion, recomputed: Conclusion) -> Impact {
  :significant     | :not_significant => :changes
  :not_significant | :significant     => :changes
  :unclear         | _                => :may_change
  _                | :unclear         => :may_change
  _                | _                => :none_seen
}

// A query changes a conclusion exactly when a test crosses the level, in either direction, and has
// no effect exactly when the test plainly stays on its side.
claim every reported: Conclusion {
  every recomputed: Conclusion {
    is_clear = reported is not :unclear and recomputed is not :unclear
    rank = impact(reported, recomputed)
    (rank is :changes) == (is_clear and reported != recomputed)
      and (rank is :none_seen) == (is_clear and reported == recomputed)
  }
}
