// Textbooks round Welch's degrees of freedom down to a whole number, so a correct figure may have
// come from either those or the unrounded ones.
import ./interval { Interval }

// This is a little more than the floating-point error of Welch's degrees of freedom, as a share of
// them.
const df_error = 1e-14

// What a figure may have come from. Those that use rounded-down degrees of freedom may explain it,
// but no query shows them or is ranked by them.
pub data Candidates<T> { shown: List<T> = [], rounded_down: List<T> = [] }

pub fn Candidates.any(self, explains: fn(T) -> Bool) -> Bool {
  @shown.any(explains) or @rounded_down.any(explains)
}

pub fn Candidates.map<T, U>(self, compute: fn(T) -> U) -> Candidates<U> {
  Candidates { shown: @shown.map(compute), rounded_down: @rounded_down.map(compute) }
}

pub fn Candidates.add_all(edit self, take others: Candidates<T>) {
  @shown.append(take others.shown)
  @rounded_down.append(take others.rounded_down)
}

pub fn Candidates.join(take parts: List<Candidates<T>>) -> Candidates<T> {
  var all = Candidates<T> {}
  for some_of_them in take parts { all.add_all(some_of_them) }
  all
}

// How a range of degrees of freedom is rounded down. Both ways allow every whole number that a
// textbook could give, but they don't pass the same misprints, so neither can replace the other.
pub type RoundingDown =
  // For a p beside a printed t. That t leaves p to depend on the degrees of freedom alone, so a
  // fraction just below their range has to be told from a whole number.
  | lowest_only
  // For a p with no statistic, and for an interval. These are only bounded from the summaries, and
  // are given the benefit of the doubt: any fraction between the rounded ends passes, and so does
  // one degree of freedom too few if an SD may be zero.
  | both_ends

pub fn RoundingDown.apply(self, df: Interval) -> Interval {
  ends = match self {
    // The unrounded range holds each higher whole number already. If an SD may be zero, it starts
    // at a whole number less its floating-point error, which mustn't cost a degree of freedom.
    :lowest_only => Interval.at(df.low * (1.0 + df_error))
    :both_ends => df
  }

  ends.floor().at_least(1.0)
}
