// Checks a reported p-value against the statistics that it could have come from.
import ./finding { Verdict, query }
import ./hypothesis { Test }
import ./interval { Interval, hull_of }
import ./printing { p_range }
import ./significance { Conclusion, Policy, impact }
import ./stated { Stated }
import ./tails { Distribution, Tails }
import ./welch_rounding { Candidates }

// Something that the authors could have computed a p-value from, with its name for a query.
pub data Basis { name: Text, evidence: Evidence }
pub type Evidence = statistics(Distribution, Interval) | exact(Tails)

// The figures don't say which way an effect was predicted, so a single tail may be near or far.
type Tail = both | near | far

fn Basis.p_values(self, tail: Tail) -> Interval {
  tails = match @evidence {
    :statistics(distribution, values) => distribution.tails(values)
    :exact(known) => known
  }

  match tail {
    :both => tails.both
    :near => tails.near
    :far => tails.far
  }
}

fn Basis.has_direction(self) -> Bool {
  :statistics(distribution, _) = @evidence else return true
  distribution.has_direction()
}

fn Basis.explains(self, tail: Tail, reported: Interval) -> Bool { @p_values(tail).meets(reported) }

// Whether some recomputed range meets what's reported, if only at its bound.
pub fn is_reached(test: Test, p: Stated, bases: Candidates<Basis>, policy: Policy) -> Bool {
  tails: List<Tail> = if test.is_one_tailed { [:near, :far] } else { [:both] }
  reported = p.sizes(policy.rounding)
  tails.any(tail => bases.any(basis => basis.explains(tail, reported)))
}

pub fn check_p(test: Test, p: Stated, bases: Candidates<Basis>, policy: Policy) -> Verdict {
  claim (result is :unchecked(_)) == bases.shown.is_empty()

  // A strict upper bound only passes if there's room for a probability below it.
  claim if result is :consistent and p.relation is :below { p.figure.numerator.value() != 0 }

  // Unless a query only "might" matter, every two-tailed p-value that was recomputed bears out its
  // rank. So no reversed conclusion is ranked last, and no sound one is said to change.
  claim if result is :inconsistent(asked)
      and asked.impact is not :may_change
      and not test.is_one_tailed {
    every basis in bases.shown {
      every value: F64 {
        if basis.p_values(:both).has(value) {
          (asked.impact is :changes) == (policy.side_of(value) != policy.reported_conclusion(p))
        }
      }
    }
  }

  if bases.shown.is_empty() { return :unchecked(:no_df) }

  // A range reaches zero once its p-values are too small for a float, but none is below that.
  is_possible = not (p.relation is :below and p.figure.numerator.is_zero())
  if is_possible and is_reached(test, p, bases, policy) { return :consistent }

  (shown, shown_tail, reported) = (bases.shown, likeliest_tail(test), p.sizes(policy.rounding))
  results = shown.map(basis => "{p_range(basis.p_values(shown_tail), p.figure)} from {basis.name}")
  note: Str = if test.is_one_tailed and shown.all(basis => basis.has_direction()) {
    ", one-tailed"
  } else if test.statistic?.kind is not some(:t) {
    ""
  } else if is_possible and shown.any(basis => basis.explains(:near, reported)) {
    ", two-tailed. The reported value would fit a one-tailed test"
  } else {
    ", two-tailed"
  }

  question = if test.statistic is none { "which test was used" } else { "if it was adjusted" }
  query(
    impact(policy.reported_conclusion(p), conclusion_from(test, shown, policy)),
    "p {p}",
    "We obtain {results.join(", or ")}{note}",
    "the p-value, and say {question}",
  )
}

pub fn conclusion_from(test: Test, bases: [Basis], policy: Policy) -> Conclusion {
  require bases.size > 0
  claim if result is not :unclear and not test.is_one_tailed {
    every basis in bases {
      every value: F64 {
        if basis.p_values(:both).has(value) { policy.side_of(value) == result }
      }
    }
  }

  tails: List<Tail> = if may_be_either_tail(test) { [:near, :far] } else { [likeliest_tail(test)] }
  policy.conclusion(hull_of(tails.flat_map(tail => bases.map(basis => basis.p_values(tail)))))
}

// A one-tailed "ns" or "p > .05" may be a small effect, or a large one that went the wrong way.
fn may_be_either_tail(test: Test) -> Bool {
  if not test.is_one_tailed { return false }
  p = test.p else return test.is_marked_ns
  p.relation is :above | :at_least and p.figure.float() <= 0.5
}

fn likeliest_tail(test: Test) -> Tail {
  if not test.is_one_tailed { return :both }
  if test.p is some(p) and p.figure.float() > 0.5 { :far } else { :near }
}
