// Checks the figures of one significance test.
import ./figure { Figure, Rounding }
import ./finding { Finding }
import ./hypothesis { Test }
import ./interval { Interval }
import ./p_checks { Basis, check_p }
import ./significance { Policy }
import ./tails { Distribution }

pub fn check_test(test: Test, general: Policy) -> List<Finding> {
  policy = Policy { ..general, alpha: test.alpha else general.alpha }
  var findings: List<Finding> = [Finding { figure: test.headline(), verdict: :unchecked(:no_data) }]
  findings + check_p_values(test, printed_bases(test, policy.rounding), policy)
}

fn check_p_values(test: Test, bases: [Basis], policy: Policy) -> List<Finding> {
  var findings = List<Finding>()
  if test.p is some(p) {
    findings.push(Finding { figure: "p {p}", verdict: check_p(test, p, bases, policy) })
  }

  if test.is_marked_ns {
    verdict = check_p(test, policy.alpha.not_reached(), bases, policy)
    findings.push(Finding { figure: "ns", verdict })
  }

  findings
}

// Returns the statistic as it's printed, or nothing if it has no degrees of freedom.
fn printed_bases(test: Test, rounding: Rounding) -> List<Basis> {
  if test.df.is_empty() { return [] }

  // Welch's tests estimate their last degrees of freedom, so even a whole number may be rounded.
  distribution: Distribution = match test.kind {
    :t => :t(estimated_df(test.df[0], rounding))
    :f => :f(counted_df(test.df[0], rounding), estimated_df(test.df[1], rounding))
    :chi_squared => :chi_squared(counted_df(test.df[0], rounding))
  }

  [Basis { name: test.headline(), distribution, statistics: test.statistic.sizes(rounding) }]
}

// A count is exact. If it has decimal places, it has been corrected, and then rounded.
fn counted_df(df: Figure, rounding: Rounding) -> Interval {
  if df.is_whole() { Interval.at(df.float()) } else { estimated_df(df, rounding) }
}

fn estimated_df(df: Figure, rounding: Rounding) -> Interval { df.interval(rounding).at_least(1.0) }
