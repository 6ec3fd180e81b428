// Checks a p-value that's given with no statistic, against every test that it may have come from.
import ./figure { Rounding }
import ./finding { Gap, Verdict, query }
import ./fisher
import ./hypothesis { Kind, Test }
import ./methods { methods_for, shares_of }
import ./outcomes { Outcome, outcomes_to_try }
import ./p_checks { Basis, Evidence, check_p, is_reached }
import ./pairs { needs_correlation }
import ./significance { Policy, impact }
import ./stated { Stated }
import ./wald
import ./welch_rounding { Candidates }

pub fn check_lone_p(test: Test, p: Stated, policy: Policy) -> Verdict {
  claim if test.design.lacks_a_size() { result is :unchecked(:no_sample_size) }

  if test.design is :unstated { return check_against_interval(test, p, policy) }
  if test.design.sizes() is none { return :unchecked(:no_sample_size) }
  if test.estimate is some(estimate) and needs_correlation(test, estimate.measure, :lone_p) {
    return :unchecked(:no_correlation)
  }

  tried = try_all(Test { ..test, design: test.design.sorted() }, policy.rounding)
  if tried.gap is some(gap) and not is_reached(test, p, tried.bases, policy) {
    return :unchecked(gap)
  }

  check_p(test, p, tried.bases, policy)
}

// An interval can contradict a p-value, but says too little to confirm one.
fn check_against_interval(test: Test, p: Stated, policy: Policy) -> Verdict {
  if test.is_one_tailed { return :unchecked(:no_data) }
  estimate = test.estimate else return :unchecked(:no_data)
  interval = estimate.interval else return :unchecked(:no_data)
  conclusion = interval.conclusion(estimate.measure, policy.rounding)
  if conclusion is :unclear { return :unchecked(:no_data) }

  excludes = conclusion is :significant
  implied = Stated { relation: if excludes { :below } else { :above }, figure: interval.alpha }
  if p.probabilities(policy.rounding).meets(implied.probabilities(policy.rounding)) {
    return :unchecked(:no_data)
  }

  verb = if excludes { "excludes" } else { "includes" }
  query(
    impact(policy.reported_conclusion(p), policy.reported_conclusion(implied)),
    "p {p}",
    "We obtain p {implied} from {interval}, which {verb} {estimate.measure.null_value}",
    "the p-value and the interval",
  )
}

// The gap is the first thing that's lacking for some test that the authors may have used.
data Tried { bases: Candidates<Basis> = Candidates {}, gap: Gap? = none }

fn try_all(test: Test, rounding: Rounding) -> Tried {
  outcomes: List<Outcome> = match test.design {
    :unstated => panic("there's nothing to try")
    :one_sample(_, _) => [:means]
    :counts(_) => [:percentages]
    :groups(groups) => outcomes_to_try(test, groups)
  }

  var tried = Tried {}
  for outcome in outcomes {
    tried.add_tests_of(outcome, test, rounding) catch gap { tried.note(gap) }
  }

  tried
}

fn Tried.note(edit self, gap: Gap) { @gap = @gap else gap }

fn Tried.add_tests_of(edit self, outcome: Outcome, test: Test, rounding: Rounding) {
  match outcome {
    // The F of two groups is Student's test again.
    :means if test.design is :groups([_, _, _, ..]) => @add(test, :f, rounding)
    :means => @add(test, :t, rounding)
    :percentages if test.design.is_two_by_two() => @add_two_by_two(test, rounding)
    :percentages => @add(test, :chi_squared, rounding)
  }
}

fn Tried.add_two_by_two(edit self, test: Test, rounding: Rounding) {
  // An empty column has no chi-squared, but Fisher's test still applies.
  (a, b) = shares_of(test.design, rounding)
  @add(test, :chi_squared, rounding) catch :empty_category {}
  match fisher.p_values(a, b) {
    some(tails) => @bases.shown.push(basis("Fisher's exact test", :exact(tails)))
    none => @note(:too_many_cases)
  }

  if test.estimate is some(estimate)
      and estimate.measure is not :difference
      and wald.statistics(estimate.measure, a, b) is some(statistics) {
    @bases.shown.push(basis("the Wald test", :statistics(wald.squares, statistics)))
  }
}

// Adds each way to compute this kind of statistic, or fails with the Gap that prevents it.
fn Tried.add(edit self, test: Test, kind: Kind, rounding: Rounding) {
  for method in methods_for(test, kind, [], rounding) {
    statistics = match method.statistics {
      :within(range) => range
      :unknown(gap) => fail gap
    }

    @bases.add_all(method.df.candidates(:both_ends).map(df => {
      basis(method.name, :statistics(kind.distribution(df), statistics))
    }))
  }
}

fn basis(test_name: Str, evidence: Evidence) -> Basis {
  Basis { name: "{test_name} on the reported figures", evidence }
}
