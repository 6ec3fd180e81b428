// Checks the figures of one significance test: its degrees of freedom, then its statistic, and then
// its p-value. Each narrows the methods that the next may use, so one method has to explain them
// all.
import big { Integer }
import ./design { Design }
import ./estimate_checks { check_estimate }
import ./estimate_rules { estimate_subjects }
import ./figure { Figure, Rounding }
import ./finding { Finding, Impact, Subject, Verdict, query }
import ./hypothesis { Kind, Statistic, Test }
import ./interval { Interval }
import ./lone_p { check_lone_p }
import ./methods { Method, methods_for }
import ./p_checks { Basis, check_p, conclusion_from }
import ./printing { statistic_range }
import ./significance { Conclusion, Policy, impact }
import ./stated { Stated }
import ./total_checks { check_total }
import ./welch_rounding { Candidates }

// Whether each of a test's figures has one finding, and a missing size is held against none.
pub spec fn accounts_for(findings: [Finding], test: Test) -> Bool {
  subjects = findings.map(found => found.subject)
  if test.design.lacks_a_size() {
    return subjects == subjects_of(test, false)
      and every found in findings { is_fair_without_a_size(found, test) }
  }

  // The degrees of freedom have their own finding, unless they're unchecked with the statistic.
  subjects == subjects_of(test, prints_df(test))
    or (subjects == subjects_of(test, false) and every found in findings {
      if found.subject is :statistic { found.verdict is :unchecked(_) }
    })
}

spec fn subjects_of(test: Test, with_df: Bool) -> [Subject] {
  Subject.total.only_if(test.total is not none)
    + Subject.df.only_if(with_df)
    + Subject.statistic.only_if(test.statistic is not none)
    + estimate_subjects(test)
    + p_subjects(test)
}

spec fn prints_df(test: Test) -> Bool {
  test.statistic is some(statistic) and statistic.df.size > 0
}

spec fn p_subjects(test: Test) -> [Subject] {
  Subject.p.only_if(test.p is not none) + Subject.ns.only_if(test.is_marked_ns)
}

// Only a p-value can be checked without a sample size, and that takes printed degrees of freedom.
spec fn is_fair_without_a_size(found: Finding, test: Test) -> Bool {
  match found.subject {
    :p | :ns if test.statistic is not none => (found.verdict is :unchecked(_)) != prints_df(test)
    else => found.verdict is :unchecked(:no_sample_size)
  }
}

pub fn check_test(test: Test, general: Policy) -> List<Finding> {
  claim accounts_for(result, test)
  claim every found in result { estimate_rules.is_right(found, test, general.rounding) }

  policy = Policy { ..general, alpha: test.alpha else general.alpha }
  findings = check_result(test, policy)
  total = test.total else return findings
  verdict = check_total(test, total, policy.rounding, (statistic, df) => {
    impact_of_df(test, statistic, df, policy)
  })

  [Finding { subject: :total, figure: "N = {total}", verdict }] + findings
}

fn check_result(test: Test, policy: Policy) -> List<Finding> {
  estimated = check_estimate(test, policy.rounding)
  statistic = test.statistic
    else return estimated + check_p_values(test, policy, p => check_lone_p(test, p, policy))
  (findings, bases) = check_statistic(test, statistic, policy)
  findings + estimated + check_p_values(test, policy, p => check_p(test, p, bases, policy))
}

// Returns the findings on a statistic and its degrees of freedom, and what its p may follow from.
fn check_statistic(
  test: Test,
  statistic: Statistic,
  policy: Policy,
) -> (List<Finding>, Candidates<Basis>) {
  methods = methods_for(test, statistic.kind, statistic.df, policy.rounding) catch gap {
    found = Finding { subject: :statistic, figure: statistic.headline(), verdict: :unchecked(gap) }
    return ([found], printed_bases(test, statistic, [], policy.rounding))
  }

  check_against(test, statistic, methods, policy)
}

fn check_against(
  test: Test,
  statistic: Statistic,
  methods: [Method],
  policy: Policy,
) -> (List<Finding>, Candidates<Basis>) {
  claim result.0.map(found => found.subject)
    == Subject.df.only_if(statistic.df.size > 0) + [Subject.statistic]

  all = methods.map(method => Comparison.of(statistic, method, policy.rounding))
  by_df = preferring(all, tried => tried.fits_df)
  best = preferring(by_df, tried => tried.fits_statistic)

  printed = printed_bases(test, statistic, best, policy.rounding)
  recomputed = Candidates.join(best.map(tried => tried.bases))
  effect = impact(
    reported_conclusion(test, printed.shown, policy),
    conclusion_from(test, recomputed.shown, policy),
  )

  var findings = List<Finding>()
  if not statistic.df.is_empty() {
    findings.push(Finding {
      subject: :df,
      figure: "df = {statistic.df_text()}",
      verdict: df_verdict(statistic, all, effect),
    })
  }

  findings.push(Finding {
    subject: :statistic,
    figure: statistic.headline(),
    verdict: statistic_verdict(statistic, test.design, best, effect),
  })

  // If the statistic is misprinted, the p-value could follow from either version of it.
  is_reproduced = best.any(tried => tried.fits_df and tried.fits_statistic)
  (findings, if is_reproduced { recomputed } else { Candidates.join([printed, recomputed]) })
}

// A reported test beside one method. The bases have what they agree on, and otherwise what the
// method gives.
data Comparison {
  method: Method,
  fits_df: Bool,
  fits_statistic: Bool,
  df: Candidates<List<Interval>>,
  bases: Candidates<Basis>,
}

fn Comparison.of(statistic: Statistic, method: Method, rounding: Rounding) -> Comparison {
  (fits_df, df) = if statistic.df.is_empty() {
    (true, method.df.candidates(:lowest_only))
  } else {
    (fits, ranges) = compare_df(statistic.df, method, rounding)
    (fits, Candidates { shown: [ranges] })
  }

  (fits_statistic, statistics) = compare_statistic(statistic.value, method, rounding)
  name = "{method.name} on the reported figures"
  bases = df.map(ranges => {
    Basis { name, evidence: :statistics(statistic.kind.distribution(ranges), statistics) }
  })

  Comparison { method, fits_df, fits_statistic, df, bases }
}

fn compare_df(printed: [Figure], method: Method, rounding: Rounding) -> (Bool, List<Interval>) {
  match method.df {
    :counted(counts) => {
      var fits = true
      for i, df in printed {
        if not df.matches(Integer.from_int(counts[i]), Integer.from_int(1), rounding) {
          fits = false
        }
      }

      (fits, method.df.ranges())
    }
    :estimated(range) => {
      df = printed[0]
      shared = estimates_behind(df, rounding).overlap(range) else return (false, [range])

      // The authors may have looked up p after they rounded the estimate.
      (true, [shared.hull(Interval.at(df.float()))])
    }
  }
}

// Textbooks round Welch's estimate down to a whole number, so that's always permitted.
fn estimates_behind(df: Figure, rounding: Rounding) -> Interval {
  rounded = df.interval(rounding)
  if not df.is_whole() { return rounded }

  // No rounding turns one whole number into the next, so both neighbors are left out.
  value = df.float()
  Interval {
    low: max(rounded.low, (value - 1.0).nextafter(value)),
    high: (value + 1.0).nextafter(value),
  }
}

fn compare_statistic(stated: Stated, method: Method, rounding: Rounding) -> (Bool, Interval) {
  reported = stated.sizes(rounding)
  :within(range) = method.statistics else return (true, reported)
  shared = reported.overlap(range) else return (false, range)
  if stated.relation is not :equals { return (true, shared) }

  // The authors may have looked up p after they rounded the statistic.
  (true, shared.hull(Interval.at(stated.figure.float().abs())))
}

// Returns those that fit, or all of them if none does.
fn preferring(comparisons: [Comparison], fits: fn(Comparison) -> Bool) -> List<Comparison> {
  if comparisons.any(fits) { comparisons.filter(fits) } else { comparisons }
}

fn df_verdict(statistic: Statistic, comparisons: [Comparison], effect: Impact) -> Verdict {
  if comparisons.any(tried => tried.fits_df) { return :consistent }

  results = comparisons.map(tried => {
    df = match tried.method.df {
      :counted(counts) => counts.map(count => "{count}").join(" and ")
      :estimated(range) => statistic_range(range, statistic.df[0])
    }

    "{df} for {tried.method.name}"
  })

  query(
    effect,
    "the degrees of freedom in {statistic.headline()}",
    "We obtain {results.join(", or ")}",
    "them, and say if cases were left out or another test was used",
  )
}

fn statistic_verdict(
  statistic: Statistic,
  design: Design,
  comparisons: [Comparison],
  effect: Impact,
) -> Verdict {
  var results = List<Text>()
  for tried in comparisons {
    match tried.method.statistics {
      :unknown(gap) => return :unchecked(gap)
      :within(_) if tried.fits_statistic => return :consistent
      :within(range) =>
        results.push("{statistic_range(range, statistic.value.figure)} by {tried.method.name}")
    }
  }

  opening = if statistic.kind is :t { "Leaving the sign aside, we" } else { "We" }
  query(
    effect,
    "{statistic.headline()} from the reported {design.source()}",
    "{opening} obtain {results.join(", or ")}",
    "these figures, and say if another test was used",
  )
}

// What it would do to the conclusion if the printed statistic had these degrees of freedom instead.
fn impact_of_df(test: Test, statistic: Statistic, df: [Interval], policy: Policy) -> Impact {
  require statistic.df.size > 0

  printed = printed_bases(test, statistic, [], policy.rounding).shown
  changed = [as_printed(statistic, statistic.headline(), df, policy.rounding)]
  impact(reported_conclusion(test, printed, policy), conclusion_from(test, changed, policy))
}

// With no p-value and no "ns", a reader would go by the printed statistic.
fn reported_conclusion(test: Test, printed: [Basis], policy: Policy) -> Conclusion {
  if test.is_marked_ns { return :not_significant }
  if test.p is some(p) { return policy.reported_conclusion(p) }
  conclusion_from(test, printed, policy)
}

fn check_p_values(test: Test, policy: Policy, check: fn(Stated) -> Verdict) -> List<Finding> {
  claim result.map(found => found.subject) == p_subjects(test)
  claim every found in result {
    (found.subject is :p and test.p is some(p) and found.verdict == check(p))
      or (found.subject is :ns and found.verdict == check(policy.alpha.not_reached()))
  }

  var findings = List<Finding>()
  if test.p is some(p) {
    findings.push(Finding { subject: :p, figure: "p {p}", verdict: check(p) })
  }

  if test.is_marked_ns {
    findings.push(Finding {
      subject: :ns,
      figure: "ns",
      verdict: check(policy.alpha.not_reached()),
    })
  }

  findings
}

// Returns the statistic as it's printed. If it has no degrees of freedom, it takes each method's.
fn printed_bases(
  test: Test,
  statistic: Statistic,
  comparisons: [Comparison],
  rounding: Rounding,
) -> Candidates<Basis> {
  if statistic.df.is_empty() {
    return Candidates.join(comparisons.map(tried => {
      name = "{statistic.headline()} by {tried.method.name}"
      tried.df.map(df => as_printed(statistic, name, df, rounding))
    }))
  }

  // Welch's tests estimate their last degrees of freedom, so even a whole number may be rounded.
  may_round_down = test.form is some(:welch) or (statistic.kind is :t and test.design is :groups(_))
  df = List.filled_by(statistic.df.size, i => {
    is_estimate = i == statistic.df.size - 1 and may_be_welch(test, statistic.kind)
    values = if is_estimate and may_round_down {
      estimates_behind(statistic.df[i], rounding)
    } else if is_estimate {
      statistic.df[i].interval(rounding)
    } else {
      statistic.df[i].exact_if_whole(rounding)
    }

    values.at_least(1.0)
  })

  Candidates { shown: [as_printed(statistic, statistic.headline(), df, rounding)] }
}

fn as_printed(statistic: Statistic, name: Str, df: [Interval], rounding: Rounding) -> Basis {
  sizes = statistic.value.sizes(rounding)
  Basis { name, evidence: :statistics(statistic.kind.distribution(df), sizes) }
}

fn may_be_welch(test: Test, kind: Kind) -> Bool {
  match kind {
    :t => test.form is none | some(:welch) and test.design is not :one_sample(_, _)
    :f => true
    :chi_squared => false
  }
}
