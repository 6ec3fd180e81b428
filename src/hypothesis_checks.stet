// Checks the figures of one significance test: its degrees of freedom, then its statistic, and then
// its p-value. Each narrows the methods that the next may use, so one method has to explain them
// all.
import big { Integer }
import ./design { Design }
import ./estimate_checks { check_estimate }
import ./estimate_rules
import ./figure { Figure, Rounding }
import ./finding { Finding, Impact, Subject, Verdict, query }
import ./hypothesis { Statistic, Test }
import ./hypothesis_rules { accounts_for, p_subjects }
import ./interval { Interval }
import ./lone_p { check_lone_p }
import ./methods { Method, methods_for }
import ./p_checks { Basis, check_p, conclusion_from }
import ./printed_test { as_printed, printed_basis, reported_conclusion, welch_df_behind }
import ./printing { statistic_range }
import ./significance { Policy, impact }
import ./stated { Stated }
import ./total_checks { check_total }
import ./welch_rounding { Candidates }

pub fn check_test(test: Test, general: Policy) -> List<Finding> {
  claim accounts_for(result, test)
  claim every found in result { estimate_rules.is_right(found, test, general.rounding) }

  policy = Policy { ..general, alpha: test.alpha else general.alpha }
  findings = check_result(test, policy)
  total = test.total else return findings
  verdict = check_total(test, total, policy)
  [Finding { subject: :total, figure: "N = {total}", verdict }] + findings
}

fn check_result(test: Test, policy: Policy) -> List<Finding> {
  estimated = check_estimate(test, policy.rounding)
  statistic = test.statistic
    else return estimated + check_p_values(test, policy, p => check_lone_p(test, p, policy))
  (findings, bases) = check_statistic(test, statistic, policy)
  findings + estimated + check_p_values(test, policy, p => check_p(test, p, bases, policy))
}

// Returns the findings on a statistic and its degrees of freedom, and what its p may follow from.
fn check_statistic(
  test: Test,
  statistic: Statistic,
  policy: Policy,
) -> (List<Finding>, Candidates<Basis>) {
  methods = methods_for(test, statistic.kind, statistic.df, policy.rounding) catch gap {
    found = Finding { subject: :statistic, figure: statistic.headline(), verdict: :unchecked(gap) }
    return ([found], printed_bases(test, statistic, [], policy.rounding))
  }

  check_against(test, statistic, methods, policy)
}

fn check_against(
  test: Test,
  statistic: Statistic,
  methods: [Method],
  policy: Policy,
) -> (List<Finding>, Candidates<Basis>) {
  claim result.0.map(found => found.subject)
    == Subject.df.only_if(statistic.df.size > 0) + [Subject.statistic]

  all = methods.map(method => Comparison.of(statistic, method, policy.rounding))
  by_df = preferring(all, tried => tried.fits_df)
  best = preferring(by_df, tried => tried.fits_statistic)

  printed = printed_bases(test, statistic, best, policy.rounding)
  recomputed = Candidates.join(best.map(tried => tried.bases))
  effect = impact(
    reported_conclusion(test, printed.shown, policy),
    conclusion_from(test, recomputed.shown, policy),
  )

  var findings = List<Finding>()
  if not statistic.df.is_empty() {
    findings.push(Finding {
      subject: :df,
      figure: "df = {statistic.df_text()}",
      verdict: df_verdict(statistic, all, effect),
    })
  }

  findings.push(Finding {
    subject: :statistic,
    figure: statistic.headline(),
    verdict: statistic_verdict(statistic, test.design, best, effect),
  })

  // If the statistic is misprinted, the p-value could follow from either version of it.
  is_reproduced = best.any(tried => tried.fits_df and tried.fits_statistic)
  (findings, if is_reproduced { recomputed } else { Candidates.join([printed, recomputed]) })
}

// A reported test beside one method. The bases have what they agree on, and otherwise what the
// method gives.
data Comparison {
  method: Method,
  fits_df: Bool,
  fits_statistic: Bool,
  df: Candidates<List<Interval>>,
  bases: Candidates<Basis>,
}

fn Comparison.of(statistic: Statistic, method: Method, rounding: Rounding) -> Comparison {
  (fits_df, df) = if statistic.df.is_empty() {
    (true, method.df.candidates(:lowest_only))
  } else {
    (fits, ranges) = compare_df(statistic.df, method, rounding)
    (fits, Candidates { shown: [ranges] })
  }

  (fits_statistic, statistics) = compare_statistic(statistic.value, method, rounding)
  name = "{method.name} on the reported figures"
  bases = df.map(ranges => {
    Basis { name, evidence: :statistics(statistic.kind.distribution(ranges), statistics) }
  })

  Comparison { method, fits_df, fits_statistic, df, bases }
}

fn compare_df(printed: [Figure], method: Method, rounding: Rounding) -> (Bool, List<Interval>) {
  match method.df {
    :counted(counts) => {
      var fits = true
      for i, df in printed {
        if not df.matches(Integer.from_int(counts[i]), Integer.from_int(1), rounding) {
          fits = false
        }
      }

      (fits, method.df.ranges())
    }
    :estimated(range) => {
      df = printed[0]
      shared = welch_df_behind(df, rounding).overlap(range) else return (false, [range])

      // The authors may have looked up p after they rounded the estimate.
      (true, [shared.hull(Interval.at(df.float()))])
    }
  }
}

fn compare_statistic(stated: Stated, method: Method, rounding: Rounding) -> (Bool, Interval) {
  reported = stated.sizes(rounding)
  :within(range) = method.statistics else return (true, reported)
  shared = reported.overlap(range) else return (false, range)
  if stated.relation is not :equals { return (true, shared) }

  // The authors may have looked up p after they rounded the statistic.
  (true, shared.hull(Interval.at(stated.figure.float().abs())))
}

// Returns those that fit, or all of them if none does.
fn preferring(comparisons: [Comparison], fits: fn(Comparison) -> Bool) -> List<Comparison> {
  if comparisons.any(fits) { comparisons.filter(fits) } else { comparisons }
}

fn df_verdict(statistic: Statistic, comparisons: [Comparison], effect: Impact) -> Verdict {
  if comparisons.any(tried => tried.fits_df) { return :consistent }

  results = comparisons.map(tried => {
    df = match tried.method.df {
      :counted(counts) => counts.map(count => "{count}").join(" and ")
      :estimated(range) => statistic_range(range, statistic.df[0])
    }

    "{df} for {tried.method.name}"
  })

  query(
    effect,
    "the degrees of freedom in {statistic.headline()}",
    "We obtain {results.join(", or ")}",
    "them, and say if cases were left out or another test was used",
  )
}

fn statistic_verdict(
  statistic: Statistic,
  design: Design,
  comparisons: [Comparison],
  effect: Impact,
) -> Verdict {
  var results = List<Text>()
  for tried in comparisons {
    match tried.method.statistics {
      :unknown(gap) => return :unchecked(gap)
      :within(_) if tried.fits_statistic => return :consistent
      :within(range) =>
        results.push("{statistic_range(range, statistic.value.figure)} by {tried.method.name}")
    }
  }

  opening = if statistic.kind is :t { "Leaving the sign aside, we" } else { "We" }
  query(
    effect,
    "{statistic.headline()} from the reported {design.source()}",
    "{opening} obtain {results.join(", or ")}",
    "these figures, and say if another test was used",
  )
}

fn check_p_values(test: Test, policy: Policy, check: fn(Stated) -> Verdict) -> List<Finding> {
  claim result.map(found => found.subject) == p_subjects(test)
  claim every found in result {
    (found.subject is :p and test.p is some(p) and found.verdict == check(p))
      or (found.subject is :ns and found.verdict == check(policy.alpha.not_reached()))
  }

  var findings = List<Finding>()
  if test.p is some(p) {
    findings.push(Finding { subject: :p, figure: "p {p}", verdict: check(p) })
  }

  if test.is_marked_ns {
    findings.push(Finding {
      subject: :ns,
      figure: "ns",
      verdict: check(policy.alpha.not_reached()),
    })
  }

  findings
}

// Returns the statistic as it's printed. If it has no degrees of freedom, it takes each method's.
fn printed_bases(
  test: Test,
  statistic: Statistic,
  comparisons: [Comparison],
  rounding: Rounding,
) -> Candidates<Basis> {
  if statistic.df.is_empty() {
    return Candidates.join(comparisons.map(tried => {
      name = "{statistic.headline()} by {tried.method.name}"
      tried.df.map(df => as_printed(statistic, name, df, rounding))
    }))
  }

  Candidates { shown: [printed_basis(test, statistic, rounding)] }
}
