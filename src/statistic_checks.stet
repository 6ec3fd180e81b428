// Checks a test's degrees of freedom, and then its statistic. Each narrows the methods that the
// next figure may use, so one method has to explain them both, and the p-value too.
import ./comparison { Comparison, best_of }
import ./design { Design }
import ./figure { Rounding }
import ./finding { Finding, Impact, Subject, Verdict, query }
import ./hypothesis { Statistic, Test }
import ./methods { Method, methods_for }
import ./p_checks { Basis, conclusion_from }
import ./printed_test { as_printed, printed_basis, reported_conclusion }
import ./printing { statistic_range }
import ./significance { Policy, impact }
import ./welch_rounding { Candidates }

// Returns the findings on a statistic and its degrees of freedom, and what its p may follow from.
pub fn check_statistic(
  test: Test,
  statistic: Statistic,
  policy: Policy,
) -> (List<Finding>, Candidates<Basis>) {
  // The degrees of freedom have their own finding, unless they're unchecked with the statistic.
  claim result.0.map(found => found.subject)
      == Subject.df.only_if(statistic.df.size > 0) + [Subject.statistic]
    or (result.0 is [only] and only.subject is :statistic and only.verdict is :unchecked(_))

  // Without a sample size, p can only follow from printed degrees of freedom.
  claim if test.design.lacks_a_size() {
    result.0 is [only]
      and only.subject is :statistic
      and only.verdict is :unchecked(:no_sample_size)
      and result.1.shown.is_empty() == statistic.df.is_empty()
  }

  methods = methods_for(test, statistic.kind, statistic.df, policy.rounding) catch gap {
    found = Finding { subject: :statistic, figure: statistic.headline(), verdict: :unchecked(gap) }
    return ([found], printed_bases(test, statistic, [], policy.rounding))
  }

  check_against(test, statistic, methods, policy)
}

fn check_against(
  test: Test,
  statistic: Statistic,
  methods: [Method],
  policy: Policy,
) -> (List<Finding>, Candidates<Basis>) {
  claim result.0.map(found => found.subject)
    == Subject.df.only_if(statistic.df.size > 0) + [Subject.statistic]

  all = methods.map(method => Comparison.of(statistic, method, policy.rounding))
  best = best_of(all)
  printed = printed_bases(test, statistic, best, policy.rounding)
  recomputed = Candidates.join(best.map(tried => tried.bases))
  effect = impact(
    reported_conclusion(test, printed.shown, policy),
    conclusion_from(test, recomputed.shown, policy),
  )

  var findings = List<Finding>()
  if not statistic.df.is_empty() {
    findings.push(Finding {
      subject: :df,
      figure: "df = {statistic.df_text()}",
      verdict: df_verdict(statistic, all, effect),
    })
  }

  findings.push(Finding {
    subject: :statistic,
    figure: statistic.headline(),
    verdict: statistic_verdict(statistic, test.design, best, effect),
  })

  // If the statistic is misprinted, the p-value could follow from either version of it.
  is_reproduced = best.any(tried => tried.fits_df and tried.fits_statistic)
  (findings, if is_reproduced { recomputed } else { Candidates.join([printed, recomputed]) })
}

// Returns the statistic as it's printed. If it has no degrees of freedom, it takes each method's.
fn printed_bases(
  test: Test,
  statistic: Statistic,
  comparisons: [Comparison],
  rounding: Rounding,
) -> Candidates<Basis> {
  if statistic.df.is_empty() {
    return Candidates.join(comparisons.map(tried => {
      name = "{statistic.headline()} by {tried.method.name}"
      tried.df.map(df => as_printed(statistic, name, df, rounding))
    }))
  }

  Candidates { shown: [printed_basis(test, statistic, rounding)] }
}

fn df_verdict(statistic: Statistic, comparisons: [Comparison], effect: Impact) -> Verdict {
  if comparisons.any(tried => tried.fits_df) { return :consistent }

  results = comparisons.map(tried => {
    df = match tried.method.df {
      :counted(counts) => counts.map(count => "{count}").join(" and ")
      :welch(range) => statistic_range(range, statistic.df[0])
    }

    "{df} for {tried.method.name}"
  })

  query(
    effect,
    "the degrees of freedom in {statistic.headline()}",
    "We obtain {results.join(", or ")}",
    "them, and say if cases were left out or another test was used",
  )
}

fn statistic_verdict(
  statistic: Statistic,
  design: Design,
  comparisons: [Comparison],
  effect: Impact,
) -> Verdict {
  var results = List<Text>()
  for tried in comparisons {
    match tried.method.statistics {
      :unknown(gap) => return :unchecked(gap)
      :within(_) if tried.fits_statistic => return :consistent
      :within(range) =>
        results.push("{statistic_range(range, statistic.value.figure)} by {tried.method.name}")
    }
  }

  opening = if statistic.kind is :t { "Leaving the sign aside, we" } else { "We" }
  query(
    effect,
    "{statistic.headline()} from the reported {design.source()}",
    "{opening} obtain {results.join(", or ")}",
    "these figures, and say if another test was used",
  )
}
