// The findings that a test's figures have to get. Only claims use these.
import ./estimate_rules { estimate_subjects }
import ./finding { Finding, Subject }
import ./hypothesis { Test }

// Whether each of a test's figures has one finding, and a missing size is held against none.
pub spec fn accounts_for(findings: [Finding], test: Test) -> Bool {
  subjects = findings.map(found => found.subject)
  if test.design.lacks_a_size() {
    return subjects == subjects_of(test, false)
      and every found in findings { is_fair_without_a_size(found, test) }
  }

  // The degrees of freedom have their own finding, unless they're unchecked with the statistic.
  subjects == subjects_of(test, prints_df(test))
    or (subjects == subjects_of(test, false) and every found in findings {
      if found.subject is :statistic { found.verdict is :unchecked(_) }
    })
}

spec fn subjects_of(test: Test, with_df: Bool) -> [Subject] {
  Subject.total.only_if(test.total is not none)
    + Subject.df.only_if(with_df)
    + Subject.statistic.only_if(test.statistic is not none)
    + estimate_subjects(test)
    + p_subjects(test)
}

spec fn prints_df(test: Test) -> Bool {
  test.statistic is some(statistic) and statistic.df.size > 0
}

pub spec fn p_subjects(test: Test) -> [Subject] {
  Subject.p.only_if(test.p is not none) + Subject.ns.only_if(test.is_marked_ns)
}

// Only a p-value can be checked without a sample size, and that takes printed degrees of freedom.
spec fn is_fair_without_a_size(found: Finding, test: Test) -> Bool {
  match found.subject {
    :p | :ns if test.statistic is not none => (found.verdict is :unchecked(_)) != prints_df(test)
    else => found.verdict is :unchecked(:no_sample_size)
  }
}
