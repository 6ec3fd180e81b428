// Sends each figure on a test's line to its own check, and lists the findings in the record's
// order: N, the degrees of freedom and the statistic, the estimate and its interval, and then p and
// ns. Those last two are held to the statistic, or if there's none, to the groups, table or
// interval.
import ./estimate_checks { check_estimate }
import ./estimate_rules
import ./finding { Finding, Verdict }
import ./hypothesis { Test }
import ./hypothesis_rules { accounts_for, p_subjects }
import ./lone_p { check_lone_p }
import ./p_checks { check_p }
import ./significance { Policy }
import ./stated { Stated }
import ./statistic_checks { check_statistic }
import ./total_checks { check_total }

pub fn check_test(test: Test, general: Policy) -> List<Finding> {
  claim accounts_for(result, test)
  claim every found in result { estimate_rules.is_right(found, test, general.rounding) }

  policy = Policy { ..general, alpha: test.alpha else general.alpha }
  findings = check_result(test, policy)
  total = test.total else return findings
  verdict = check_total(test, total, policy)
  [Finding { subject: :total, figure: "N = {total}", verdict }] + findings
}

fn check_result(test: Test, policy: Policy) -> List<Finding> {
  on_estimate = check_estimate(test, policy.rounding)
  statistic = test.statistic
    else return on_estimate + check_p_values(test, policy, p => check_lone_p(test, p, policy))
  (on_statistic, bases) = check_statistic(test, statistic, policy)
  on_statistic + on_estimate + check_p_values(test, policy, p => check_p(test, p, bases, policy))
}

fn check_p_values(test: Test, policy: Policy, check: fn(Stated) -> Verdict) -> List<Finding> {
  claim result.map(found => found.subject) == p_subjects(test)
  claim every found in result {
    (found.subject is :p and test.p is some(p) and found.verdict == check(p))
      or (found.subject is :ns and found.verdict == check(policy.alpha.not_reached()))
  }

  var findings = List<Finding>()
  if test.p is some(p) {
    findings.push(Finding { subject: :p, figure: "p {p}", verdict: check(p) })
  }

  if test.is_marked_ns {
    findings.push(Finding {
      subject: :ns,
      figure: "ns",
      verdict: check(policy.alpha.not_reached()),
    })
  }

  findings
}
