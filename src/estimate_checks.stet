// Checks an estimate and its confidence interval.
import ./estimate { ConfidenceInterval, Estimate }
import ./figure { Rounding }
import ./finding { Finding, Subject, Verdict, query }
import ./hypothesis { Test }

pub spec fn estimate_subjects(test: Test) -> [Subject] {
  Subject.estimate.only_if(test.estimate is not none)
    + Subject.interval.only_if(test.estimate is some(estimate) and estimate.interval is not none)
}

pub fn check_estimate(test: Test, rounding: Rounding) -> List<Finding> {
  claim result.map(found => found.subject) == estimate_subjects(test)

  estimate = test.estimate else return []
  verdict = check_inside(estimate, rounding)
  var findings: List<Finding> = [Finding { subject: :estimate, figure: "{estimate}", verdict }]
  if estimate.interval is some(interval) {
    findings.push(Finding {
      subject: :interval,
      figure: "{interval}",
      verdict: :unchecked(:no_data),
    })
  }

  findings
}

// With nothing to recompute it from, an estimate can only be held to its own interval.
fn check_inside(estimate: Estimate, rounding: Rounding) -> Verdict {
  interval = estimate.interval else return :unchecked(:no_data)
  values = estimate.value.values(rounding)
  is_outside = values.is_below(interval.low.values(rounding))
    or interval.high.values(rounding).is_below(values)
  if not is_outside { return :unchecked(:no_data) }

  query(
    :may_change,
    "{estimate} from {interval}",
    "It lies outside that interval",
    "the estimate and the interval",
  )
}
