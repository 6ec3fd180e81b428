// The verdicts that a summary's figures have to get. Only claims use these.
import ./averages { can_add_up_to }
import ./deviations { scatter_of }
import ./exact { Whole }
import ./figure { Figure, Rounding }
import ./finding { Finding, Subject, Verdict }
import ./summary { Summary }

// Whether each of a summary's figures has one finding, with its own text and its own verdict.
pub spec fn accounts_for(findings: [Finding], summary: Summary, rounding: Rounding) -> Bool {
  subjects = Subject.mean.only_if(summary.mean is not none)
    + Subject.deviation.only_if(summary.deviation is not none)
    + Subject.percent.only_if(summary.percent is not none)
  findings.map(found => found.subject) == subjects
    and every found in findings { is_right(found, summary, rounding) }
}

spec fn is_right(found: Finding, summary: Summary, rounding: Rounding) -> Bool {
  match found.subject {
    :mean => summary.mean is some(mean)
      and found.figure == "M = {mean.printed}"
      and suits_mean(found.verdict, summary, mean, rounding)
    :deviation => summary.deviation is some(deviation)
      and found.figure == "SD = {deviation.printed}"
      and suits_deviation(found.verdict, summary, deviation, rounding)
    :percent => summary.percent is some(percent)
      and found.figure == "{percent.printed}%"
      and suits_percent(found.verdict, summary, percent, rounding)
    else => false
  }
}

// A mean of whole answers passes if some total gives it, and is queried if none does.
pub spec fn suits_mean(
  verdict: Verdict,
  summary: Summary,
  mean: Figure,
  rounding: Rounding,
) -> Bool {
  n = summary.size else return verdict is :unchecked(:no_sample_size)
  whole = summary.answers else return verdict is :unchecked(:not_whole)
  is_attainable = any total: Whole {
    mean.stands_for(total.value, n * whole.items, rounding)
      and can_add_up_to(total.value, n * whole.items, whole.scale)
  }

  if is_attainable { verdict is :consistent } else { verdict is :inconsistent(_) }
}

// A deviation passes if real answers give it, along with the mean. Each of these scores is the sum
// of one person's answers.
pub spec fn suits_deviation(
  verdict: Verdict,
  summary: Summary,
  deviation: Figure,
  rounding: Rounding,
) -> Bool {
  n = summary.size else return verdict is :unchecked(:no_sample_size)
  whole = summary.answers else return verdict is :unchecked(:not_whole)
  mean = summary.mean else return verdict is :unchecked(:no_mean)
  divisor = (n - 1) * n * whole.items * whole.items
  every scores: List<Int> {
    is_described = scores.size == n
      and every score in scores { can_add_up_to(score, whole.items, whole.scale) }
      and mean.stands_for(scores.sum(), n * whole.items, rounding)
      and deviation.stands_for_root_of(scatter_of(scores), divisor, rounding)
    if is_described { verdict is :consistent }
  }
}

// A percentage passes if some number of the cases gives it, which has to be the stated number if
// there is one. Otherwise it's queried.
pub spec fn suits_percent(
  verdict: Verdict,
  summary: Summary,
  percent: Figure,
  rounding: Rounding,
) -> Bool {
  n = summary.size else return verdict is :unchecked(:no_sample_size)
  is_attainable = any cases: Whole {
    0 <= cases.value <= n
      and percent.stands_for(100 * cases.value, n, rounding)
      and if summary.count is some(stated) { cases.value == stated }
  }

  if is_attainable { verdict is :consistent } else { verdict is :inconsistent(_) }
}
