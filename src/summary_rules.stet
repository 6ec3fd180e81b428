// The verdicts that a summary's figures have to get. Only claims use these.
import ./averages { can_add_up_to }
import ./deviations { scatter_of }
import ./exact { Whole }
import ./figure { Figure, Rounding }
import ./finding { Finding, Subject, Verdict }
import ./spread { Spread }
import ./summary { Summary }

// Whether each of a summary's figures has one finding, with its own text and its own verdict.
pub spec fn accounts_for(findings: [Finding], summary: Summary, rounding: Rounding) -> Bool {
  subjects = Subject.mean.only_if(summary.mean is not none)
    + Subject.spread.only_if(summary.spread is not none)
    + Subject.percent.only_if(summary.percent is not none)
  findings.map(found => found.subject) == subjects
    and every found in findings { is_right(found, summary, rounding) }
}

spec fn is_right(found: Finding, summary: Summary, rounding: Rounding) -> Bool {
  match found.subject {
    :mean => summary.mean is some(mean)
      and found.figure == "M = {mean.printed}"
      and suits_mean(found.verdict, summary, mean, rounding)
    :spread => summary.spread is some(spread)
      and shows_spread(found.figure, summary, spread)
      and suits_spread(found.verdict, summary, spread, rounding)
    :percent => summary.percent is some(percent)
      and found.figure == "{percent.printed}%"
      and suits_percent(found.verdict, summary, percent, rounding)
    else => false
  }
}

// A standard error has an SD beside it exactly when there's a sample size.
spec fn shows_spread(text: Str, summary: Summary, spread: Spread) -> Bool {
  printed = spread.figure.printed
  match spread.kind {
    :deviation => text == "SD = {printed}"
    :standard_error if summary.size is none => text == "SE = {printed}"
    :standard_error => text.starts_with("SE = {printed} (SD ")
  }
}

// A mean of whole answers passes if some total gives it, and is queried if none does.
pub spec fn suits_mean(
  verdict: Verdict,
  summary: Summary,
  mean: Figure,
  rounding: Rounding,
) -> Bool {
  n = summary.size else return verdict is :unchecked(:no_sample_size)
  whole = summary.answers else return verdict is :unchecked(:not_whole)
  is_attainable = any total: Whole {
    mean.stands_for(total.value, n * whole.items, rounding)
      and can_add_up_to(total.value, n * whole.items, whole.scale)
  }

  if is_attainable { verdict is :consistent } else { verdict is :inconsistent(_) }
}

// An SD or an SE passes if real answers give it, along with the mean. Each of these scores is the
// sum of one person's answers.
pub spec fn suits_spread(
  verdict: Verdict,
  summary: Summary,
  spread: Spread,
  rounding: Rounding,
) -> Bool {
  n = summary.size else return verdict is :unchecked(:no_sample_size)
  whole = summary.answers else return verdict is :unchecked(:not_whole)
  mean = summary.mean else return verdict is :unchecked(:no_mean)
  for_variance = (n - 1) * n * whole.items * whole.items
  divisor = if spread.kind is :standard_error { for_variance * n } else { for_variance }
  every scores: List<Int> {
    is_described = scores.size == n
      and every score in scores { can_add_up_to(score, whole.items, whole.scale) }
      and mean.stands_for(scores.sum(), n * whole.items, rounding)
      and spread.figure.stands_for_root_of(scatter_of(scores), divisor, rounding)
    if is_described { verdict is :consistent }
  }
}

// A percentage passes if some number of the cases gives it, which has to be the stated number if
// there is one. Otherwise it's queried.
pub spec fn suits_percent(
  verdict: Verdict,
  summary: Summary,
  percent: Figure,
  rounding: Rounding,
) -> Bool {
  n = summary.size else return verdict is :unchecked(:no_sample_size)
  is_attainable = any cases: Whole {
    0 <= cases.value <= n
      and percent.stands_for(100 * cases.value, n, rounding)
      and if summary.count is some(stated) { cases.value == stated }
  }

  if is_attainable { verdict is :consistent } else { verdict is :inconsistent(_) }
}
