// Checks a sample's mean, deviation and percentage against its size, in exact arithmetic.
import big { Integer }
import ./averages { can_add_up_to, counts_behind, totals_behind }
import ./deviations { Sample, scatter_of, scatters_behind }
import ./exact { Span, Whole, decimal_text, floor_div }
import ./figure { Figure, Rounding }
import ./finding { Finding, Verdict, query }
import ./summary { PositiveCount, Summary, WholeAnswers }

pub fn check_summary(summary: Summary, rounding: Rounding) -> List<Finding> {
  // Without a sample size, nothing is queried.
  claim if summary.size is none {
    every found in result { found.verdict is :unchecked(:no_sample_size) }
  }

  var findings = List<Finding>()
  if summary.mean is some(mean) {
    verdict = check_mean(summary, mean, rounding)
    findings.push(Finding { subject: :mean, figure: "M = {mean}", verdict })
  }

  if summary.deviation is some(deviation) {
    verdict = check_deviation(summary, deviation, rounding)
    findings.push(Finding { subject: :deviation, figure: "SD = {deviation}", verdict })
  }

  if summary.percent is some(percent) {
    verdict = check_percent(summary, percent, rounding)
    findings.push(Finding { subject: :percent, figure: "{percent}%", verdict })
  }

  findings
}

fn check_mean(summary: Summary, mean: Figure, rounding: Rounding) -> Verdict {
  // A mean of whole answers passes if some total gives it, and is queried if none does.
  claim if summary.size is some(n) and summary.answers is some(whole) {
    is_attainable = any total: Whole {
      mean.stands_for(total.value, n * whole.items, rounding)
        and can_add_up_to(total.value, n * whole.items, whole.scale)
    }

    if is_attainable { result is :consistent } else { result is :inconsistent(_) }
  } else {
    result is :unchecked(_)
  }

  size = summary.size else return :unchecked(:no_sample_size)
  answers = summary.answers else return :unchecked(:not_whole)
  count = answer_count(size, answers)
  if not totals_behind(mean, count, answers.scale, rounding).is_empty() { return :consistent }

  nearest = nearest_attainable(mean, 1, count, answers.scale.map(scale => scale.totals(count)))
  query(
    :none_seen,
    "M = {mean} from {describe_sample(size, answers)}",
    "The nearest attainable mean is {nearest.join(" or ")}",
    "the mean and the number of answers behind it",
  )
}

fn check_deviation(summary: Summary, deviation: Figure, rounding: Rounding) -> Verdict {
  // A deviation is never queried if real answers give it, along with the mean. Each of these scores
  // is the sum of one person's answers.
  claim if summary.size is some(n) and summary.answers is some(whole) and summary.mean is some(m) {
    divisor = (n - 1) * n * whole.items * whole.items
    every scores: List<Int> {
      is_described = scores.size == n
        and every score in scores { can_add_up_to(score, whole.items, whole.scale) }
        and m.stands_for(scores.sum(), n * whole.items, rounding)
        and deviation.values(rounding).has_root_of(scatter_of(scores), divisor)
      if is_described { result is not :inconsistent(_) }
    }
  }

  size = summary.size else return :unchecked(:no_sample_size)
  answers = summary.answers else return :unchecked(:not_whole)
  mean = summary.mean else return :unchecked(:no_mean)
  if size < 2 { return :unchecked(:too_few_cases) }

  totals = totals_behind(mean, answer_count(size, answers), answers.scale, rounding)
  if totals.is_empty() { return :unchecked(:mean_queried) }

  allowed = answers.scale.map(scale => scale.totals(Integer.from_int(answers.items)))
  scatters = scatters_behind(deviation, size, answers.items, rounding)
  sample = Sample { size, totals, allowed }
  prove every scores: List<Int> {
    if scores.size == size
        and every score in scores { can_add_up_to(score, answers.items, answers.scale) } {
      can_add_up_to(scores.sum(), size * answers.items, answers.scale)
    }
  } by {
    sums_stay_on_scale(scores, answers)
  }

  if sample.may_have(scatters) { return :consistent }

  query(
    :none_seen,
    "SD = {deviation} from {describe_sample(size, answers)}",
    "We found no such answers with both M = {mean} and that sample standard deviation",
    "the SD and how it was calculated",
  )
}

proof fn sums_stay_on_scale(scores: [Int], answers: WholeAnswers) {
  require every score in scores { can_add_up_to(score, answers.items, answers.scale) }
  claim can_add_up_to(scores.sum(), scores.size * answers.items, answers.scale)
}

fn check_percent(summary: Summary, percent: Figure, rounding: Rounding) -> Verdict {
  // A percentage passes if some number of the cases gives it, which has to be the stated number if
  // there is one. Otherwise it's queried.
  claim if summary.size is some(n) {
    is_attainable = any cases: Whole {
      0 <= cases.value <= n
        and percent.stands_for(100 * cases.value, n, rounding)
        and if summary.count is some(stated) { cases.value == stated }
    }

    if is_attainable { result is :consistent } else { result is :inconsistent(_) }
  }

  size = summary.size else return :unchecked(:no_sample_size)
  if not counts_behind(percent, size, summary.count, rounding).is_empty() { return :consistent }

  query(
    :none_seen,
    "{percent}% from n = {size}",
    describe_percentages(percent, summary.count, size),
    "the percentage and the number of cases behind it",
  )
}

fn answer_count(size: PositiveCount, answers: WholeAnswers) -> Integer {
  Integer.from_int(size).mul_int(answers.items)
}

fn describe_sample(size: Int, answers: WholeAnswers) -> Text {
  items = if answers.items == 1 { "" } else { " to {answers.items} items" }
  scale = if answers.scale is some(ends) {
    " on a scale of {ends.lowest} to {ends.highest}"
  } else {
    ""
  }

  "n = {size}, with whole-number answers{items}{scale}"
}

fn describe_percentages(percent: Figure, stated_count: Int?, size: PositiveCount) -> Text {
  everyone = Integer.from_int(size)
  count = stated_count else {
    nearest = nearest_attainable(percent, 100, everyone, Span.of(0, size))
    return "The nearest attainable percentage is {nearest.join("% or ")}%"
  }

  if count > size { return "The stated count, {count}, is larger than n" }
  share = decimal_text(Integer.from_int(count).mul_int(100), everyone, percent.places)
  "The stated count, {count}, gives {share}%"
}

// Prints the multiples of `factor / count` on either side of a figure, to its own precision. If the
// figure lies beyond the allowed multiples, only the one at that end is near it.
fn nearest_attainable(
  figure: Figure,
  factor: PositiveCount,
  count: Integer,
  allowed: Span?,
) -> List<Text> {
  proved require count.value() > 0

  below = floor_div(figure.numerator.mul(count), figure.denominator.mul_int(factor))
  var nearest = [below, below.add_int(1)].map(multiple => {
    within = if allowed is some(span) { span.nearest_to(multiple) } else { multiple }
    decimal_text(within.mul_int(factor), count, figure.places)
  })

  nearest.dedup()
  nearest
}
