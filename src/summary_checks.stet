// Checks a sample's mean, spread and percentage against its size, in exact arithmetic.
import big { Integer }
import ./averages { can_add_up_to, counts_behind, totals_behind }
import ./deviations { Sample, scatter_of, scatters_behind }
import ./exact { Span, Whole, decimal_text, floor_div }
import ./figure { Figure, Rounding }
import ./finding { Finding, Verdict, query }
import ./spread { Spread }
import ./summary { PositiveCount, Summary, WholeAnswers }
import ./summary_rules

pub fn check_summary(summary: Summary, rounding: Rounding) -> List<Finding> {
  claim summary_rules.accounts_for(result, summary, rounding)

  // Without a sample size, nothing is queried.
  claim if summary.size is none {
    every found in result { found.verdict is :unchecked(:no_sample_size) }
  }

  var findings = List<Finding>()
  if summary.mean is some(mean) {
    verdict = check_mean(summary, mean, rounding)
    findings.push(Finding { subject: :mean, figure: "M = {mean}", verdict })
  }

  if summary.spread is some(spread) {
    verdict = check_spread(summary, spread, rounding)
    findings.push(Finding { subject: :spread, figure: spread.row_text(summary.size), verdict })
  }

  if summary.percent is some(percent) {
    verdict = check_percent(summary, percent, rounding)
    findings.push(Finding { subject: :percent, figure: "{percent}%", verdict })
  }

  findings
}

fn check_mean(summary: Summary, mean: Figure, rounding: Rounding) -> Verdict {
  claim summary_rules.suits_mean(result, summary, mean, rounding)

  size = summary.size else return :unchecked(:no_sample_size)
  answers = summary.answers else return :unchecked(:not_whole)
  count = answer_count(size, answers)
  if not totals_behind(mean, count, answers.scale, rounding).is_empty() { return :consistent }

  nearest = nearest_attainable(mean, 1, count, answers.scale.map(scale => scale.totals(count)))
  query(
    :none_seen,
    "M = {mean} from {describe_sample(size, answers)}",
    "The nearest attainable mean is {nearest.join(" or ")}",
    "the mean and the number of answers behind it",
  )
}

fn check_spread(summary: Summary, spread: Spread, rounding: Rounding) -> Verdict {
  claim summary_rules.suits_spread(result, summary, spread, rounding)

  size = summary.size else return :unchecked(:no_sample_size)
  answers = summary.answers else return :unchecked(:not_whole)
  mean = summary.mean else return :unchecked(:no_mean)
  if size < 2 { return :unchecked(:too_few_cases) }

  prove every scores: List<Int> {
    if scores.size == size
        and every score in scores { can_add_up_to(score, answers.items, answers.scale) } {
      can_add_up_to(scores.sum(), size * answers.items, answers.scale)
    }
  }

  totals = totals_behind(mean, answer_count(size, answers), answers.scale, rounding)
  if totals.is_empty() { return :unchecked(:mean_queried) }

  allowed = answers.scale.map(scale => scale.totals(Integer.from_int(answers.items)))
  scatters = scatters_behind(spread, size, answers.items, rounding)
  sample = Sample { size, totals, allowed }
  if sample.may_have(scatters) { return :consistent }

  query(
    :none_seen,
    "{spread} from {describe_sample(size, answers)}",
    "We found no such answers with both M = {mean} and that {spread.kind.full_name}",
    "the {spread.kind.field.title} and how it was calculated",
  )
}

fn check_percent(summary: Summary, percent: Figure, rounding: Rounding) -> Verdict {
  claim summary_rules.suits_percent(result, summary, percent, rounding)

  size = summary.size else return :unchecked(:no_sample_size)
  if not counts_behind(percent, size, summary.count, rounding).is_empty() { return :consistent }

  query(
    :none_seen,
    "{percent}% from n = {size}",
    describe_percentages(percent, summary.count, size),
    "the percentage and the number of cases behind it",
  )
}

fn answer_count(size: PositiveCount, answers: WholeAnswers) -> Integer {
  Integer.from_int(size).mul_int(answers.items)
}

fn describe_sample(size: Int, answers: WholeAnswers) -> Text {
  items = if answers.items == 1 { "" } else { " to {answers.items} items" }
  scale = if answers.scale is some(ends) {
    " on a scale of {ends.lowest} to {ends.highest}"
  } else {
    ""
  }

  "n = {size}, with whole-number answers{items}{scale}"
}

fn describe_percentages(percent: Figure, stated_count: Int?, size: PositiveCount) -> Text {
  everyone = Integer.from_int(size)
  count = stated_count else {
    nearest = nearest_attainable(percent, 100, everyone, Span.of(0, size))
    return "The nearest attainable percentage is {nearest.join("% or ")}%"
  }

  if count > size { return "The stated count, {count}, is larger than n" }
  share = decimal_text(Integer.from_int(count).mul_int(100), everyone, percent.places)
  "The stated count, {count}, gives {share}%"
}

// Prints the multiples of `factor / count` on either side of a figure, to its own precision. If the
// figure lies beyond the allowed multiples, only the one at that end is near it.
fn nearest_attainable(
  figure: Figure,
  factor: PositiveCount,
  count: Integer,
  allowed: Span?,
) -> List<Text> {
  proved require count.value() > 0

  below = floor_div(figure.numerator.mul(count), figure.denominator.mul_int(factor))
  var nearest = [below, below.add_int(1)].map(multiple => {
    within = if allowed is some(span) { span.nearest_to(multiple) } else { multiple }
    decimal_text(within.mul_int(factor), count, figure.places)
  })

  nearest.dedup()
  nearest
}
