// Checks a confidence interval against the independent groups or the table that it's said to come
// from.
import ./confidence { Ends, intervals_for }
import ./estimate { ConfidenceInterval, Measure }
import ./figure { Rounding }
import ./finding { Verdict, query }
import ./hypothesis { Test }
import ./printing { statistic_range }
import ./significance { Conclusion, impact }

// The order in which the authors may have compared two groups.
pub type Order = given | reversed

// Fails with the Gap that leaves the interval unchecked.
pub fn check_interval(
  test: Test,
  measure: Measure,
  reported: ConfidenceInterval,
  orders: [Order],
  rounding: Rounding,
) -> Verdict {
  require orders.size > 0

  (low, high) = (reported.low.interval(rounding), reported.high.interval(rounding))
  var shown = List<Ends>(), results = List<Text>()
  for order in orders {
    design = if order is :given { test.design } else { test.design.reversed() }
    intervals = intervals_for(test.form, design, measure, reported.alpha, rounding)
    if intervals.any(ends => ends.low.meets(low) and ends.high.meets(high)) { return :consistent }

    for ends in intervals.shown {
      note = if order is :reversed and orders.size > 1 { " with the groups reversed" } else { "" }
      results.push("{describe(ends, reported)}{note}")
      shown.push(ends)
    }
  }

  query(
    impact(reported.conclusion(measure, rounding), conclusion_from(shown, measure)),
    "{reported} from the reported {test.design.source()}",
    "We obtain {results.join(", or ")}",
    "the interval, and say how it was calculated",
  )
}

fn describe(ends: Ends, reported: ConfidenceInterval) -> Text {
  (low, high) = (statistic_range(ends.low, reported.low), statistic_range(ends.high, reported.high))
  "{low} for the lower end and {high} for the upper by {ends.method}"
}

// Whether all these intervals exclude the null value, or all include it.
fn conclusion_from(intervals: [Ends], measure: Measure) -> Conclusion {
  null = F64(measure.null_value)
  if intervals.all(ends => null < ends.low.low or ends.high.high < null) { return :significant }
  if intervals.all(ends => ends.low.high < null < ends.high.low) {
    :not_significant
  } else {
    :unclear
  }
}
