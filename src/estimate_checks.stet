// Checks an estimate and its confidence interval.
import ./confidence_checks { Order, check_interval }
import ./design { Design }
import ./estimate { ConfidenceInterval, Estimate }
import ./figure { Rounding }
import ./finding { Finding, Gap, Subject, Verdict, query }
import ./hypothesis { Test }
import ./methods { ratio_of }
import ./printing { exact_range }

pub spec fn estimate_subjects(test: Test) -> [Subject] {
  Subject.estimate.only_if(test.estimate is not none)
    + Subject.interval.only_if(test.estimate is some(estimate) and estimate.interval is not none)
}

pub fn check_estimate(test: Test, rounding: Rounding) -> List<Finding> {
  claim result.map(found => found.subject) == estimate_subjects(test)

  estimate = test.estimate else return []
  verdict = check_value(test, estimate, rounding) catch gap { :unchecked(gap) }
  var findings: List<Finding> = [Finding { subject: :estimate, figure: "{estimate}", verdict }]
  if estimate.interval is some(interval) {
    on_ends = check_ends(test, estimate, interval, rounding) catch gap { :unchecked(gap) }
    findings.push(Finding { subject: :interval, figure: "{interval}", verdict: on_ends })
  }

  findings
}

fn check_value(test: Test, estimate: Estimate, rounding: Rounding) -> Verdict {
  if test.design is :unstated { return check_inside(estimate, rounding) }

  sizes = test.design.sizes() else fail Gap.no_sample_size
  given = recompute(estimate, test.design, rounding)
  reversed = recompute(estimate, test.design.reversed(), rounding)
  if given.fits or reversed.fits { return :consistent }

  // The complete pairs have means of their own.
  if estimate.measure is :difference and test.form is some(:paired) and sizes.min() != sizes.max() {
    fail Gap.unequal_pairs
  }

  query(
    :none_seen,
    "{estimate} from the reported {test.design.source()}",
    "We obtain {given.text}, or {reversed.text} with the groups reversed",
    "the estimate, and say if it was adjusted",
  )
}

fn check_ends(
  test: Test,
  estimate: Estimate,
  interval: ConfidenceInterval,
  rounding: Rounding,
) -> Verdict {
  if test.design is :unstated { fail Gap.no_data }
  if test.design.sizes() is none { fail Gap.no_sample_size }

  // If the estimate fits in just one order, that's the one that the authors used.
  fits =
    [test.design, test.design.reversed()].map(design => recompute(estimate, design, rounding).fits)
  orders: List<Order> = match fits {
    [true, false] => [:given]
    [false, true] => [:reversed]
    else => Order.all
  }

  check_interval(test, estimate.measure, interval, orders, rounding)
}

// What two groups give in one order, and whether that explains the estimate.
data Recomputed { text: Text, fits: Bool }

fn recompute(estimate: Estimate, design: Design, rounding: Rounding) -> Recomputed {
  values = estimate.value.values(rounding)
  if estimate.measure is not :difference {
    ratio = ratio_of(estimate.measure, design, rounding)
    return Recomputed {
      text: exact_range(ratio.range(), estimate.value),
      fits: ratio.reaches(values),
    }
  }

  :groups([a, b]) = design else panic("diff is only read with two groups")
  (some(first), some(second)) = (a.mean, b.mean) else fail Gap.no_mean
  differences = first.values(rounding).minus(second.values(rounding))
  Recomputed { text: exact_range(differences, estimate.value), fits: differences.meets(values) }
}

// With nothing to recompute it from, an estimate can only be held to its own interval.
fn check_inside(estimate: Estimate, rounding: Rounding) -> Verdict {
  interval = estimate.interval else return :unchecked(:no_data)
  values = estimate.value.values(rounding)
  is_outside = values.is_below(interval.low.values(rounding))
    or interval.high.values(rounding).is_below(values)
  if not is_outside { return :unchecked(:no_data) }

  query(
    :may_change,
    "{estimate} from {interval}",
    "It lies outside that interval",
    "the estimate and the interval",
  )
}
