// Checks an estimate and its confidence interval.
import ./confidence_checks { Order, check_interval }
import ./design { Design }
import ./estimate { ConfidenceInterval, Estimate }
import ./estimate_rules {
  estimate_subjects, has_same_values, is_right, may_be_apart_by, may_be_inside, may_differ_by,
  stand_for, suits_estimate, suits_pairs,
}
import ./exact { Pair, has_each_difference, is_wholly_below }
import ./figure { Figure, Rounding }
import ./finding { Finding, Gap, Verdict, query }
import ./hypothesis { Test }
import ./methods { ratio_of }
import ./outcomes { Outcome }
import ./pairs { has_unequal_pairs, needs_correlation }
import ./printing { exact_range }

pub fn check_estimate(test: Test, rounding: Rounding) -> List<Finding> {
  claim result.map(found => found.subject) == estimate_subjects(test)
  claim every found in result { is_right(found, test, rounding) }
  claim if test.design.lacks_a_size() {
    every found in result { found.verdict is :unchecked(:no_sample_size) }
  }

  estimate = test.estimate else return []
  verdict = check_value(test, estimate, rounding) catch gap { :unchecked(gap) }
  var findings: List<Finding> = [Finding { subject: :estimate, figure: "{estimate}", verdict }]
  if estimate.interval is some(interval) {
    on_ends = check_ends(test, estimate, interval, rounding) catch gap { :unchecked(gap) }
    findings.push(Finding { subject: :interval, figure: "{interval}", verdict: on_ends })
  }

  findings
}

fn check_value(test: Test, estimate: Estimate, rounding: Rounding) -> Verdict {
  claim if succeeds { suits_estimate(result, test.design, estimate, rounding) }
  claim if succeeds and test.form is some(:paired) { suits_pairs(result, test.design, estimate) }

  if test.design is :unstated { return check_inside(estimate, rounding) }

  if test.design.sizes() is none { fail Gap.no_sample_size }
  if needs_correlation(test, estimate.measure, :value) { fail Gap.no_correlation }

  given = recompute(estimate, test.design, rounding)
  reversed = recompute(estimate, test.design.reversed(), rounding)
  if given.fits or reversed.fits { return :consistent }
  if has_unequal_pairs(test) { fail Gap.unequal_pairs }

  query(
    :none_seen,
    "{estimate} from the reported {test.design.source()}",
    "We obtain {given.text}, or {reversed.text} with the groups reversed",
    "the estimate, and say if it was adjusted",
  )
}

fn check_ends(
  test: Test,
  estimate: Estimate,
  interval: ConfidenceInterval,
  rounding: Rounding,
) -> Verdict {
  claim if test.form is some(:paired) and test.design is :groups(_) { fails }

  if test.design is :unstated { fail Gap.no_data }
  if test.design.sizes() is none { fail Gap.no_sample_size }
  if needs_correlation(test, estimate.measure, :interval) { fail Gap.no_correlation }

  // If the estimate fits in just one order, that's the one that the authors used.
  fits =
    [test.design, test.design.reversed()].map(design => recompute(estimate, design, rounding).fits)
  orders: List<Order> = match fits {
    [true, false] => [:given]
    [false, true] => [:reversed]
    else => Order.all
  }

  check_interval(test, estimate.measure, interval, orders, rounding)
}

// What two groups give in one order, and whether that explains the estimate.
data Recomputed { text: Text, fits: Bool }

fn recompute(estimate: Estimate, design: Design, rounding: Rounding) -> Recomputed {
  claim if estimate.measure is :difference
      and design is :groups([a, b])
      and may_differ_by(estimate.value, a, b, rounding) {
    succeeds and result.fits
  }

  claim if succeeds and design is :groups(groups) {
    Outcome.of(estimate.measure).is_given_by_all(groups)
  }

  if estimate.measure is not :difference {
    ratio = ratio_of(estimate.measure, design, rounding)
    return Recomputed {
      text: exact_range(ratio.range(), estimate.value),
      fits: ratio.reaches(estimate.value.values(rounding)),
    }
  }

  :groups([a, b]) = design else panic("diff is only read with two groups")
  (some(first), some(second)) = (a.mean, b.mean) else fail Gap.no_mean
  subtract(estimate.value, first, second, rounding)
}

fn subtract(difference: Figure, first: Figure, second: Figure, rounding: Rounding) -> Recomputed {
  claim if may_be_apart_by(difference, first, second, rounding) { result.fits }

  (a, b, reported) = (first.values(rounding), second.values(rounding), difference.values(rounding))
  found = a.minus(b)
  fits = found.meets(reported)
  prove every pair: Pair {
    if stand_for(first, second, pair, rounding)
        and difference.stands_for(pair.x - pair.y, pair.divisor, rounding) {
      fits
    }
  } by {
    has_same_values(first, pair.x, pair.divisor, rounding)
    has_same_values(second, pair.y, pair.divisor, rounding)
    has_same_values(difference, pair.x - pair.y, pair.divisor, rounding)
    has_each_difference(a, b, pair)
    is_wholly_below(found, reported, Pair { ..pair, x: pair.x - pair.y, y: pair.x - pair.y })
    is_wholly_below(reported, found, Pair { ..pair, x: pair.x - pair.y, y: pair.x - pair.y })
  }

  Recomputed { text: exact_range(found, difference), fits }
}

// With nothing to recompute it from, an estimate can only be held to its own interval.
fn check_inside(estimate: Estimate, rounding: Rounding) -> Verdict {
  claim result is :unchecked(:no_data)
    or (result is :inconsistent(_) and not may_be_inside(estimate, rounding))

  interval = estimate.interval else return :unchecked(:no_data)
  values = estimate.value.values(rounding)
  proof estimate_rules.order_is_never_missed(interval.low, estimate.value, rounding)
  proof estimate_rules.order_is_never_missed(estimate.value, interval.high, rounding)
  is_outside = values.is_below(interval.low.values(rounding))
    or interval.high.values(rounding).is_below(values)
  if not is_outside { return :unchecked(:no_data) }

  query(
    :may_change,
    "{estimate} from {interval}",
    "It lies outside that interval",
    "the estimate and the interval",
  )
}
