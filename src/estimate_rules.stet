// The verdicts that an estimate has to get. Only claims use these.
import ./design { Design }
import ./estimate { Estimate }
import ./exact { Pair, is_wholly_below }
import ./figure { Figure, Rounding }
import ./finding { Finding, Subject, Verdict }
import ./hypothesis { Test }
import ./summary { Summary }

pub spec fn estimate_subjects(test: Test) -> [Subject] {
  Subject.estimate.only_if(test.estimate is not none)
    + Subject.interval.only_if(test.estimate is some(estimate) and estimate.interval is not none)
}

// Whether a finding on an estimate or an interval shows that figure, and has a verdict that suits
// it.
pub spec fn is_right(found: Finding, test: Test, rounding: Rounding) -> Bool {
  match found.subject {
    :estimate => test.estimate is some(estimate)
      and found.figure == "{estimate}"
      and suits_estimate(found.verdict, test.design, estimate, rounding)
      and if test.form is some(:paired) { suits_pairs(found.verdict, test.design, estimate) }
    :interval => test.estimate is some(estimate)
      and estimate.interval is some(interval)
      and found.figure == "{interval}"
      and if test.form is some(:paired) and test.design is :groups(_) {
        found.verdict is :unchecked(_)
      }
    else => true
  }
}

pub spec fn suits_estimate(
  verdict: Verdict,
  design: Design,
  estimate: Estimate,
  rounding: Rounding,
) -> Bool {
  if design is :unstated {
    return verdict is :unchecked(:no_data)
      or (verdict is :inconsistent(_) and not may_be_inside(estimate, rounding))
  }

  if estimate.measure is :difference and not design.lacks_a_size() and design is :groups([a, b]) {
    is_attainable =
      may_differ_by(estimate.value, a, b, rounding) or may_differ_by(estimate.value, b, a, rounding)
    return if is_attainable { verdict is :consistent }
  }

  true
}

// Summaries don't say which cases were matched. So they never settle a matched odds ratio, and
// can't contradict any estimate if some cases have no partner.
pub spec fn suits_pairs(verdict: Verdict, design: Design, estimate: Estimate) -> Bool {
  :groups([a, b]) = design else return true
  if estimate.measure is :odds_ratio { return verdict is :unchecked(_) }
  if a.size != b.size { verdict is not :inconsistent(_) }
}

// Whether some true value of an estimate may be at or above its interval's lower end, and some at
// or below the upper.
pub spec fn may_be_inside(estimate: Estimate, rounding: Rounding) -> Bool {
  interval = estimate.interval else return true
  may_be_in_order(interval.low, estimate.value, rounding)
    and may_be_in_order(estimate.value, interval.high, rounding)
}

pub spec fn may_be_in_order(first: Figure, second: Figure, rounding: Rounding) -> Bool {
  any pair: Pair {
    pair.x <= pair.y and stand_for(first, second, pair, rounding)
  }
}

// Whether some true means give this difference.
pub spec fn may_differ_by(difference: Figure, a: Summary, b: Summary, rounding: Rounding) -> Bool {
  a.mean is some(first)
    and b.mean is some(second)
    and may_be_apart_by(difference, first, second, rounding)
}

pub spec fn may_be_apart_by(
  difference: Figure,
  first: Figure,
  second: Figure,
  rounding: Rounding,
) -> Bool {
  any pair: Pair {
    stand_for(first, second, pair, rounding)
      and difference.stands_for(pair.x - pair.y, pair.divisor, rounding)
  }
}

pub spec fn stand_for(first: Figure, second: Figure, pair: Pair, rounding: Rounding) -> Bool {
  first.stands_for(pair.x, pair.divisor, rounding)
    and second.stands_for(pair.y, pair.divisor, rounding)
}

pub proof fn order_is_never_missed(first: Figure, second: Figure, rounding: Rounding) {
  claim if second.values(rounding).is_below(first.values(rounding)) {
    not may_be_in_order(first, second, rounding)
  }

  prove every pair: Pair {
    if second.values(rounding).is_below(first.values(rounding))
        and stand_for(first, second, pair, rounding) {
      pair.y < pair.x
    }
  } by {
    has_same_values(first, pair.x, pair.divisor, rounding)
    has_same_values(second, pair.y, pair.divisor, rounding)
    is_wholly_below(second.values(rounding), first.values(rounding), Pair {
      ..pair,
      x: pair.y,
      y: pair.x,
    })
  }
}

pub proof fn has_same_values(figure: Figure, total: Int, count: Int, rounding: Rounding) {
  claim figure.values(rounding).denominator.value() > 0
  claim figure.values(rounding).has(total, count) == figure.stands_for(total, count, rounding)
}
