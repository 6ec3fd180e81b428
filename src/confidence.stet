// The standard ways to compute a confidence interval from two independent groups, in the order that
// they're named.
import ./design { Design }
import ./estimate { Measure }
import ./figure { Figure, Rounding }
import ./finding { Gap }
import ./hypothesis { Form }
import ./interval { Interval }
import ./methods { Df, group_of, ratio_of }
import ./t_statistics { student_variance, welch_df, welch_variance }
import ./tails { Distribution }
import ./wald
import ./welch_rounding { Candidates }

// The range of each end by one method.
pub data Ends { method: Text, low: Interval, high: Interval }

// Fails with the Gap that leaves the interval unchecked.
pub fn intervals_for(
  form: Form?,
  design: Design,
  measure: Measure,
  alpha: Figure,
  rounding: Rounding,
) -> Candidates<Ends> {
  chance = Interval.around(alpha.float(), alpha.float())
  if measure is :difference { return t_intervals(form, design, chance, rounding) }

  (low, high) = wald.ends(ratio_of(measure, design, rounding), chance)
  Candidates { shown: [Ends { method: "the Wald method", low, high }] }
}

fn t_intervals(
  form: Form?,
  design: Design,
  alpha: Interval,
  rounding: Rounding,
) -> Candidates<Ends> {
  require form is not some(:paired)

  :groups([a, b]) = design else panic("diff is only read with two groups")
  sizes = design.sizes() else fail Gap.no_sample_size
  if sizes.has(1) { fail Gap.too_few_cases }

  (first, second) = (group_of(a, rounding), group_of(b, rounding))
  difference = first.mean.minus(second.mean)
  var found = Candidates<Ends> {}
  if form is not some(:welch) {
    margin = t_margin(Interval.of(sizes.sum() - 2), student_variance(first, second), alpha)
    found.shown.push(around("Student's test", difference, margin))
  }

  if form is not some(:student) {
    (df, variance) = (Df.welch(welch_df(first, second)), welch_variance(first, second))
    found.add_all(df.candidates(:both_ends).map(ranges => {
      around("Welch's test", difference, t_margin(ranges[0], variance, alpha))
    }))
  }

  found
}

fn t_margin(df: Interval, variance: Interval, alpha: Interval) -> Interval {
  Distribution.t(df).critical_values(alpha).times(variance.sqrt())
}

fn around(method: Str, center: Interval, margin: Interval) -> Ends {
  Ends { method, low: center.minus(margin), high: center.plus(margin) }
}
