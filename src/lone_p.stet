// Checks a p-value that's given with no statistic, against every test that it may have come from.
import ./figure { Rounding }
import ./finding { Gap, Verdict }
import ./hypothesis { Kind, Test }
import ./methods { methods_for }
import ./p_checks { Basis, check_p, is_explained }
import ./significance { Policy }
import ./stated { Stated }

pub fn check_lone_p(test: Test, p: Stated, policy: Policy) -> Verdict {
  claim if test.design.lacks_a_size() { result is :unchecked(:no_sample_size) }

  if test.design is :unstated { return :unchecked(:no_data) }
  if test.design.sizes() is none { return :unchecked(:no_sample_size) }

  tried = try_all(Test { ..test, design: test.design.sorted() }, policy.rounding)
  if is_explained(test, p, tried.bases + tried.rounded_down, policy) { return :consistent }
  if tried.gap is some(gap) { return :unchecked(gap) }
  check_p(test, p, tried.bases, policy)
}

data Tried {
  bases: List<Basis> = [],
  rounded_down: List<Basis> = [],  // Welch's test as a textbook has it, which no query shows
  gap: Gap? = none,                // what's lacking for some test that the authors may have used
}

fn try_all(test: Test, rounding: Rounding) -> Tried {
  var tried = Tried {}
  :groups(groups) = test.design else {
    kind: Kind = if test.design is :counts(_) { :chi_squared } else { :t }
    tried.add(test, kind, rounding) catch gap { tried.gap = gap }
    return tried
  }

  // The F of two groups is Student's test again.
  var lacking: Gap? = none
  tried.add(test, if groups.size == 2 { :t } else { :f }, rounding) catch gap {
    lacking = gap
    if test.may_compare_means() { tried.gap = gap }
  }

  if test.form is not none { return tried }
  tried.add(test, :chi_squared, rounding) catch gap {
    if groups.any(group => group.percent is not none) { lacking = gap }
    if test.may_compare_shares() { tried.gap = tried.gap else gap }
  }

  if tried.bases.is_empty() { tried.gap = tried.gap else lacking }
  tried
}

// Adds each way to compute this kind of statistic, or fails with the Gap that prevents it.
fn Tried.add(edit self, test: Test, kind: Kind, rounding: Rounding) {
  for method in methods_for(test, kind, [], rounding) {
    statistics = match method.statistics {
      :within(range) => range
      :unknown(gap) => fail gap
    }

    name = "{method.name} on the reported figures"
    @bases.push(Basis { name, distribution: kind.distribution(method.df.ranges()), statistics })
    if method.df.rounded_down() is some(df) {
      @rounded_down.push(Basis { name, distribution: :t(df), statistics })
    }
  }
}
