import ./helpers { test_in }

const groups = """
  A: n = 10, M = 5.0, SD = 1.0, 30%
  B: n = 10, M = 4.0, SD = 3.0, 80%
  C: n = 12, M = 4.0, 35%
  Unsized: M = 4.0, SD = 1.0, 50%
  Single: n = 1, M = 4.0

  """

// Names each method for a test, with what it lacks, or else why there are no methods.
fn tried(line: Str) -> Text {
  reported = test_in(groups + line)
  statistic = reported.statistic else panic("the line has a statistic")
  methods = methods_for(reported, statistic.kind, statistic.df, :nearest) catch Gap(gap) {
    return gap.name
  }

  names = methods.map(found => match found.statistics {
    :within(_) => "{found.name}"
    :unknown(gap) => "{found.name} ({gap.name})"
  })

  names.join(", ")
}

test "a t-test is tried in each form that the authors haven't ruled out" {
  expect tried("t(18) = 1, groups = A vs B") == "Student's test, Welch's test"
  expect tried("t(9) = 1, groups = A vs B") == "Student's test, Welch's test, a paired test"
  expect tried("t(9) = 1, groups = A vs B, student") == "Student's test"
  expect tried("t(9) = 1, groups = A vs B, welch") == "Welch's test"
  expect tried("t(18) = 1, groups = A vs B, paired") == "a paired test"
  expect tried("t(9) = 1, group = A, mu = 0") == "a one-sample test"
}

test "only a 2 by 2 table may have been corrected" {
  both = "Pearson's test, Pearson's test with Yates's correction"
  expect tried("chi2 = 1, {each("groups = A vs B", "table = 1 2 / 3 4")}") == both
  expect tried("chi2 = 1, table = 1 2 3 / 4 5 6") == "Pearson's test"
  expect tried("chi2 = 1, table = 1 2") == "a test of equal shares"
}

test "sample sizes without the other figures still give a method" {
  expect tried("F = 1, groups = A vs C") == "a one-way ANOVA (no_deviation)"
  expect tried("chi2 = 1, groups = A vs B vs C") == "Pearson's test (percent_queried)"
}

test "what leaves a whole test unchecked" {
  expect tried("t = 1") == "no_data"
  expect tried("{each("t", "F", "chi2")} = 1, groups = Single vs Unsized") == "no_sample_size"
  expect tried("t = 1, {each("groups = A vs Single", "group = Single, mu = 0")}") == "too_few_cases"
  expect tried("t = 1, groups = A vs C, paired") == "unequal_pairs"
  expect tried("F(1, 10.9) = 1, groups = A vs B") == "corrected_df"
  expect tried("chi2 = 1, table = 1 2 0 / 3 4 0") == "empty_category"
}
