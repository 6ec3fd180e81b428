import ./helpers { checked_test, judged, p_verdict, queries }

// A against B has p = .129 by Student's test, .023 by Welch's, .042 by Pearson's and .097 by
// Yates's.
const groups = """
  A: n = 10, M = 5.50, SD = 1.00, 70%
  B: n = 30, M = 4.00, SD = 3.00, 33%
  C: n = 10, M = 3.00, SD = 2.00
  D: n = 30, 33%
  No SD: n = 30, M = 4.00, 33%
  No n: M = 4.00, SD = 3.00, 33%
  Bare: n = 20

  """

test "a p with no statistic may come from any test that its figures allow" {
  expect judged(groups, "p = {each(".129", ".023", ".042", ".097")}, groups = A vs B")
    == "consistent"
  expect judged(groups, "p = .09, groups = A vs B vs C") == "consistent"
  expect judged(groups, "p = .001, group = A, mu = 4") == "consistent"
  expect judged(groups, "p = .134, table = 10 20 / 30 30") == "consistent"
  expect judged(groups, "p = .007, table = 10 20 30") == "consistent"
  expect judged(groups, "ns, p > .1, groups = A vs B") == "consistent, consistent"
}

test "a p that fits none of them is ranked by them all" {
  expect judged(groups, "p = .50, groups = A vs B") == "may_change"
  expect judged(groups, "p = .50, groups = A vs B vs C") == "none_seen"
  expect judged(groups, "ns, groups = A vs C") == "changes"
  expect judged(groups, "ns, alpha = .001, groups = A vs C") == "consistent"
  expect queries(checked_test("{groups}p = .50, group = A, mu = 4"))
    == "We could not reproduce p = .50. We obtain .000997 to .00111 from a one-sample test on the "
      + "reported figures. Could you please check the p-value, and say which test was used?"
}

test "a kind of t-test that's named is the only one tried" {
  expect judged(groups, "p = .129, student, groups = A vs B") == "consistent"
  expect judged(groups, "p = {each(".023", ".042")}, student, groups = A vs B") == "changes"
  expect judged(groups, "p = .129, welch, groups = A vs B") == "changes"
  expect judged(groups, "p = .020, paired, groups = A vs C") == "consistent"
  expect judged(groups, "p = .020, groups = A vs C") == "none_seen"
  expect judged(groups, "p = .020, paired, groups = A vs B") == "unequal_pairs"
}

test "Welch's degrees of freedom may have been rounded down" {
  // The unrounded 5.9 give .048, and 5 give .055.
  small = "E: n = 4, M = 5.00, SD = 1.00\nF: n = 4, M = 3.10, SD = 1.15\n"
  expect judged(groups, "{small}p = {each(".048", ".055")}, welch, groups = E vs F") == "consistent"
  expect judged(groups, "{small}p = .052, welch, groups = E vs F") == "changes"
}

test "one tail is taken of any test that has a direction" {
  expect judged(groups, "p = {each(".064", ".936", ".021")}, one-tailed, groups = A vs B")
    == "consistent"
  expect judged(groups, "p = .129, one-tailed, groups = A vs B") == "may_change"
  expect judged(groups, "p = .09, one-tailed, groups = A vs B vs C") == "consistent"
  expect judged(groups, "p = .046, one-tailed, groups = A vs B vs C") == "changes"
}

test "a p is unchecked if a test that it may be from lacks a figure" {
  expect judged(groups, "p = .042, groups = A vs No SD") == "consistent"
  expect judged(groups, "p = .50, groups = {each("A vs No SD", "No SD vs A", "C vs No SD")}")
    == "no_deviation"
  expect judged(groups, "p = .50, groups = A vs D") == "may_change"
  expect judged(groups, "p = .50, groups = C vs Bare") == "no_mean"
  expect judged(groups, "p = .50, groups = D vs Bare") == "no_percent"
  expect judged(groups, "p = .50, table = 1 2 0 / 3 4 0") == "empty_category"
  expect judged(groups, "p = .50, ns, {each("groups = A vs No n", "group = No n, mu = 1")}")
    == "no_sample_size, no_sample_size"
  expect judged(groups, "p = .50, ns") == "no_data, no_data"
}

test "Fisher's exact test is tried on 2 by 2 counts" {
  expect judged(groups, "p = .028, table = {each("9 51 / 2 60", "2 60 / 9 51")}") == "consistent"
  expect judged(groups, "p = .066, groups = {each("A vs D", "D vs A")}") == "consistent"
  expect judged(groups, "p = {each(".0235", ".9964")}, one-tailed, table = 9 51 / 2 60")
    == "consistent"
  expect judged(groups, "chi2 = 5.15, p = .028, table = 9 51 / 2 60") == "consistent, none_seen"
}

test "with no events at all, only Fisher's test applies" {
  expect judged(groups, "p = 1.00, table = 0 40 / 0 30") == "consistent"
  expect judged(groups, "p = .03, table = 0 40 / 0 30") == "changes"
  expect judged(groups, "p = .03, table = 0 0 / 10 30") == "empty_category"
}

test "beyond the limit of Fisher's test, a p that nothing else fits is unchecked" {
  expect judged(groups, "p = .9, table = 9 49991 / 2 49998") == "may_change"
  expect judged(groups, "p = .9, table = 9 49992 / 2 49998") == "too_many_cases"
  expect judged(groups, "p = .035, table = 9 49992 / 2 49998") == "consistent"
}

// Returns the verdict on a p-value beside an interval, with no groups or table.
fn beside(interval: Str, p: Str) -> Text { p_verdict("{interval}, {p}") }

test "an interval that includes the null value contradicts a small p" {
  interval = each("HR = 0.80, 95% CI 0.62 to 1.04", "diff = 0.5, 95% CI -0.1 to 1.1")
  expect beside(interval, each("p = .03", "p < .05", "p = .049", "p <= .04")) == "changes"
  expect beside(interval, each("p = .05", "p <= .05", "p < .051", "p = .1", "ns")) == "no_data"
}

test "an interval that excludes it contradicts a large one" {
  interval = each("OR = 0.80, 95% CI 0.62 to 0.99", "diff = 1.0, 95% CI 0.1 to 1.9")
  expect beside(interval, each("p = .06", "p > .05", "p = .051", "ns")) == "changes"
  expect beside(interval, each("p = .05", "p >= .05", "p > .049", "p < .001")) == "no_data"

  // Only .05 itself could be printed as .1, and that isn't below .05.
  expect beside(interval, "p = .1") == "may_change"
}

test "an interval speaks of its own level" {
  expect beside("diff = 1.0, 90% CI -0.1 to 2.1", "p = .07") == "none_seen"
  expect beside("diff = 1.0, 90% CI 0.1 to 1.9", each("p = .07", "ns")) == "no_data"
  expect beside("diff = 1.0, 90% CI 0.1 to 1.9", "p = .20") == "may_change"
  expect beside("diff = 1.0, 99% CI 0.1 to 1.9", "p = .03") == "none_seen"
  expect beside("diff = 1.0, 99% CI 0.1 to 1.9", "p = .03, alpha = .01") == "changes"
}

test "an interval says nothing if an end may be the null value, or of another kind of p" {
  p = each("p = .001", "p = .90")
  expect beside("RR = 1.0, 95% CI {each("0.62 to 1.00", "1.00 to 1.62", "1 to 2")}", p) == "no_data"
  expect beside("RR = 0.8, 95% CI 0.62 to 1.04, one-tailed", "p = .03") == "no_data"
  expect beside("RR = 0.8, 95% CI 0.62 to 1.04, chi2 = 4.7", "p = .03") == "no_df"
}

test "the Wald test is tried beside the ratio that it's of" {
  expect judged(groups, "OR = 5.29, p = .038, table = 9 51 / 2 60") == "consistent, consistent"
  expect judged(groups, "RR = 4.65, p = .043, table = 9 51 / 2 60") == "consistent, consistent"
  expect judged(groups, "RR = 4.65, p = .038, table = 9 51 / 2 60") == "consistent, may_change"
  expect judged(groups, "p = .038, table = 9 51 / 2 60") == "may_change"
  expect judged(groups, "OR = 5.29, p = .019, one-tailed, table = 9 51 / 2 60")
    == "consistent, consistent"
}

test "an estimate says which of its groups' figures a p is about" {
  expect judged(groups, "OR = 4.67, p = .50, groups = A vs No SD") == "consistent, may_change"
  expect judged(groups, "diff = 1.5, p = .50, groups = A vs D") == "no_mean, no_mean"
}

type Tens = Int where 1 <= it <= 5
type Digit = Int where 0 <= it <= 9

// A group with two outcomes that have nothing to do with each other.
data Arm { tens: Tens, mean: Digit, deviation: Digit?, tenths: Digit }

fn Arm.size(self) -> Text { "n = {10 * @tens}" }
fn Arm.percent(self) -> Text { "{10 * @tenths}%" }

fn Arm.scores(self) -> Text {
  if @deviation is some(digit) { "M = {@mean}.0, SD = {digit}.5" } else { "M = {@mean}.0" }
}

test "another outcome changes nothing that's said of a result with an estimate" (a: Arm, b: Arm) {
  name = each("diff", "OR", "RR")
  p = each("p < .001", "p < .05", "ns", "p = .3", "p = .9, one-tailed")
  line = "{name} = 2, 95% CI 1 to 3, {p}, groups = A vs B"
  both = [a, b].map(arm => "{arm.size()}, {arm.scores()}, {arm.percent()}")
  own = [a, b].map(
    arm => "{arm.size()}, {if name == "diff" { arm.scores() } else { arm.percent() }}"
  )
  expect checked_test("A: {both[0]}\nB: {both[1]}\n{line}")
    == checked_test("A: {own[0]}\nB: {own[1]}\n{line}")
}

test "a kind of t-test that's named is tried even beside a ratio" {
  expect judged(groups, "OR = 4.67, p = .129, student, groups = A vs B") == "consistent, consistent"
  expect judged(groups, "OR = 4.67, p = .129, groups = A vs B") == "consistent, may_change"
}

test "groups that share just one outcome may explain a p beside any estimate" {
  expect judged(groups, "OR = 2, p = .002, groups = A vs C") == "no_percent, consistent"
  expect judged(groups, "diff = 1.5, p = .042, groups = A vs D") == "no_mean, consistent"
}
