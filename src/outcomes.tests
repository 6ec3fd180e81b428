import ./helpers { test_in }

const summaries = """
  Both: n = 10, M = 5.0, 30%
  Both too: n = 10, M = 4.0, 50%
  Mean: n = 10, M = 4.0
  Percent: n = 10, 50%
  Bare: n = 10

  """

fn to_try(line: Str) -> List<Outcome> {
  reported = test_in("{summaries}p = .5, {line}")
  :groups(groups) = reported.design else panic("the line names its groups")
  outcomes_to_try(reported, groups)
}

test "with no other sign, each outcome that every group gives is tried" {
  expect to_try("groups = Both vs Both too") == [:means, :percentages]
  expect to_try("groups = Both vs Mean") == [:means]
  expect to_try("groups = Both vs Percent") == [:percentages]
}

test "groups that share no outcome lack a percentage if any has one, and otherwise a mean" {
  expect to_try("groups = {each("Mean vs Percent", "Both vs Bare")}") == [:percentages]
  expect to_try("groups = Mean vs Bare") == [:means]
}

test "an estimate's own outcome comes first, and alone if every group gives it" {
  expect to_try("diff = 1, groups = Both vs {each("Both too", "Mean")}") == [:means]
  expect to_try("OR = 1, groups = Both vs {each("Both too", "Percent")}") == [:percentages]
  expect to_try("diff = 1, groups = Both vs Percent") == [:means, :percentages]
  expect to_try("RR = 1, groups = Both vs Mean") == [:percentages, :means]
}

test "a kind of t-test leaves only the means, even if a group has none" {
  expect to_try("welch, {each("", "OR = 1")}, groups = Both vs {each("Both too", "Percent")}")
    == [:means]
}
