import ./helpers { mistakes, test_in }

fn read_back(line: Str) -> Text {
  estimate = test_in(line).estimate else return "none"
  interval = estimate.interval else return "{estimate}"
  "{estimate}, {interval}, {interval.alpha}"
}

test "an estimate is read alone or beside other results" {
  text = each("diff = -0.590", "OR = 2.00", "RR = 1.5", "HR = 0")
  expect read_back("{each("", "p = .2, ", "ns, ", "t(9) = 2, ", "F = 2, ")}{text}") == text
}

test "an interval is read in any of its forms" {
  heading = each("95% CI ", "95 %ci ", "95%\u{a0}CI")
  ends = each("−0.10 to 1.080", "[-0.10, 1.080]", "( -0.10 ,1.080 )")
  expect read_back("diff = 0.5, {heading}{ends}, p = .2")
    == "diff = 0.5, 95% CI -0.10 to 1.080, .05"
  expect read_back("{heading}{ends}; diff = 0.5") == "diff = 0.5, 95% CI -0.10 to 1.080, .05"
}

test "a level is exact, however near it is to 0 or 100" {
  expect read_back("HR = 1, 97.5% CI 1 to 1").ends_with(", .025")
  expect read_back("HR = 1, 99.999999999999999999% CI 1 to 1").ends_with(", .00000000000000000001")
  expect read_back("HR = 1, 1e-18% CI 1 to 1").ends_with(", .99999999999999999999")
  level = each("0", "100", "100.0", "-5", "120", "")
  expect mistakes("HR = 1, {level}% CI 1 to 1")
    == "1: an interval's level has to be between 0 and 100, not \"{level}\""
}

test "mistakes in an estimate" {
  expect mistakes("OR = 2, RR = 2") == "1: OR and RR can't go together"
  expect mistakes("OR = 2, OR = 3") == "1: OR is given twice"
  expect mistakes("HR = -0.2") == "1: HR has to be 0 or more, not \"-0.2\""
  expect mistakes("RR < 1") == "1: RR has to be followed by ="
  expect mistakes("diff = big") == "1: diff has to be a number, not \"big\""
  expect mistakes("diff = 1, M = 2") == "1: M doesn't belong on a line with diff"
  expect mistakes("HR = 1, table = 1 2 / 3 4") == "1: HR takes no groups or table"
}

test "mistakes in an interval" {
  expect mistakes("{each("", "p = .2, ", "t = 2, ")}95% CI 1 to 2")
    == "1: an interval needs diff, OR, RR or HR on the same line"
  expect mistakes("diff = 1, 95% CI {each("2 to 1", "[1.00000000000000000001, 1]", "-1 to -2")}")
    == "1: an interval's lower end has to come first"
  expect mistakes("OR = 1, 95% CI -1 to 2")
    == "1: an interval's end has to be 0 or more, not \"-1\""
  expect mistakes("OR = 1, 95% CI 1 to 2, 90% CI 1 to 2") == "1: an interval is given twice"
  expect mistakes(
    "OR = 1, 95% CI {each("", "1-2", "[1, 2)", "(1, 2]", "[1, 2, 3]", "1 to 2 to 3")}"
  ).starts_with("1: write an interval as in")
}

test "a difference is between two groups" {
  design = each("table = 1 2 / 3 4", "groups = A vs B vs C", "group = A, mu = 0")
  expect mistakes("A: n = 5\nB: n = 5\nC: n = 5\ndiff = 1, {design}")
    == "4: diff takes only two groups"
}

test "an odds ratio or a risk ratio is of two groups, or a 2 by 2 table" {
  name = each("OR", "RR")
  design = each("table = 1 2", "table = 1 2 3 / 4 5 6", "groups = A vs B vs C", "group = A, mu = 0")
  expect mistakes("A: n = 5\nB: n = 5\nC: n = 5\n{name} = 1, {design}")
    == "4: {name} takes only two groups, or a 2 by 2 table"
}
