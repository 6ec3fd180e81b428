import ./helpers { mistakes, test_in }

test "tests are read as journals print them" {
  expect test_in("t(28) = −2.20, p = .036").statistic?.headline() == "t(28) = -2.20"
  expect test_in("F (1.62,45.4)<1").statistic?.headline() == "F(1.62, 45.4) < 1"
  expect test_in("t = 2.2").statistic?.headline() == "t = 2.2"
  expect test_in("{each("chi2", "chi²", "χ²", "Χ2", "X2", "X²")}(3) = 9.0").statistic?.headline()
    == "chi2(3) = 9.0"
}

test "the clauses about significance" {
  reported = test_in("t(28) = 2.20, p > .01, n.s., one-tailed, α = .01")
  expect reported.p.map(p => "{p}") == "> .01"
  expect reported.alpha.map(alpha => "{alpha}") == ".01"
  expect reported.is_marked_ns and reported.is_one_tailed
}

test "mistakes in a test" {
  expect mistakes("F(2) = 3") == "1: write the degrees of freedom as in F(2, 84)"
  expect mistakes("t(0) = 3") == "1: df has to be a number from 1 to 10000000000, not \"0\""
  expect mistakes("F(1, 2) = -3") == "1: F has to be 0 or more, not \"-3\""
  expect mistakes("t(9) 3") == "1: t has to be followed by =, < or >"
  expect mistakes("t(9) = 3, p = 1.2") == "1: p has to be 1 or less, not \"1.2\""
  expect mistakes("t(9) = 3, p(adjusted) = .2") == "1: p takes no parentheses"
  expect mistakes("t(9) = 3, alpha = 5") == "1: alpha has to be between 0 and 1, not \"5\""
  expect mistakes("t(9) = 3, one-tailed = no") == "1: one-tailed takes no value"
}

test "a clause on the wrong kind of line isn't ignored" {
  expect mistakes("n = 9, welch")
    == "1: welch doesn't belong on a line with no statistic, p or estimate"
  expect mistakes("n = 9, M = 2, p = .03") == "1: M doesn't belong on a line with p"
  expect mistakes("t(9) = 3, M = 2") == "1: M doesn't belong on a line with t"
  expect mistakes("t(9) = 3, F(1, 9) = 9") == "1: F doesn't belong on a line with t"
}
