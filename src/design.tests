import ./helpers { mistakes, test_in }

const groups = "A: n = 10\nB (18–25): n = 20\n"

test "a test names its groups by their labels" {
  design = test_in("{groups}t = 2, groups = B (18–25) {each("vs", "vs.")} A").design
  expect design is :groups(found) and found.map(group => group.size else 0) == [20, 10]
}

test "one group is tested against a value" {
  design = test_in("{groups}t = 2, group = A, mu = 4").design
  expect design is :one_sample(group, mean) and group.size == 10 and mean.printed == "4"
}

test "a table is written a row at a time" {
  expect test_in("chi2 = 2, table = 1 2 / 3 0").design == :counts([[1, 2], [3, 0]])
}

test "a label has to name exactly one summary" {
  expect mistakes("{groups}F = 2, groups = A vs C")
    == "3: no summary that was read above is labelled \"C\""
  expect mistakes("{groups}{groups}t = 2, group = A, mu = 0")
    == "5: more than one summary is labelled \"A\""
  expect mistakes("{groups}F = 2, groups = A vs A") == "3: a group is named twice"
}

test "a design has to suit its test" {
  expect mistakes("{groups}t = 2, groups = A") == "3: t needs two groups, or one group and mu"
  expect mistakes("{groups}F = 2, groups = A").starts_with("3: name two or more groups")
  expect mistakes("t = 2, mu = 0") == "1: mu needs groups on the same line"
  expect mistakes("t = 2, welch, paired") == "1: welch and paired can't go together"
  expect mistakes("chi2 = 2, table = 1 2, groups = A") == "1: groups and table can't go together"
  expect mistakes("chi2 = 2, table = {each("", "1 / 2", "1 2 / 3")}").starts_with("1: each row")
}

test "a kind of t-test needs a design for t, even with no statistic" {
  expect mistakes(
    "{groups}C: n = 5\np = .2, {each("welch", "mu = 1")}, groups = A vs B (18–25) vs C"
  ) == "4: t needs two groups, or one group and mu"
  expect mistakes("p = .2, paired, table = 1 2 / 3 4") == "1: paired and table can't go together"
}

test "groups that differ only in their kind of spread still have a fixed order" {
  twins = "A: n = 9, M = 1, SD = 2\nB: n = 9, M = 1, SE = 2\n"
  design = test_in("{twins}p = .5, groups = A vs B").design
  expect design.sorted() == design.reversed().sorted()
}

// Each row is one label. In the last two, p and t follow an accent, but aren't words of their own.
const encodings: List<List<Text>> = [
  ["Caf\u{e9}", "Cafe\u{301}"],
  ["Vi\u{1ec7}t", "Vi\u{ea}\u{323}t", "Vie\u{323}\u{302}t", "Vie\u{302}\u{323}t"],
  ["\u{c5}lder 18–25", "A\u{30a}lder 18–25"],
  ["D\u{e9}p > 5", "De\u{301}p > 5"],
  ["Co\u{fb}t (€) > 500", "Cou\u{302}t (€) > 500"],
]

test "a label is the same wherever it's used, however its accents are encoded" {
  row = each(encodings)
  (first, second) = (each(row), each(row))
  expect test_in("{first}: n = 9\nt = 2, group = {second}, mu = 0").design.sizes() == [9]
  expect mistakes("{first}: n = 9\n{second}: n = 8\nt = 2, group = {first}, mu = 0")
    == "3: more than one summary is labelled \"{plain(first)}\""
  expect mistakes("{first}: n = 9\nt = 2, groups = {first} vs {second}")
    == "2: a group is named twice"
}

test "labels that look different are different" {
  (first, second) = each(("Café", "Cafe"), ("Café", "Cafè"), ("Café", "café"), ("m²", "m2"))
  expect test_in("{first}: n = 9\n{second}: n = 8\nt = 2, groups = {first} vs {second}").design
      .sizes()
    == [9, 8]
}
