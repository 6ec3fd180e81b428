import ./helpers { mistakes, printed, standard_deviation, standard_error }

fn summary_of(text: Str) -> Summary { Summary.read(Line.read(text)) }

fn mistake_in(text: Str) -> Text {
  _ = summary_of(text) catch mistake { return mistake.message }
  "none"
}

test "every part of a summary" {
  expect summary_of("n = 28, M = -0.50, SD = 1.3, whole -3 to 3, items = 2, 25%, count = 7")
    == Summary {
      size: 28,
      mean: printed("-0.50"),
      spread: standard_deviation("1.3"),
      answers: WholeAnswers { items: 2, scale: Scale { lowest: -3, highest: 3 } },
      percent: printed("25"),
      count: 7,
    }
}

test "answers are whole only if the editor says so" {
  expect summary_of("M = 3").answers is none
  expect summary_of("M = 3, whole").answers == WholeAnswers { items: 1, scale: none }
}

test "a missing sample size isn't a mistake" {
  size = each("", "n =", "n = ?", "N = NR", "n = n/a", "n = not reported")
  expect summary_of("M = 5.19, {size}").size is none
}

test "numbers are checked as they come in" {
  size = each("0", "-3", "2.5", "10000000001", "many")
  expect mistake_in("n = {size}")
    == "n has to be a whole number from 1 to 10000000000, not \"{size}\""
}

test "other mistakes in a summary" {
  expect mistake_in("M = 5.19 SD = 1") == "M has to be a number, not \"5.19 SD = 1\""
  expect mistake_in("SD = -1") == "SD has to be 0 or more, not \"-1\""
  expect mistake_in("M = 3, items = 2") == "items needs whole on the same line"
  expect mistake_in("5%, count = {each("-1", "1.5")}").starts_with("a count has to be a whole")
  expect mistake_in("count = 3") == "count needs a percentage on the same line"
  expect mistake_in(each("whole 7 to 1", "whole 1-7", "whole = no")).starts_with("write \"whole\"")
}

test "a footnote mark isn't a digit" {
  expect mistake_in("n = 28²") == "n has to be a whole number from 1 to 10000000000, not \"28²\""
  expect mistake_in("M = 5.18²") == "M has to be a number, not \"5.18²\""
}

test "no character outside ASCII changes a figure's digits" {
  for code in 0x80..0x20000 {
    char = Char.of(u32(code)) else continue
    found = summary_of("M = 5.18{char}") catch _ { continue }
    expect found.mean?.printed == "5.18"
  }
}

test "a table's dash is a missing sample size" { expect mistake_in("n = —, M = 5.19") == "none" }

test "a missing sample size may be punctuated in any way" {
  words = each("?", "-", "–", "—", "N.R", "n.a", "N/R", "Unknown", "not stated", "not-given")
  (opening, closing) = each(("", ""), ("", "."), ("", "?"), ("-", "-"), ("(", ")"), ("[", "]"))
  expect summary_of("n = {opening}{words}{closing}, M = 5.19").size is none
  expect mistake_in("n = {opening}2.8{closing}") != "none"
}

test "a standard error has two names, in either letter case" {
  name = each("SE", "se", "Se", "SEM", "sem")
  expect summary_of("{name} = 0.250").spread == standard_error("0.250")
}

test "mistakes in a standard error" {
  expect mistake_in("SEM = -0.25") == "SE has to be 0 or more, not \"-0.25\""
  expect mistake_in(each("SD = 2, SE = 1", "SEM = 1, SD = 2")) == "SD and SE can't go together"
  expect mistake_in("SE = 1, SEM = 1") == "SE is given twice"
  expect mistake_in("SE < 0.1") == "SE has to be followed by ="
}

test "a standard error doesn't belong on a test's line" {
  figure = each("t = 2", "F = 2", "chi2 = 2", "p = .2", "ns", "diff = 2", "OR = 2", "HR = 2")
  expect mistakes("{figure}, SE = 1").starts_with("1: SE doesn't belong on a line with ")
}
