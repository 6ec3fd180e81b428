test "a line has a label and clauses" {
  line = Line.read("Study 1 control, week 2 : N=28;  Mean = 5.19, 12.5 %,")
  expect line.label == "Study 1 control, week 2"
  expect line.value(:size) == "28"
  expect line.value(:mean) == "5.19"
  expect line.value(:percent) == "12.5"
  expect line.value(:deviation) is none
}

test "the label may be left out" { expect Line.read("n = 28").label == "" }

test "typeset spaces and minus signs read as plain ones" {
  expect Line.read("M\u{a0}=\u{2009}−1.5").value(:mean) == "-1.5"
}

test "a comma inside parentheses doesn't end a clause" {
  expect Line.read("M(1, 2) ≤ 3").clauses.get(:mean)
    == Clause { arguments: "1, 2", relation: :at_most, value: "3" }
}

fn mistake_in(text: Str) -> Text {
  _ = Line.read(text).value(:size) catch mistake { return mistake.message }
  "none"
}

test "a clause that can't be read is a mistake" {
  expect mistake_in("n = 1,200") == "can't read \"200\". Write numbers without commas"
  expect mistake_in("IQR = 0.2") == "can't read \"IQR = 0.2\""
  expect mistake_in("n = 1, N = 2") == "n is given twice"
  expect mistake_in(each("n < 5", "n 5", "n(1) = 5")) == "n has to be followed by ="
  expect mistake_in("n(1 = 5") == "a ( isn't closed"
  expect mistake_in("A (n = 28): M = 5.19") == "figures go after the colon, not in the label"
  expect mistake_in("A: n = 28; B: n = 30") == "can't read \"B: n = 30\""
  expect mistake_in("Study 1:") == "there are no figures. Begin a comment with #"
}

test "a bound can't hide in a label" {
  expect mistake_in("{each("F(1, 30) < 1, p < .001; B", "p ≤ .05")}: t(28) = 2.2")
    == "figures go after the colon, not in the label"
  expect mistake_in("{each("Age < 30", "T > 5 min", "Saline, 0.9%", "M", "F (2)")}: n = 9")
    == "none"
}

test "a p-value can't hide among a label's other words" {
  expect mistake_in("Main effect (p < .001): t(28) = 2.2")
    == "figures go after the colon, not in the label"
}

test "a test's bound is refused wherever it is in a label" {
  before = each("", "Age ", "Age (", "Age [", "Age—", "Age > 30 ", "*")
  name = each("p", "P", "t(28)", "F (1, 30)", "χ²(1)", "chi-square(2)")
  bound = each("<.05", " > 0.05", "\u{a0}≤\u{a0}2e-16")
  after = each("", ")", "*", ".", " overall")
  expect mistake_in("{before}{name}{bound}{after}: n = 9")
    == "figures go after the colon, not in the label"
}

test "a label may define its group or its contrast by a bound" {
  label = each("Schools (n > 500)", "Fever (T > 38)", "BP > 140", "Sleep (h) < 6", "P > N", "<5")
  expect Line.read("{label}: n = 9").label == label
}

test "an interval can't hide in a label" {
  before = each("", "Pain ", "Pain (", "HR 0.8, ")
  interval = each("95% CI 0.1 to 1.2", "90%CI [−1, .5]", "95 % ci (1e-3, 2)", "95% CI, 0.6–1.1")
  expect mistake_in("{before}{interval}: n = 9") == "figures go after the colon, not in the label"
}

test "a label may name an estimate or an interval" {
  label = each("HR > 100", "OR", "CI > 2", "Change (95% CI)", "Change (95% CI), 6 to 12 months")
  expect Line.read("{label}: n = 9").label == label
}

test "a label may hold a bound on something that's spelled like a standard error" {
  label = each("SE", "Se < 70", "Myopia, SE ≤ −0.5", "SEM > 3")
  expect Line.read("{label}: n = 9").label == label
}

test "a square bracket only holds a comma in an interval" {
  expect Line.read("groups = A [1 vs B, n = 9").value(:size) == "9"
}
