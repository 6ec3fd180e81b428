import ./averages { Scale }
import ./clauses { Relation }
import ./helpers { mistakes, printed, test_in }
import ./hypothesis { Form }
import ./spread { Spread, SpreadKind }
import ./stated { Stated }
import ./summary { WholeAnswers }

test "comments and blank lines are passed over, and still counted" {
  entries = read_entries("\u{feff}# Study 1\r\n\r\nGroup #1: n = 28\r\n  # end")
  expect entries.map(entry => "{entry.line_number} {entry.label}") == ["3 Group #1"]
}

test "every line that can't be read is reported" {
  expect mistakes("x\nn = 3\ny") == "1: can't read \"x\"\n3: can't read \"y\""
}

test "neither a comment nor a label runs past any kind of line break" {
  line_break = each("\n", "\r\n", "\r", "\u{b}", "\u{c}", "\u{85}", "\u{2028}", "\u{2029}")
  entries = read_entries("# Table 1{line_break}33.3%{line_break}A: n = 40, 35%{line_break}")
  expect entries.map(entry => "{entry.line_number} {entry.label}") == ["2 ", "3 A"]
}

// These tests cover what the claims leave out: cutting the text into lines, and reading the name,
// the arguments and the value of each clause, however they're typed.
type Hundredths = Int where 0 <= it <= 99
type Zeros = Int where 0 <= it <= 3
data Fraction { hundredths: Hundredths, zeros: Zeros }

Fraction is Shown {
  fn text(self) -> Text { ".{@hundredths.zero_pad(2)}{"0".repeat(@zeros)}" }
}

table Spacing | space: Str {
  tight       | ""
  usual       | " "
  tabbed      | "\t"
  typeset     | "\u{a0}\u{2009}"
}

data Style { order: [u8; 8], spacing: Spacing, has_semicolons: Bool, is_typeset: Bool }

// Joins some clauses in this style's order, with its space in place of each ~.
fn Style.line(self, clauses: [Text]) -> Text {
  order = List.filled_by(clauses.size, i => i).sorted_by(i => @order[i])
  joined = order.map(i => clauses[i]).join(if @has_semicolons { ";~" } else { "~,~" })
  line = "~Row~:~{joined}~".replace("~", @spacing.space)
  if @is_typeset { line.replace("-", "−").replace("<=", "≤").replace(">=", "≥") } else { line }
}

test "every clause of a summary is read as it's typed" (style: Style, figures: [Fraction; 3]) {
  (mean, deviation, percent) = ("-1{figures[0]}", "0{figures[1]}", "20{figures[2]}")
  (name, kind) = each(("SD", SpreadKind.deviation), ("SE", SpreadKind.standard_error))
  line = style.line([
    "n~=~280",
    "M~=~{mean}",
    "{name}~=~{deviation}",
    "whole -30 to 30",
    "items~=~20",
    "{percent}~%",
    "count~=~70",
  ])

  [entry] = read_entries(line) else panic("there's one line")
  expect entry.label == "Row"
  expect entry.reported == :summary(Summary {
    size: 280,
    mean: printed(mean),
    spread: Spread { kind, figure: printed(deviation) },
    answers: WholeAnswers { items: 20, scale: Scale { lowest: -30, highest: 30 } },
    percent: printed(percent),
    count: 70,
  })
}

test "every clause of a t-test is read as it's typed" (
  style: Style,
  figures: [Fraction; 3],
  relation: Relation,
  form: Form,
) {
  (df, t, p) = ("20{figures[0]}", "-2{figures[1]}", "{figures[2]}")
  line = style.line([
    "t~(~{df}~)~=~{t}",
    "p~{relation.symbol}~{p}",
    "ns",
    "one-tailed",
    "alpha~=~.010",
    "N~=~30",
    "groups~=~B vs A",
    form.name,
  ])

  found = test_in("A: n = 10\nB: n = 20\n{line}")
  expect found.statistic?.df == [printed(df)]
  expect found.statistic?.value == Stated { relation: :equals, figure: printed(t) }
  expect found.p == Stated { relation, figure: printed(p) }
  expect found.is_marked_ns and found.is_one_tailed and found.form == form and found.total == 30
  expect found.alpha?.level == printed(".010")
  expect found.design.sizes() == [20, 10]
}

test "a size is read from among the degrees of freedom" (style: Style, fraction: Fraction) {
  f = test_in(style.line(["F(1{fraction},~40{fraction},~N~=~90)~<=~2{fraction}", "ns"]))
  expect f.statistic?.headline() == "F(1{fraction}, 40{fraction}) <= 2{fraction}" and f.total == 90

  counted = test_in(style.line(["χ²(2,~N~=~90)~=~2{fraction}", "table~=~10 20 0~/~30 25 5"]))
  expect counted.statistic?.headline() == "chi2(2) = 2{fraction}" and counted.total == 90
  expect counted.design == :counts([[10, 20, 0], [30, 25, 5]])
}

table Typed       | text: Str {
  blank           | " \t"
  comment         | " # n = 40, 33.3%"
  summary         | "n = 40, 33.3%"
  result          | "Test #2: t(28) = 2.20"
  unknown_clause  | "n = 40, IQR = 2"
  stray_clause    | "n = 40, 5%, p = .2"
  repeated_clause | "n = 40, 10%, 20%"
}

test "every line is read, or else every bad one is listed" (lines: List<Typed>) {
  text = lines.map(line => line.text).join(each("\n", "\r\n", "\r"))
  numbers = List.filled_by(lines.size, index => index + 1)
  bad = numbers.filter(n => lines[n - 1] is :unknown_clause | :stray_clause | :repeated_clause)
  entries = read_entries(text) catch unreadable {
    expect bad.size > 0 and unreadable.lines.map(line => line.line_number) == bad
    return
  }

  expect bad.is_empty()
  expect entries.map(entry => entry.line_number)
    == numbers.filter(n => lines[n - 1] is :summary | :result)
}

// A line has two marks if an empty file was joined in before its own.
type Marks = Int where 0 <= it <= 2

test "byte-order marks at the start of any lines change nothing" (lines: List<(Marks, Typed)>) {
  line_break = each("\n", "\r\n", "\r")
  marked = lines.map(((marks, line)) => "\u{feff}".repeat(marks) + line.text).join(line_break)
  bare = lines.map(((_, line)) => line.text).join(line_break)
  expect mistakes(marked) == mistakes(bare)
  if mistakes(bare) == "none" { expect read_entries(marked) == read_entries(bare) }
}
