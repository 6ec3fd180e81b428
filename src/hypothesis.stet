// What a manuscript reports about one significance test.
import ./clauses { Clause, Field, Line, Mistake, estimate_fields }
import ./design { Design, Labels }
import ./estimate { Estimate }
import ./figure { Figure }
import ./interval { Interval }
import ./significance { Alpha }
import ./stated { Stated }
import ./summary { PositiveCount, is_size_in, max_count, read_size }
import ./tails { Distribution }

pub table Kind | field: Field | df_count: Int | example: Str {
  t            | :t           | 1             | "t(28)"
  f            | :f           | 2             | "F(2, 84)"
  chi_squared  | :chi_squared | 1             | "chi2(1)"
}

pub fn Kind.distribution(self, df: [Interval]) -> Distribution {
  match self {
    :t => :t(df[0])
    :f => :f(df[0], df[1])
    :chi_squared => :chi_squared(df[0])
  }
}

// The kinds of t-test for two sets of scores.
pub table Form | field: Field {
  student      | :student
  welch        | :welch
  paired       | :paired
}

pub data Statistic {
  kind: Kind,
  df: List<Figure>,  // empty if the manuscript gives no degrees of freedom
  value: Stated,
} where df.size == 0 or df.size == kind.df_count

pub data Test {
  statistic: Statistic?,
  estimate: Estimate?,
  p: Stated?,
  is_marked_ns: Bool,
  is_one_tailed: Bool,
  alpha: Alpha?,
  design: Design,
  form: Form?,
  total: PositiveCount?,
}

// Any of these makes a line a test. A line that has none is a summary.
pub const result_fields: List<Field> =
  [:t, :f, :chi_squared, :p, :ns] + estimate_fields + [:interval]

// Which clauses go with which kind of statistic, or with a test that gives none.
pub table belongs(field: Field, kind: Kind?) -> Bool {
  :size or :p or :ns or :alpha or :groups | _                          => true
  :difference or :odds_ratio or :interval | _                          => true
  :risk_ratio or :hazard_ratio            | _                          => true
  :student or :welch or :paired           | none or some(:t)           => true
  :one_tailed or :tested_mean             | none or some(:t)           => true
  :counts                                 | none or some(:chi_squared) => true
  :t                                      | some(:t)                   => true
  :f                                      | some(:f)                   => true
  :chi_squared                            | some(:chi_squared)         => true
  _                                       | _                          => false
}

// Whether this test holds what a clause says.
pub spec fn Test.records(self, field: Field, clause: Clause) -> Bool {
  match field {
    :t | :f | :chi_squared => @statistic is some(statistic)
      and statistic.kind.field == field
      and is_stated_in(clause, statistic.value)
      and (statistic.df.size == 0) == (clause.arguments is none)
    :difference | :odds_ratio | :risk_ratio | :hazard_ratio | :interval =>
      @estimate is some(estimate) and estimate.records(field, clause)
    :p => @p is some(p) and is_stated_in(clause, p)
    :ns => @is_marked_ns
    :one_tailed => @is_one_tailed
    :alpha => @alpha is some(alpha) and alpha.level.printed == clause.value
    :size => is_size_in(clause.value, @total)
    :groups => @design is :groups(_) | :one_sample(_, _)
    :tested_mean => @design is :one_sample(_, mean) and mean.printed == clause.value
    :counts => @design is :counts(_)
    :student | :welch | :paired => @form is some(form) and form.field == field
    else => false
  }
}

spec fn is_stated_in(clause: Clause, stated: Stated) -> Bool {
  clause.relation == stated.relation and stated.figure.printed == clause.value
}

pub fn Test.read(line: Line, kind: Kind?, labels: Labels) -> Test {
  claim if succeeds {
    every field, clause in line.clauses {
      if belongs(field, kind) { result.records(field, clause) }
    }
  }

  line.allows_one_of([:student, :welch, :paired, :tested_mean, :counts])
  is_t = [Field.t, :student, :welch, :paired, :tested_mean].any(field => line.clauses.has(field))
  design = Design.read(line, is_t, labels)
  Test {
    statistic: if kind is some(given) { read_statistic(line, given) } else { none },
    estimate: Estimate.read(line, design),
    p: if line.clauses.get(:p) is some(p) { read_p(p) } else { none },
    is_marked_ns: line.has_flag(:ns),
    is_one_tailed: line.has_flag(:one_tailed),
    alpha: if line.value(:alpha) is some(text) { read_alpha(text) } else { none },
    total: read_size(line.value(:size) else ""),
    design,
    form: read_form(line),
  }
}

fn read_statistic(line: Line, kind: Kind) -> Statistic {
  clause = line.clauses.get(kind.field) else panic("the kind comes from this line")
  Statistic {
    kind,
    df: if clause.arguments is some(text) { read_df(text, kind) } else { [] },
    value: read_stated(clause, kind.field),
  }
}

fn read_form(line: Line) -> Form? {
  claim if succeeds and result is some(form) { line.clauses.has(form.field) }
  claim if succeeds and result is none {
    every form in Form.all { not line.clauses.has(form.field) }
  }

  for form in Form.all {
    if line.has_flag(form.field) { return form }
  }

  none
}

fn read_df(text: Str, kind: Kind) -> List<Figure> {
  parts = text.split(',').map(part => part.trim())
  if parts.size != kind.df_count {
    fail Mistake { message: "write the degrees of freedom as in {kind.example}" }
  }

  parts.map(part => {
    if Figure.read(part) is some(df) and 1.0 <= df.float() <= F64(max_count) { return df }
    fail Mistake.expected("df", "a number from 1 to {max_count}", part)
  })
}

fn read_stated(clause: Clause, field: Field) -> Stated {
  relation = clause.relation
    else fail Mistake { message: "{field.title} has to be followed by =, < or >" }
  figure =
    Figure.read(clause.value) else fail Mistake.expected(field.title, "a number", clause.value)
  if figure.numerator.negative and not (field is :t and relation is :equals) {
    fail Mistake.expected(field.title, "0 or more", clause.value)
  }

  Stated { relation, figure }
}

fn read_p(clause: Clause) -> Stated {
  if clause.arguments is not none { fail Mistake { message: "p takes no parentheses" } }
  p = read_stated(clause, :p)
  if p.figure.float() > 1.0 { fail Mistake.expected("p", "1 or less", clause.value) }
  p
}

fn read_alpha(text: Str) -> Alpha {
  Alpha.read(text) else fail Mistake.expected("alpha", "between 0 and 1", text)
}

// Prints the statistic with its degrees of freedom, as in "F(2, 84) = 3.10".
pub fn Statistic.headline(self) -> Text {
  df = if @df.is_empty() { "" } else { "({@df_text()})" }
  "{@kind.field.title}{df} {@value}"
}

pub fn Statistic.df_text(self) -> Text { @df.map(df => df.printed).join(", ") }
