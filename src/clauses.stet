// Splits a line such as "Control: n = 28, M = 5.19" into its label and its clauses.
import unicode
import ./figure { Figure }

// Why a line can't be read, in words for the editor.
pub data Mistake { message: Text }

pub fn Mistake.expected(subject: Str, wanted: Str, found: Str) -> Mistake {
  Mistake { message: "{subject} has to be {wanted}, not \"{found}\"" }
}

// What a clause can be about. Its spellings are in lower case, and `title` is for messages.
pub table Field  | title: Str     | spellings: Str {
  size           | "n"            | "n"
  mean           | "M"            | "m mean"
  deviation      | "SD"           | "sd"
  standard_error | "SE"           | "se sem"
  whole          | "whole"        | "whole"
  items          | "items"        | "items"
  percent        | "a percentage" | "percent"
  count          | "count"        | "count"
  t              | "t"            | "t"
  f              | "F"            | "f"
  chi_squared    | "chi2"         | "chi2 chi² χ2 χ² x2 x² chi-square chi-squared"
  p              | "p"            | "p"
  ns             | "ns"           | "ns n.s."
  one_tailed     | "one-tailed"   | "one-tailed one-sided"
  alpha          | "alpha"        | "alpha α"
  groups         | "groups"       | "groups group"
  tested_mean    | "mu"           | "mu μ"
  counts         | "table"        | "table"
  student        | "student"      | "student"
  welch          | "welch"        | "welch"
  paired         | "paired"       | "paired"
  difference     | "diff"         | "diff"
  odds_ratio     | "OR"           | "or"
  risk_ratio     | "RR"           | "rr"
  hazard_ratio   | "HR"           | "hr"
  interval       | "an interval"  | ""
}

pub const estimate_fields: List<Field> = [:difference, :odds_ratio, :risk_ratio, :hazard_ratio]

// A longer symbol comes before any that it starts with.
pub table Relation | symbol: Str {
  at_most          | "<="
  at_least         | ">="
  below            | "<"
  above            | ">"
  equals           | "="
}

// In "t(28) = 2.20", the arguments are "28" and the value is "2.20". In "95% CI 1 to 2", they're
// "95" and "1 to 2".
pub data Clause { arguments: Text?, relation: Relation?, value: Text }

pub data Line { label: Text, clauses: Map<Field, Clause> }

// Characters that come with text copied from a typeset paper, and what's read in their place.
const plain_forms: List<(Text, Text)> = [("−", "-"), ("–", "-"), ("≤", "<="), ("≥", ">=")]

const name_ends = ascii_set(" (<>=")
const bound_signs = ascii_set("<>")
const number_bytes = ascii_set("0123456789.+-eE")
const before_ends = ascii_set(" [(,;+-")

pub fn Line.read(text: Str) -> Line {
  // Every piece is read, and none takes the place of another.
  claim if succeeds {
    result.clauses.size == pieces_of(text).size and every piece in pieces_of(text) {
      read_clause(piece) returns (field, clause) and result.clauses.get(field) == clause
    }
  }

  (before, after) = text.cut(':')
  label = if after is none { "" } else { unicode.trim(before) }
  if label.has('=') or has_bound(label) or mentions_result(label) or mentions_interval(label) {
    fail Mistake { message: "figures go after the colon, not in the label" }
  }

  var clauses = Map<Field, Clause>()
  for piece in pieces_of(text) {
    (field, clause) = read_clause(piece)
    if clauses.has(field) { fail Mistake { message: "{field.title} is given twice" } }
    clauses[field] = clause
  }

  if clauses.is_empty() {
    fail Mistake { message: "there are no figures. Begin a comment with #" }
  }

  Line { label, clauses }
}

// Returns the text of each clause that follows the label.
fn pieces_of(line: Str) -> List<Text> {
  (before, after) = line.cut(':')
  split_clauses(plain(after else before)).flat_map(clause => lift_size(clause))
}

// Whether a label holds a clause such as "p < .05", which would go unchecked there. An estimate
// or a standard error is never a bound, so "HR > 100" and "Se < 70" are just labels.
fn has_bound(label: Str) -> Bool {
  split_clauses(plain(label)).any(piece => {
    (field, clause) = read_clause(piece) catch _ { return false }
    if estimate_fields.has(field) or field is :standard_error { return false }
    clause.relation is not none | some(:equals) and Figure.read(clause.value) is not none
  })
}

// Whether a label gives a test's result among other words, as "Age (p < .05)" does. Any other bound
// there is taken to describe a group, as in "Schools (n > 500)".
fn mentions_result(label: Str) -> Bool {
  lowered = unicode.lower(unicode.nfc(plain(label)))
  sides = lowered.split_in(bound_signs)
  for i in 1..sides.size {
    is_number = starts_with_number(sides[i].trim_prefix("=").trim())
    if is_number and ends_with_result_name(sides[i - 1].trim()) { return true }
  }

  false
}

// Whether a label has "% CI" and then two numbers. A heading such as "Change (95% CI)" has none.
fn mentions_interval(label: Str) -> Bool {
  lowered = plain(label).lower_ascii().replace("to", " ")
  lowered.split('%').list()[1..].any(after => {
    ends = after.trim().strip_prefix("ci") else return false
    words = ends.split_in(before_ends).filter(word => word != "")
    words is [low, high, ..] and starts_with_number(low) and starts_with_number(high)
  })
}

fn starts_with_number(text: Str) -> Bool {
  text.trim_prefix(".").get(0) is some(byte) and byte.is_digit()
}

// Whether some text ends with p, or with a statistic and its degrees of freedom.
fn ends_with_result_name(text: Str) -> Bool {
  if not text.ends_with(")") { return Field.p.is_last_word_of(text) }
  name = text.cut_last('(').0.trim()
  [Field.t, Field.f, Field.chi_squared].any(field => field.is_last_word_of(name))
}

fn Field.is_last_word_of(self, text: Str) -> Bool {
  @spellings.words().any(spelling => {
    earlier = text.strip_suffix(spelling) else return false
    not (earlier.char_list().last() is some(char) and unicode.is_letter(char))
  })
}

pub fn plain(text: Str) -> Text {
  var output = ""
  for char in text.chars {
    output.push_char(if char.is_space() { ' ' } else { char })
  }

  for (typeset, typed) in plain_forms { output = output.replace(typeset, typed) }
  output
}

// Splits at the commas and semicolons that are outside parentheses and an interval's brackets.
fn split_clauses(text: Str) -> List<Text> {
  // Nothing is lost but separators and spaces.
  claim result.flat_map(piece => content(piece)) == content(text)

  var pieces = List<Text>(), start = 0, is_inside = false
  for at, byte in text.bytes {
    invariant start <= at
      and pieces.flat_map(piece => content(piece)) == content(text.bytes[..start])

    if byte is '(' | ')' { is_inside = byte == '(' }
    if byte is '[' | ']' and read_interval_clause(text[start..at].trim()) is not none {
      is_inside = byte == '['
    }

    if byte is ',' | ';' and not is_inside {
      proof trim_keeps_content(text.bytes[start..at])
      prove text.bytes[..at + 1] == text.bytes[..start] + text.bytes[start..at] + [byte]
      pieces.push(text[start..at].trim())
      start = at + 1
    }
  }

  proof trim_keeps_content(text.bytes[start..])
  prove text.bytes == text.bytes[..start] + text.bytes[start..]
  pieces.push(text[start..].trim())
  proof filter_flat_map(pieces, piece => not piece.is_empty(), piece => content(piece))
  pieces.filter(piece => not piece.is_empty())
}

spec fn content(text: [u8]) -> List<u8> {
  text.filter(byte => byte is not ',' | ';' | ' ' | '\t' | '\n' | '\r' | 0x0c)
}

proof fn trim_keeps_content(text: [u8]) { claim content(text.trim()) == content(text) }

// Turns "chi2(1, N = 90) = 2.25" into the two clauses "chi2(1) = 2.25" and "N = 90".
fn lift_size(clause: Str) -> List<Text> {
  (opening, some(ending)) = clause.cut(')') else return [clause]
  (start, some(last)) = opening.cut_last(',') else return [clause]
  if last.has('=') { ["{start}){ending}", last.trim()] } else { [clause] }
}

fn read_clause(text: Str) -> (Field, Clause) {
  // A value runs to the end of its clause, so it keeps any trailing zeros.
  claim if succeeds and text == text.trim() {
    text.ends_with(result.1.value)
      or (result.0 is :percent
        and text.strip_suffix("%") is some(number)
        and result.1.value == number.trim())
  }

  // It begins right after its sign, so it keeps its first digits too.
  claim if succeeds
      and text == text.trim()
      and result.0 is not :percent
      and result.1.relation is some(sign) {
    any at in 0..=text.size {
      text.bytes[..at].ends_with(sign.symbol) and result.1.value == text.bytes[at..].trim()
    }
  }

  name = text[..text.find_in(name_ends) else text.size]
  var rest = text[name.size..].trim()
  field = field_named(name) else {
    if read_interval_clause(text) is some(clause) { return (:interval, clause) }
    number = text.strip_suffix("%") else fail unknown_clause(text)
    return (:percent, Clause { arguments: none, relation: :equals, value: number.trim() })
  }

  var arguments: Text? = none
  if rest.strip_prefix("(") is some(opened) {
    (inside, some(after)) = opened.cut(')') else fail Mistake { message: "a ( isn't closed" }
    arguments = inside
    rest = after.trim()
  }

  for relation in Relation.all {
    if rest.strip_prefix(relation.symbol) is some(value) {
      prove if text == text.trim() {
        text.bytes[..text.size - value.size].ends_with(relation.symbol)
          and text.bytes[text.size - value.size..] == value
      }

      return (field, Clause { arguments, relation, value: value.trim() })
    }
  }

  (field, Clause { arguments, relation: none, value: rest })
}

// Returns none unless the text begins as "95% CI" does.
fn read_interval_clause(text: Str) -> Clause? {
  claim if result is some(clause) and text == text.trim() {
    text.ends_with(clause.value) and clause.relation is none
  }

  level = text[..text.skip(0, number_bytes)]
  rest = (try text[level.size..].trim().strip_prefix("%")).trim()
  name = rest.first_bytes(2)
  if not name.equals_no_case_ascii("ci") { return none }
  Clause { arguments: level, relation: none, value: rest[name.size..].trim() }
}

fn field_named(name: Str) -> Field? {
  lowered = unicode.lower(name)
  Field.all.first_where(field => field.spellings.words().has(lowered))
}

fn unknown_clause(text: Str) -> Mistake {
  hint = if text[0].is_digit() { ". Write numbers without commas" } else { "" }
  Mistake { message: "can't read \"{text}\"{hint}" }
}

// Returns what follows the = in a field's clause, or none if the line has no such clause.
pub fn Line.value(self, field: Field) -> Text? {
  clause = try @clauses.get(field)
  if clause.arguments is not none or clause.relation != :equals {
    fail Mistake { message: "{field.title} has to be followed by =" }
  }

  clause.value
}

// Whether the line has a clause that's just a word, such as "one-tailed".
pub fn Line.has_flag(self, field: Field) -> Bool {
  clause = @clauses.get(field) else return false
  if not clause.is_bare() or clause.value != "" {
    fail Mistake { message: "{field.title} takes no value" }
  }

  true
}

// Fails if the line has `field` without `other`, so that no clause is silently ignored.
pub fn Line.needs(self, field: Field, other: Field) {
  if @clauses.has(field) and not @clauses.has(other) {
    fail Mistake { message: "{field.title} needs {other.title} on the same line" }
  }
}

pub fn Line.allows_one_of(self, fields: [Field]) {
  claim if succeeds {
    every first in fields {
      every second in fields {
        if @clauses.has(first) and @clauses.has(second) { first == second }
      }
    }
  }

  if fields.filter(field => @clauses.has(field)) is [first, second, ..] {
    fail Mistake { message: "{first.title} and {second.title} can't go together" }
  }
}

// Whether the clause's name is followed by neither parentheses nor a sign such as =.
pub fn Clause.is_bare(self) -> Bool { @arguments is none and @relation is none }
