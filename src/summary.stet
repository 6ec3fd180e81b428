// What a manuscript reports about one sample.
import ./averages { Scale }
import ./clauses { Clause, Field, Line, Mistake }
import ./figure { Figure }
import ./spread { Spread, SpreadKind }

// Beyond this, p-values can't be computed accurately.
pub const max_count = 10_000_000_000

pub type Count = Int where 0 <= it <= max_count
pub type PositiveCount = Int where 1 <= it <= max_count

// Each person's score is the average of `items` whole-number answers.
pub data WholeAnswers { items: PositiveCount, scale: Scale? }

pub data Summary {
  size: PositiveCount?,
  mean: Figure?,
  spread: Spread?,
  answers: WholeAnswers?,
  percent: Figure?,
  count: Count?,  // the number of cases that the percentage is said to be
}

pub fn Summary.takes(field: Field) -> Bool {
  field is :size | :mean | :deviation | :standard_error | :whole | :items | :percent | :count
}

// Whether this summary holds what a clause says.
pub spec fn Summary.records(self, field: Field, clause: Clause) -> Bool {
  text = clause.value
  match field {
    :size => is_size_in(text, @size)
    :mean => @mean is some(mean) and mean.printed == text
    :deviation | :standard_error =>
      @spread is some(spread) and spread.kind.field == field and spread.figure.printed == text
    :percent => @percent is some(percent) and percent.printed == text
    :count => @count is some(count) and parsed_int(text) == Int(count)
    :whole => @answers is some(whole) and (text == "" or whole.scale is not none)
    :items => @answers is some(whole) and parsed_int(text) == Int(whole.items)
    else => false
  }
}

// A size is only taken to be missing if it isn't a number.
pub spec fn is_size_in(text: [u8], size: PositiveCount?) -> Bool {
  if size is some(number) { parsed_int(text) == Int(number) } else { parsed_int(text) is none }
}

pub fn Summary.read(line: Line) -> Summary {
  line.needs(:items, :whole)
  line.needs(:count, :percent)
  Summary {
    size: read_size(line.value(:size) else ""),
    mean: read_figure(line, :mean),
    spread: read_spread(line),
    answers: read_answers(line),
    percent: read_figure(line, :percent),
    count: if line.value(:count) is some(text) { read_count(text) } else { none },
  }
}

// Returns none if the text says that the manuscript gives no sample size.
pub fn read_size(text: Str) -> PositiveCount? {
  claim if succeeds { is_size_in(text, result) }

  if not text.bytes.any(byte => byte.is_digit()) and says_missing(text) { return none }
  read_positive_count(:size, text)
}

const punctuation = ascii_set(" ?-./()[]")

fn says_missing(text: Str) -> Bool {
  lowered = text.lower_ascii().replace("—", "-")
  letters = lowered.split_in(punctuation).join("")
  letters is "" | "na" | "nr" | "unknown" | "missing" | "notreported" | "notstated" | "notgiven"
}

fn read_positive_count(field: Field, text: Str) -> PositiveCount {
  if text.to_int() is some(number) and PositiveCount.of(number) is some(count) { return count }
  fail Mistake.expected(field.title, "a whole number from 1 to {max_count}", text)
}

pub fn read_count(text: Str) -> Count {
  if text.to_int() is some(number) and Count.of(number) is some(count) { return count }
  fail Mistake.expected("a count", "a whole number from 0 to {max_count}", text)
}

pub fn read_figure(line: Line, field: Field) -> Figure? {
  text = try line.value(field)
  figure = Figure.read(text) else fail Mistake.expected(field.title, "a number", text)
  if field is :deviation | :standard_error and figure.numerator.negative {
    fail Mistake.expected(field.title, "0 or more", text)
  }

  figure
}

fn read_spread(line: Line) -> Spread? {
  line.allows_one_of([:deviation, :standard_error])
  kind = try SpreadKind.all.first_where(candidate => line.clauses.has(candidate.field))
  Spread { kind, figure: try read_figure(line, kind.field) }
}

// Reads "whole" or "whole 1 to 7", with the number of items if there is one.
fn read_answers(line: Line) -> WholeAnswers? {
  clause = try line.clauses.get(:whole)
  scale = read_scale(clause.value)
  if not clause.is_bare() or (scale is none and clause.value != "") {
    fail Mistake { message: "write \"whole\" alone, or with a scale, as in \"whole 1 to 7\"" }
  }

  WholeAnswers { items: read_positive_count(:items, line.value(:items) else "1"), scale }
}

fn read_scale(text: Str) -> Scale? {
  [first, "to", last] = text.words().list() else return none
  (lowest, highest) = (try first.to_int(), try last.to_int())
  if lowest < highest { Scale { lowest, highest } } else { none }
}
