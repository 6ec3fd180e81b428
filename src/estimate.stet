// What a manuscript reports about the size of an effect.
import ./clauses { Clause, Field, Line, Mistake, estimate_fields }
import ./design { Design }
import ./exact { Fractions, decimal_text }
import ./figure { Figure, Rounding }
import ./significance { Conclusion }

// The null value is what a measure comes to if there's no effect.
pub table Measure | field: Field  | null_value: Int | allows: Str {
  difference      | :difference   | 0               | "only two groups"
  odds_ratio      | :odds_ratio   | 1               | "only two groups, or a 2 by 2 table"
  risk_ratio      | :risk_ratio   | 1               | "only two groups, or a 2 by 2 table"
  hazard_ratio    | :hazard_ratio | 1               | "no groups or table"
}

pub data Estimate { measure: Measure, value: Figure, interval: ConfidenceInterval? }

pub Estimate is Shown {
  fn text(self) -> Text { "{@measure.field.title} = {@value}" }
}

// The level is exact, and so is alpha, which is .05 at a level of 95.
pub data ConfidenceInterval { level: Figure, alpha: Figure, low: Figure, high: Figure }

pub ConfidenceInterval is Shown {
  fn text(self) -> Text { "{@level}% CI {@low} to {@high}" }
}

// An interval is significant, at its own level, if it excludes the null value however it's rounded.
pub fn ConfidenceInterval.conclusion(self, measure: Measure, rounding: Rounding) -> Conclusion {
  null = Fractions.of(measure.null_value)
  (low, high) = (@low.values(rounding), @high.values(rounding))
  if null.is_below(low) or high.is_below(null) { return :significant }
  if low.is_below(null) and null.is_below(high) { :not_significant } else { :unclear }
}

// Whether this estimate holds what a clause says.
pub spec fn Estimate.records(self, field: Field, clause: Clause) -> Bool {
  if field is not :interval {
    return @measure.field == field and @value.printed == clause.value
  }

  @interval is some(interval) and clause.arguments == interval.level.printed
}

// Returns none if the line has no estimate.
pub fn Estimate.read(line: Line, design: Design) -> Estimate? {
  claim if succeeds {
    every field, clause in line.clauses {
      if field is :interval or estimate_fields.has(field) {
        result is some(estimate) and estimate.records(field, clause)
      }
    }
  }

  line.allows_one_of(estimate_fields)
  for measure in Measure.all {
    text = line.value(measure.field) else continue
    if not suits(measure, design) {
      fail Mistake { message: "{measure.field.title} takes {measure.allows}" }
    }

    return Estimate {
      measure,
      value: read_value(measure.field.title, text, measure),
      interval: if line.clauses.get(:interval) is some(clause) {
        read_confidence_interval(clause, measure)
      } else {
        none
      },
    }
  }

  if line.clauses.has(:interval) {
    fail Mistake { message: "an interval needs diff, OR, RR or HR on the same line" }
  }

  none
}

fn suits(measure: Measure, design: Design) -> Bool {
  design is :unstated or match measure {
    :difference => design is :groups([_, _])
    :odds_ratio | :risk_ratio => design.is_two_by_two()
    :hazard_ratio => false
  }
}

fn read_value(subject: Str, text: Str, measure: Measure) -> Figure {
  figure = Figure.read(text) else fail Mistake.expected(subject, "a number", text)
  if figure.numerator.negative and measure is not :difference {
    fail Mistake.expected(subject, "0 or more", text)
  }

  figure
}

fn read_confidence_interval(clause: Clause, measure: Measure) -> ConfidenceInterval {
  text = clause.arguments else fail Mistake { message: "an interval needs a level" }
  (level, alpha) =
    read_level(text) else fail Mistake.expected("an interval's level", "between 0 and 100", text)
  [low, high] = split_ends(clause.value).map(end => read_value("an interval's end", end, measure))
    else fail Mistake {
      message: "write an interval as in 95% CI 0.10 to 1.08, or 95% CI [0.10, 1.08]",
    }

  if high.exactly().is_below(low.exactly()) {
    fail Mistake { message: "an interval's lower end has to come first" }
  }

  ConfidenceInterval { level, alpha, low, high }
}

// Returns a level with its alpha.
fn read_level(text: Str) -> (Figure, Figure)? {
  level = try Figure.read(text)
  if not (Fractions.of(0).is_below(level.exactly())
      and level.exactly().is_below(Fractions.of(100))) {
    return none
  }

  whole = level.denominator.mul_int(100)
  alpha = decimal_text(whole.sub(level.numerator), whole, level.places + 2)
  (level, try Figure.read(alpha.trim_prefix("0")))
}

// Splits "1 to 2", "[1, 2]" or "(1, 2)". Anything else gives no ends.
fn split_ends(text: Str) -> List<Str> {
  inside = text.strip_prefix("[")?.strip_suffix("]") else text.strip_prefix("(")?.strip_suffix(")")
  if inside is some(ends) { return ends.split(',').map(end => end.trim()) }
  [low, word, high] = text.words().list() else return []
  if word.equals_no_case_ascii("to") { [low, high] } else { [] }
}
