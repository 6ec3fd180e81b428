// Helpers that several test files share.
import ./figure { Figure }
import ./finding { Finding, Subject }
import ./hypothesis { Test }
import ./hypothesis_checks { check_test }
import ./interval { Interval }
import ./manuscript { read_entries }
import ./share { Share }
import ./significance { Alpha, Policy }
import ./spread { Spread }
import ./t_statistics { Group }

pub fn printed(text: Str) -> Figure { Figure.read(text) else panic("a test's figure is valid") }

pub fn standard_deviation(text: Str) -> Spread {
  Spread { kind: :deviation, figure: printed(text) }
}

pub fn standard_error(text: Str) -> Spread {
  Spread { kind: :standard_error, figure: printed(text) }
}

// Names each verdict: an unchecked figure by what's lacking, and a queried one by its impact.
pub fn verdicts(findings: [Finding]) -> Text {
  names = findings.map(found => match found.verdict {
    :consistent => "consistent"
    :unchecked(gap) => "{gap.name}"
    :inconsistent(query) => "{query.impact.name}"
  })

  names.join(", ")
}

pub fn queries(findings: [Finding]) -> Text {
  var texts = List<Text>()
  for found in findings {
    if found.verdict is :inconsistent(query) { texts.push(query.text) }
  }

  texts.join("\n")
}

pub fn mistakes(text: Str) -> Text {
  _ = read_entries(text) catch unreadable {
    return unreadable.lines.map(line => "{line.line_number}: {line.message}").join("\n")
  }

  "none"
}

// Returns the test on the last line.
pub fn test_in(text: Str) -> Test {
  entries = read_entries(text)
  :test(reported) = entries[entries.size - 1].reported else panic("the last line is a test")
  reported
}

pub fn usual_policy() -> Policy { Policy { rounding: :nearest, alpha: Alpha.usual() } }

pub fn checked_test(text: Str) -> List<Finding> { check_test(test_in(text), usual_policy()) }

// Returns the verdict on every figure of a test, in the record's order. The test may name any of
// the summaries.
pub fn judged(summaries: Str, line: Str) -> Text { verdicts(checked_test(summaries + line)) }

// Returns the verdict on just one figure of the test on the last line.
pub fn verdict_on(subject: Subject, text: Str) -> Text {
  verdicts(checked_test(text).filter(found => found.subject == subject))
}

// The same for its last figure, which is its p-value or ns.
pub fn p_verdict(text: Str) -> Text { verdicts(checked_test(text).last_items(1)) }

pub fn exact_group(size: Int, mean: F64, deviation: F64) -> Group {
  Group { size, mean: Interval.at(mean), deviation: Interval.at(deviation) }
}

pub fn rounded_group(size: Int, mean: Str, deviation: Str) -> Group {
  Group {
    size,
    mean: printed(mean).interval(:nearest),
    deviation: printed(deviation).interval(:nearest).abs(),
  }
}

// Makes a share from three numbers in any order. The two least bound its count, and the greatest is
// its size, apart from any spare cases that never have the outcome.
pub fn share_from(numbers: [Int], spare_cases: Int = 0) -> Share {
  [fewest, most, largest] = numbers.sorted() else panic("there are three")
  Share { size: max(largest + spare_cases, 1), fewest, most }
}

// How far a float may be from the expected one: a share of that, and a fixed amount on top.
pub data Tolerance { relative: F64, absolute: F64 = 0.0 }

pub fn Tolerance.allows(self, found: F64, expected: F64) -> Bool {
  (found - expected).abs() <= @relative * expected + @absolute
}

pub fn Tolerance.allows_ends(self, found: Interval, expected: Interval) -> Bool {
  @allows(found.low, expected.low) and @allows(found.high, expected.high)
}

// Whether a range has these ends to nine places. It's for values that were worked out by hand,
// which are all small. Drawn ones may be of any size, so they need a Tolerance.
pub fn is_near(range: Interval, low: F64, high: F64) -> Bool {
  (range.low - low).abs() < 1e-9 and (range.high - high).abs() < 1e-9
}
