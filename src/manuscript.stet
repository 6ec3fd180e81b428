// Reads the file in which an editor has entered a manuscript's figures, one result on each line.
import unicode
import ./clauses { Field, Line, Mistake }
import ./design { Labels }
import ./hypothesis { Kind, Test, belongs, result_fields }
import ./summary { Summary }

pub data Entry { line_number: Int, label: Text, reported: Reported }
pub type Reported = summary(Summary) | test(Test)

// Whether this entry holds what every clause of a line says.
spec fn Entry.records(self, line: Line) -> Bool {
  @label == line.label and every field, clause in line.clauses {
    match @reported {
      :summary(summary) => summary.records(field, clause)
      :test(test) => test.records(field, clause)
    }
  }
}

pub data BadLine { line_number: Int, message: Text }

// Holds every line that can't be read, so that the editor can mend them all at once.
pub data Unreadable { lines: List<BadLine> }

// Old Macs, word processors and PDFs end lines with these. If they didn't count, a comment or a
// label could swallow the figures that an editor sees on the next line.
const line_breaks: List<Text> = ["\r\n", "\r", "\u{b}", "\u{c}", "\u{85}", "\u{2028}", "\u{2029}"]

fn lines_of(text: Str) -> List<Text> {
  var unified: Text = text
  for line_break in line_breaks {
    if unified.contains(line_break) { unified = unified.replace(line_break, "\n") }
  }

  // Files may have been joined, so any line may begin with a byte-order mark.
  unified.lines().map(line => {
    (_, rest) = unicode.split_prefix_where(line, char => char == '\u{feff}' or char.is_space())
    "{unicode.trim(rest)}"
  })
}

// Returns the number of each line that's neither blank nor a comment.
spec fn numbers_to_read(lines: [Text]) -> List<Int> {
  last = lines.last() else return []
  earlier = numbers_to_read(lines[..lines.size - 1])
  if last.size == 0 or last[0] == '#' { earlier } else { earlier + [lines.size] }
}

pub fn read_entries(text: Str) -> List<Entry> {
  // No line is skipped, and no clause of one.
  claim if succeeds {
    result.map(entry => entry.line_number) == numbers_to_read(lines_of(text))
  }

  claim if succeeds {
    every entry in result {
      lines_of(text).get(entry.line_number - 1) is some(source)
        and Line.read(source) returns line
        and entry.records(line)
    }
  }

  var entries = List<Entry>(), bad_lines = List<BadLine>(), labels = Labels.new()
  lines = lines_of(text)
  for index, line in lines {
    invariant if bad_lines.size == 0 {
      entries.map(done => done.line_number) == numbers_to_read(lines[..index])
    }

    line_number = index + 1
    if line.is_empty() or line.starts_with("#") { continue }

    entry = read_entry(line_number, line, labels) catch mistake {
      bad_lines.push(BadLine { line_number, message: mistake.message })
      continue
    }

    if entry.reported is :summary(summary) { labels.add(entry.label, summary) }
    entries.push(entry)
  }

  if not bad_lines.is_empty() { fail Unreadable { lines: bad_lines } }
  entries
}

fn read_entry(line_number: Int, text: Str, labels: Labels) -> Entry {
  claim if succeeds { result.line_number == line_number }
  claim if succeeds { Line.read(text) returns line and result.records(line) }

  line = Line.read(text)
  reported: Reported = match result_fields.first_where(field => line.clauses.has(field)) {
    some(main) => {
      kind = Kind.all.first_where(candidate => line.clauses.has(candidate.field))
      refuse_stray_clauses(line, main.title, field => belongs(field, kind))
      :test(Test.read(line, kind, labels))
    }
    none => {
      refuse_stray_clauses(line, "no statistic, p or estimate", field => Summary.takes(field))
      :summary(Summary.read(line))
    }
  }

  Entry { line_number, label: line.label, reported }
}

fn refuse_stray_clauses(line: Line, topic: Str, is_wanted: fn(Field) -> Bool) {
  for field, _ in line.clauses {
    if not is_wanted(field) {
      fail Mistake { message: "{field.title} doesn't belong on a line with {topic}" }
    }
  }
}
