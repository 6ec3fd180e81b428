// Writes the queries for the authors, and the record of every check for the editor.
import printf
import unicode
import unicode/wrapping
import ./finding { Impact, Verdict }
import ./review { Checked, Queried }

const text_width = 74.0

table heading(impact: Impact) -> Str {
  :changes    => "Queries that would change a conclusion"
  :may_change => "Queries that might change a conclusion"
  :none_seen  => "Queries with no known effect on a conclusion"
}

pub fn for_authors(queries: [Queried]) -> Text {
  if queries.is_empty() { return "No queries for the authors.\n" }

  var paragraphs = List<Text>()
  for index, queried in queries {
    impact = queried.query.impact
    if index == 0 or impact != queries[index - 1].query.impact { paragraphs.push(heading(impact)) }
    paragraphs.push(numbered(index + 1, queried))
  }

  paragraphs.join("\n\n") + "\n"
}

fn numbered(number: Int, queried: Queried) -> Text {
  label = printf.replace_control_chars(queried.source.label)
  text = if label.is_empty() { queried.query.text } else { "{label}: {queried.query.text}" }
  rows = wrapping.at_spaces(text, text_width, word => F64(word.char_count()))
  marker = "{number}. "
  marker + rows.join("\n" + " ".repeat(marker.size))
}

pub fn for_editor(figures: [Checked]) -> Text {
  if figures.is_empty() { return "No figures were entered.\n" }

  var rows: List<List<Text>> = [["Line", "Label", "Figure", "Result"]]
  for figure in figures {
    Checked { source, finding } = figure
    rows.push(["{source.line_number}", source.label, finding.figure, describe(finding.verdict)])
  }

  consistent = figures.count(figure => figure.finding.verdict is :consistent)
  inconsistent = figures.count(figure => figure.finding.verdict is :inconsistent(_))
  unchecked = figures.count(figure => figure.finding.verdict is :unchecked(_))
  totals = "{consistent} consistent, {inconsistent} inconsistent, {unchecked} unchecked"
  "For the editor: {totals}\n\n{unicode.format_table(rows, [:right])}"
}

fn describe(verdict: Verdict) -> Text {
  match verdict {
    :consistent => "consistent"
    :unchecked(gap) => "unchecked: {gap.reason}"
    :inconsistent(_) => "inconsistent"
  }
}
