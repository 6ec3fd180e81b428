// Writes the queries for the authors, and the record of every check for the editor.
import printf
import unicode
import unicode/wrapping
import ./finding { Impact, Verdict }
import ./review { Checked, Queried }

const text_width = 74.0

table heading(impact: Impact) -> Str {
  :changes    => "Queries that would change a conclusion"
  :may_change => "Queries that might change a conclusion"
  :none_seen  => "Queries with no known effect on a conclusion"
}

type Paragraph = heading(Impact) | query(number: Int, read Queried)

spec fn Paragraph.impact(self) -> Impact {
  match self {
    :heading(impact) => impact
    :query(_, queried) => queried.query.impact
  }
}

spec fn Paragraph.queried(self) -> Queried? {
  if self is :query(_, queried) { queried } else { none }
}

pub fn for_authors(queries: [Queried]) -> Text {
  // The text has each paragraph of the outline, and nothing else.
  claim if queries.size > 0 {
    result == outline(queries).map(paragraph => paragraph.text()).join("\n\n") + "\n"
  }

  if queries.is_empty() { return "No queries for the authors.\n" }
  outline(queries).map(paragraph => paragraph.text()).join("\n\n") + "\n"
}

fn outline(queries: [Queried]) -> List<Paragraph> {
  // Each query is there once, in the order given.
  claim result.filter_map(paragraph => paragraph.queried()) == queries

  // A query follows its own heading, or another query of its rank.
  claim every i, paragraph in result {
    if paragraph is :query(_, _) { i > 0 and result[i - 1].impact() == paragraph.impact() }
  }

  // A heading is only there where the rank changes, and has a query under it.
  claim every i, paragraph in result {
    if paragraph is :heading(impact) {
      (i == 0 or result[i - 1].impact() != impact) and result.get(i + 1) is some(:query(_, _))
    }
  }

  var paragraphs = List<Paragraph>()
  for index, queried in queries {
    invariant if index == 0 {
      paragraphs.size == 0
    } else {
      paragraphs.last() is some(:query(_, last)) and last == queries[index - 1]
    }

    impact = queried.query.impact
    if index == 0 or impact != queries[index - 1].query.impact { paragraphs.push(:heading(impact)) }
    paragraphs.push(:query(index + 1, queried))
  }

  paragraphs
}

fn Paragraph.text(self) -> Text {
  match self {
    :heading(impact) => heading(impact)
    :query(number, queried) => numbered(number, queried)
  }
}

fn numbered(number: Int, queried: Queried) -> Text {
  label = printf.replace_control_chars(queried.source.label)
  text = if label.is_empty() { queried.query.text } else { "{label}: {queried.query.text}" }
  rows = wrapping.at_spaces(text, text_width, word => F64(word.char_count()))
  marker = "{number}. "
  marker + rows.join("\n" + " ".repeat(marker.size))
}

pub fn for_editor(figures: [Checked]) -> Text {
  if figures.is_empty() { return "No figures were entered.\n" }

  var rows: List<List<Text>> = [["Line", "Label", "Figure", "Result"]]
  for figure in figures {
    Checked { source, finding } = figure
    rows.push(["{source.line_number}", source.label, finding.figure, describe(finding.verdict)])
  }

  consistent = figures.count(figure => figure.finding.verdict is :consistent)
  inconsistent = figures.count(figure => figure.finding.verdict is :inconsistent(_))
  unchecked = figures.count(figure => figure.finding.verdict is :unchecked(_))
  totals = "{consistent} consistent, {inconsistent} inconsistent, {unchecked} unchecked"
  "For the editor: {totals}\n\n{unicode.format_table(rows, [:right])}"
}

fn describe(verdict: Verdict) -> Text {
  match verdict {
    :consistent => "consistent"
    :unchecked(gap) => "unchecked: {gap.reason}"
    :inconsistent(_) => "inconsistent"
  }
}
