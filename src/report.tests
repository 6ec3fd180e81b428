import ./finding { query }
import ./review { Source }

type WordCount = Int where 0 <= it <= 40
data Drawn { impact: Impact, has_label: Bool, word_count: WordCount }

fn queried(index: Int, drawn: Drawn) -> Queried {
  text = List.filled_by(drawn.word_count + 1, word => "{index}-{"x".repeat(word * 2)}").join(" ")
  :inconsistent(asked) = query(drawn.impact, "it", text, "it") else panic("it's a query")
  Queried {
    source: Source { line_number: index, label: if drawn.has_label { "Row {index}" } else { "" } },
    query: asked,
  }
}

test "every word of every query is printed once, under its own heading" (drawn: List<Drawn>) {
  all = List.filled_by(drawn.size, index => queried(index, drawn[index]))
  var ordered = List<Queried>(), expected = List<Text>()
  for (impact, title) in [
    (Impact.changes, "Queries that would change a conclusion"),
    (Impact.may_change, "Queries that might change a conclusion"),
    (Impact.none_seen, "Queries with no known effect on a conclusion"),
  ] {
    for index, member in all.filter(member => member.query.impact == impact) {
      if index == 0 { expected.push(title) }
      ordered.push(member)
      label = if member.source.label == "" { "" } else { "{member.source.label}: " }
      expected.push("{ordered.size}. {label}{member.query.text}")
    }
  }

  if all.is_empty() { expected.push("No queries for the authors.") }
  paragraphs = for_authors(ordered).split_text("\n\n").map(rows => rows.words().list().join(" "))
  expect paragraphs == expected
}
