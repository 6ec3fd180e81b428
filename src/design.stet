// What a test is said to have been computed from.
import unicode
import ./clauses { Line, Mistake, plain }
import ./figure { Figure }
import ./summary { Summary, read_count, read_figure }

pub type Design =
  | unstated
  | one_sample(Summary, tested_mean: Figure)
  | groups(List<Summary>)
  | counts(List<List<Int>>)

// The summaries that have been read so far, by the keys of their labels.
pub type Labels { summaries: Map<Text, List<Summary>> }

// Labels are the same if they differ only in typesetting, or in how an accent is encoded.
fn key_of(label: Str) -> Text { unicode.nfc(plain(label)) }

pub fn Labels.new() -> Labels { Labels { summaries: Map() } }

pub fn Labels.add(edit self, label: Str, summary: Summary) {
  if not label.is_empty() { @summaries.get_or_insert(key_of(label), []).push(summary) }
}

fn Labels.find(self, label: Str) -> Summary {
  found = @summaries.get(key_of(label))
    else fail Mistake { message: "no summary that was read above is labelled \"{label}\"" }
  [summary] = found else fail Mistake { message: "more than one summary is labelled \"{label}\"" }
  summary
}

pub fn Design.read(line: Line, is_t: Bool, labels: Labels) -> Design {
  claim if succeeds and line.clauses.has(:counts) { result is :counts(_) }
  claim if succeeds and line.clauses.has(:groups) { result is :groups(_) | :one_sample(_, _) }
  claim if succeeds and line.clauses.get(:tested_mean) is some(clause) {
    result is :one_sample(_, mean) and mean.printed == clause.value
  }

  line.needs(:tested_mean, :groups)
  line.allows_one_of([:groups, :counts])
  if line.value(:counts) is some(text) { return :counts(read_table(text)) }

  names = line.value(:groups) else return :unstated
  groups = read_groups(names, labels)
  tested_mean = read_figure(line, :tested_mean)
  if is_t and groups.size != if tested_mean is none { 2 } else { 1 } {
    fail Mistake { message: "t needs two groups, or one group and mu" }
  }

  if tested_mean is some(mean) { return :one_sample(groups[0], mean) }
  if groups.size < 2 {
    fail Mistake { message: "name two or more groups, as in groups = A vs B" }
  }

  :groups(groups)
}

// Reads "Control vs Treatment".
fn read_groups(text: Str, labels: Labels) -> List<Summary> {
  separated = text.replace(" vs. ", " vs ")
  names = separated.split_text(" vs ").map(name => name.trim())
  if Set.of(names.map(key_of)).size < names.size {
    fail Mistake { message: "a group is named twice" }
  }

  names.map(name => labels.find(name))
}

// Reads "10 20 / 30 30".
fn read_table(text: Str) -> List<List<Int>> {
  rows = text.split('/').map(row => row.words().map(word => Int(read_count(word))))
  if rows.any(row => row.size < 2 or row.size != rows[0].size) {
    fail Mistake {
      message: "each row of a table needs the same number of counts, and at least two",
    }
  }

  rows
}

pub spec fn Design.lacks_a_size(self) -> Bool {
  match self {
    :one_sample(summary, _) => summary.size is none
    :groups(summaries) => any summary in summaries { summary.size is none }
    :unstated | :counts(_) => false
  }
}

// Whether it's two groups, or a table of two rows and two columns.
pub fn Design.is_two_by_two(self) -> Bool { self is :groups([_, _]) | :counts([[_, _], [_, _]]) }

// Puts the groups or rows in a fixed order, so that not even a rounding error depends on theirs.
pub fn Design.sorted(self) -> Design {
  match self {
    :groups(summaries) => :groups(summaries.sorted_by(summary => {
      figures = [summary.mean, summary.spread?.figure, summary.percent]
      (
        summary.size else 0,
        summary.count else -1,
        figures.map(figure => "{figure?.printed else ""}"),
        summary.spread?.kind is some(:standard_error),
      )
    }))
    :counts(rows) => :counts(rows.sorted())
    :unstated | :one_sample(_, _) => self
  }
}

pub fn Design.reversed(self) -> Design {
  match self {
    :groups(summaries) => :groups(summaries.reversed())
    :counts(rows) => :counts(rows.reversed())
    :unstated | :one_sample(_, _) => self
  }
}

// What a query says that a figure was recomputed from.
pub fn Design.source(self) -> Str {
  if self is :counts(_) { "counts" } else { "summaries" }
}

// Returns the size of each group or row, or none if any is missing.
pub fn Design.sizes(self) -> List<Int>? {
  claim if @lacks_a_size() { result is none }
  claim if self is :groups(summaries) and result is some(sizes) {
    sizes.size == summaries.size
      and every i, size in sizes { summaries[i].size is some(n) and n == size }
  }

  match self {
    :unstated => none
    :one_sample(summary, _) => [try summary.size]
    :groups(summaries) => {
      var sizes = List<Int>()
      for summary in summaries { sizes.push(try summary.size) }
      sizes
    }
    :counts(rows) => rows.map(row => row.sum())
  }
}
