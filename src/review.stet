// Checks a whole manuscript, and puts its queries in order.
import ./estimate_rules
import ./finding { Finding, Query }
import ./hypothesis_checks { check_test }
import ./hypothesis_rules
import ./manuscript { Entry }
import ./significance { Policy }
import ./summary_checks { check_summary }
import ./summary_rules

// Where a figure was entered.
pub data Source { line_number: Int, label: Text }

pub data Checked { source: Source, finding: Finding }
pub data Queried { source: Source, query: Query }

pub fn check_all(entries: [Entry], policy: Policy) -> List<Checked> {
  // Nothing is dropped, added or reordered, so the claims on check_entry cover the whole result.
  claim result == entries.flat_map(entry => check_entry(entry, policy))

  entries.flat_map(entry => check_entry(entry, policy))
}

fn check_entry(entry: Entry, policy: Policy) -> List<Checked> {
  // Every figure that was entered has one finding, which names the line that it's on.
  claim accounts_for(result.map(checked => checked.finding), entry, policy)
  claim every checked in result {
    checked.source.line_number == entry.line_number and checked.source.label == entry.label
  }

  source = Source { line_number: entry.line_number, label: entry.label }
  findings = match entry.reported {
    :summary(summary) => check_summary(summary, policy.rounding)
    :test(test) => check_test(test, policy)
  }

  findings.map(finding => Checked { source, finding })
}

spec fn accounts_for(findings: [Finding], entry: Entry, policy: Policy) -> Bool {
  match entry.reported {
    :summary(summary) => summary_rules.accounts_for(findings, summary, policy.rounding)
    :test(test) => hypothesis_rules.accounts_for(findings, test)
      and every found in findings { estimate_rules.is_right(found, test, policy.rounding) }
  }
}

// Returns the queries, the most pressing first, and otherwise in the order of the manuscript.
pub fn ordered_queries(figures: [Checked]) -> List<Queried> {
  claim is_permutation(result, figures.filter_map(figure => figure.query()))
  claim every i in 1..result.size {
    Int(result[i - 1].query.impact) <= Int(result[i].query.impact)
  }

  // A query that would change a conclusion is never buried below one that wouldn't.
  claim every i in 1..result.size {
    if result[i].query.impact is :changes { result[i - 1].query.impact is :changes }
  }

  figures.filter_map(figure => figure.query()).sorted_by(queried => Int(queried.query.impact))
}

fn Checked.query(self) -> Queried? {
  claim (result is not none) == (@finding.verdict is :inconsistent(_))
  claim if result is some(queried) {
    @finding.verdict == :inconsistent(queried.query) and queried.source == @source
  }

  :inconsistent(query) = @finding.verdict else return none
  Queried { source: @source, query }
}
