// What a check says about one figure.

pub data Finding { subject: Subject, figure: Text, verdict: Verdict }

// Which of a line's figures a finding is about, however it's worded.
pub type Subject = mean | spread | percent | total | df | statistic | estimate | interval | p | ns

// Lets a claim list the subjects that a line has.
pub spec fn Subject.only_if(self, is_stated: Bool) -> [Subject] {
  if is_stated { [self] } else { [] }
}

pub type Verdict = consistent | unchecked(Gap) | inconsistent(Query)

// Why a figure couldn't be checked.
pub table Gap     | reason: Str {
  no_sample_size  | "no sample size"
  not_whole       | "answers aren't marked as whole"
  no_mean         | "no mean"
  mean_queried    | "its mean is queried"
  too_few_cases   | "too few cases"
  no_data         | "no groups or table"
  no_df           | "no degrees of freedom"
  no_deviation    | "no SD"
  no_percent      | "no percentage"
  percent_queried | "a percentage is queried"
  unequal_pairs   | "the number of pairs isn't known"
  no_correlation  | "the correlation isn't known"
  corrected_df    | "a corrected F can't be recomputed"
  empty_category  | "a row or column has no cases"
  empty_cell      | "a cell may have no cases"
  too_many_cases  | "too many cases for Fisher's exact test"
}

// A question for the authors. No other module can word one for itself.
pub type Query { pub readonly impact: Impact, pub readonly text: Text }
  claim @text.starts_with("We could not reproduce ") and @text.ends_with("?")

// What the recomputed figure would do to a conclusion, the most pressing first.
pub type Impact = changes | may_change | none_seen

// Every query is worded here. It says what was tried and what came out, and never guesses at why.
pub fn query(impact: Impact, attempt: Str, outcome: Str, to_check: Str) -> Verdict {
  claim result is :inconsistent(asked) and asked.impact == impact

  text = "We could not reproduce {attempt}. {outcome}. Could you please check {to_check}?"
  :inconsistent(Query { impact, text })
}
