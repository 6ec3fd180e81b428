# Notes

## Open questions about the spec
- **Which roundings are permitted?** By default, to the nearest, with a tie going either way.
  `--rounding any` also permits rounding up or down, which covers figures that were cut short.
- **Does `t(28) = 2.20, p = .40` lack a sample size?** It's checked, since the degrees of freedom
  are all that a p-value needs. Whatever does need an n that's missing is unchecked.
- **What changes a conclusion?** A test that moves to the other side of the significance level,
  in either direction. The level is .05 unless the editor gives another.
- **Should every impossible SD be queried?** A few pass, such as `n = 2, M = 5.00, SD = 2.00, whole`.
  Catching them all would take a search for answers that fit.
- **Should a percentage in a label be refused?** `Dropout 33.3%: n = 40` checks nothing and has no row
  in the record. Refusing it would refuse `Saline 0.9%:` too. Likewise `# of errors: n = 28, …` is a
  comment, and refusing it would stop an editor from commenting out a line.
- **Should more unstated methods be tried?** These can be queried though they're correct: a paired t with
  neither `paired` nor degrees of freedom; Welch's t with its degrees of freedom rounded down, and
  neither `welch` nor groups; Welch's F of some groups, with degrees of freedom that are whole or equal
  an ANOVA's; and a continuity correction on one row of counts. Allowing them would hide real slips.
- **Should a one-tailed p above .5 be ranked by both tails?** `t(28) = 3.0, p = .60, one-tailed` is
  compared with .997 and comes last, though the other tail is significant.
- **Should p and `ns` be checked against each other?** Each is only held to the statistic, so
  `t(28) = 2.0, p < .05, ns` passes.

## Rules that must always hold
1. No author is queried about a figure that some permitted rounding explains.
2. An average of whole-number answers, or a percentage, is queried exactly when no whole total
   gives it. No floating-point error can tip that.
3. Trailing zeros count: 3.50 says more than 3.5.
4. A figure whose sample size is missing is unchecked. It's never a query, and never an error.
5. Queries that would change a conclusion come first, and no query is lost.
6. A line that can't be read is never skipped or guessed at.
7. A query says what was computed and asks for a check. It never blames anyone.

## Other rules
- If any line can't be read, every such line is listed and no report is printed.
- A line ends at any of Unicode's line breaks, such as a lone carriage return or a form feed.
- A label is refused if it holds `=`, a clause such as `F < 1`, or among its other words a bound on p
  or on a statistic with degrees of freedom. A percentage or `ns` there is part of the label, as in
  `Saline, 0.9%:`, and isn't checked.
- An n is also missing if it's a dash, NA, unknown, missing, or not reported, stated or given, with or
  without dots, slashes or brackets. Other words are refused, since they may spell a number.
- A negative SD, F or chi-squared, a p above 1, an n of 0 and degrees of freedom below 1 are taken
  for slips in entry, and refused.
- Sizes, counts and degrees of freedom go up to ten billion. A figure has at most 100 digits before
  its point, and 5,000 digits or places in all.
- A strict bound isn't rounded, so .052 isn't `p < .05`. `p <= .05` allows all that `p = .05` does.
- `ns` means a p above the significance level, and `p = .000` means one that rounds to zero.
- P-values below about 1e-300 aren't told apart.
- A query "might" change a conclusion if the reported or the recomputed p could be on either side of
  the level. Queries about a mean, an SD, a percentage or the total of some groups or a table are in the
  last group.
- At the usual level, `p <= .05` claims significance, `p >= .05` denies it, and `p = .05` could be
  either.
- The sign of t is ignored, so a one-tailed p may be either tail, and a one-tailed `ns` always passes.
  A query is ranked by the tail that p is in, by both after `ns` or `p > .05`, and by the predicted
  one if nothing is said of p.
- A t-test of no stated kind may be Student's or Welch's. It may be paired too, with any correlation,
  if both groups have the same n and the degrees of freedom are n - 1.
- If a paired test's groups differ in size, its N is only queried if it's more than both together.
- A 2 by 2 chi-squared may have Yates's correction.
- Whole degrees of freedom are exact, unless they could be Welch's estimate. In a t-test that says
  `welch` or names its groups, that may also have been rounded down, even if a group's n is missing.
- An F is taken to be corrected, and isn't recomputed, if its degrees of freedom have a fraction, or
  have decimal places and are below a one-way ANOVA's.
- A whole `mu` is exact, and one with decimal places is a rounded figure.
- One method has to explain a test's degrees of freedom, statistic and p together, though p may have
  been looked up from the rounded figures. If either of the others is queried, p passes if it follows
  from the printed test or from the recomputed one.
- With no groups, a test's N only sets an upper limit on the degrees of freedom of t or F. A query
  about them is ranked by the p-value at that limit, or as "might" if N is 1.
- The recomputed range is a little wider than it need be for an F of more than 12 groups, and for a
  chi-squared of three or more percentages that each allow several counts.
