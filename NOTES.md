# Notes

## Rules that must always hold
1. No author is queried about a figure that some permitted rounding explains.
2. An average of whole-number answers, or a percentage, is queried exactly when no whole total
   gives it. No floating-point error can tip that.
3. Trailing zeros count: 3.50 says more than 3.5.
4. A figure whose sample size is missing is unchecked. It's never a query, and never an error.
5. Queries that would change a conclusion come first, and no query is lost.
6. A line that can't be read is never skipped or guessed at.
7. A query says what was computed and asks for a check. It never blames anyone.
8. A correct report of real data, by any method that README.md names, draws no query.
9. The order in which the groups are given never changes a verdict or a rank.
10. Every estimate and interval has its own row in the record.
11. Every SE has its own row in the record.

## Other rules
- A tie may be rounded either way. A conclusion changes if a test crosses the level in either direction.
- A p-value is checked against printed degrees of freedom even if there's no n.
- A few impossible SDs pass, such as `n = 2, M = 5.00, SD = 2.00, whole`.
- An SE stands for every value that rounds to it, and its SD for each of those times √n. The SD beside
  it in the record is only shown, and no check uses it. It's the printed SE × √n, to the nearest at the
  SE's decimal places even under `--rounding any`. With no n, the row has the SE alone.
- If any line can't be read, every such line is listed and no report is printed.
- A line ends at any of Unicode's line breaks, such as a lone carriage return or a form feed.
- Byte-order marks are ignored at the start of any line, even after spaces, so files can be joined.
- Labels that differ only in how an accent is encoded are the same label. Each is shown as it was typed.
- A line that begins with `#` is a comment, even `# of errors: n = 28`.
- A label is refused if it holds `=`, a clause such as `F < 1`, or among its other words a bound on p
  or on a statistic with degrees of freedom, or `% CI` and two numbers. A percentage, `ns` or a bound
  on SE, SEM or an estimate's name is part of the label, as in `Saline, 0.9%:`, `Se < 70:` or
  `HR > 100:`, and isn't checked.
- A label such as `Control, week 4` is accepted, but its comma stops a test from naming it as a group.
- An n is also missing if it's a dash, NA, unknown, missing, or not reported, stated or given, with or
  without dots, slashes or brackets. Other words are refused, since they may spell a number.
- A negative SD, F, chi-squared, ratio or end of a ratio's interval, a p above 1, an n of 0 and degrees
  of freedom below 1 are taken for slips in entry, and refused. So are two estimates on a line, and an
  interval with no estimate, or whose first end is printed as more than its second.
- A negative SE, a line with both an SE and an SD, and an SE on a test's line are refused.
- A bound on t is a bound on its size, so `t(58) < -3` is refused.
- `student`, `welch` and `paired` are refused with a table or with more than two groups.
- Sizes, counts and degrees of freedom go up to ten billion. A figure has at most 100 digits before
  its point, and 5,000 digits or places in all. An interval's level has two places fewer.
- A strict bound isn't rounded, so .052 isn't `p < .05`. `p <= .05` allows all that `p = .05` does.
- `ns` means a p above the significance level, and `p = .000` means one that rounds to zero.
- p and `ns` aren't checked against each other, so `t(28) = 2.0, p < .05, ns` passes.
- P-values below about 1e-300 aren't told apart. But none is below zero, so `p < .000` is queried
  wherever a tiny bound would pass.
- A query "might" change a conclusion if the reported or the recomputed p could be on either side of
  the level. Queries about a mean, an SD, an SE, a percentage or the total of some groups or a table
  are in the last group.
- At the usual level, `p <= .05` claims significance, `p >= .05` denies it, and `p = .05` could be
  either.
- The sign of t is ignored, so a one-tailed p may be either tail, and a one-tailed `ns` always passes.
  A query is ranked by the tail that p is in, by both after `ns` or `p > .05`, and by the predicted
  one if nothing is said of p. So a p above .5 is ranked by the far tail alone.
- A t-test of no stated kind may be Student's or Welch's. It may be paired too, with any correlation,
  if both groups have the same n and the degrees of freedom are n - 1.
- If a paired test's groups differ in size, its N is only queried if it's more than both together.
- A chi-squared may have Yates's correction if it's 2 by 2, but not on one row of counts. The
  correction stops at zero, as it does in R.
- Whole degrees of freedom are exact, unless they could be Welch's estimate. In a t-test that says
  `welch` or names its groups, that may also have been rounded down, even if a group's n is missing.
- An F is taken to be corrected, and isn't recomputed, if its degrees of freedom have a fraction, or
  have decimal places and are below a one-way ANOVA's.
- A whole `mu` is exact, and one with decimal places is a rounded figure.
- One method has to explain a test's degrees of freedom, statistic and p together, though p may have
  been looked up from the rounded figures. If either of the others is queried, p passes if it follows
  from the printed test or from the recomputed one.
- With no groups, a test's N only sets an upper limit on the degrees of freedom of t or F. A query
  about them is ranked by the p-value at that limit, or as "might" if N is 1.
- The recomputed range is a little wider than it need be for an F of more than 12 groups. So is that of
  Welch's interval, whose degrees of freedom and standard error are bounded separately.
- With no statistic, p passes if it fits any test that t, F or chi-squared would try. On 2 by 2 counts,
  Fisher's exact test is tried too, and beside `OR` or `RR` the Wald test of its logarithm, on any
  counts for which that's defined. If a kind of t-test is named, only that is tried. Otherwise, if every
  group gives a mean and a percentage, even with no SD, an estimate limits the tests to its own outcome.
- A p with no statistic that fits nothing is unchecked if a test that it may be from lacks a figure,
  since the report may be correct. An example is groups with percentages and means but no SD or SE.
- With no statistic, `one-tailed` means either tail of a test that has a direction: t, Wald's, Fisher's
  or a chi-squared of one degree of freedom. Any other test keeps its usual p.
- Fisher's test is tried on up to 100,000 cases. Beyond that, a p that nothing else fits is unchecked.
- An estimate passes if the means, or some whole counts that the percentages allow, give it exactly,
  with the groups in either order. So a ratio can be queried inside the range that its query shows.
- An estimate that has groups or a table is held only to those, and not to its own interval. So a query
  about it comes last even if it's outside its interval too, and if it's unchecked, it stays so.
- A paired `diff` or `RR` isn't queried if its groups differ in size. The complete pairs have means and
  percentages of their own, so it passes if the reported ones give it, and is otherwise unchecked.
- The interval of `diff` is Student's or Welch's, or the one named. It's unchecked if the test is paired,
  or is a t that may be. An unpaired ratio's is Wald's. Each end is held to its own range, both by one
  method and in one order, which is the estimate's if that fits in just one.
- Welch's interval may use degrees of freedom that were rounded down, and so may Welch's p if there's no
  statistic, or a t that's printed without them. A query shows, and is ranked by, the unrounded ones.
- If a cell may be zero, a ratio and its interval are unchecked. If a named group has no n, so are
  any estimate, its interval and a p with no statistic.
- With no groups or table, an estimate is queried if it's outside its interval under every permitted
  rounding, and "might" change a conclusion. Other queries about an estimate come last.
- With no groups, table or statistic, a two-tailed p or `ns` is queried if it contradicts the interval.
  A 95% interval means p < .05 if it excludes the null value, p > .05 if it includes it, and nothing if
  rounding leaves that in doubt. The null value is 0 for `diff` and 1 for a ratio.
- A query about an interval would change a conclusion if just one of the reported and recomputed
  intervals includes the null value. It might if rounding or the method leaves either in doubt.
