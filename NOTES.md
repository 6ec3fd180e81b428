# Notes

## Rules that must always hold
1. No author is queried about a figure that some permitted rounding explains.
2. An average of whole-number answers, or a percentage, is queried exactly when no whole total
   gives it. No floating-point error can tip that.
3. Trailing zeros count: 3.50 says more than 3.5.
4. A figure whose sample size is missing is unchecked. It's never a query, and never an error.
5. Queries that would change a conclusion come first, and no query is lost.
6. A line that can't be read is never skipped or guessed at.
7. A query says what was computed and asks for a check. It never blames anyone.
8. A correct report of real data, by any method that README.md names, draws no query.
9. The order in which the groups are given never changes a verdict or a rank.
10. Every estimate, interval and SE has its own row in the record.

## Other rules

### Reading
- A line ends at any of Unicode's line breaks, such as a lone carriage return or a form feed. Byte-order
  marks are ignored at the start of any line, even after spaces, so files can be joined.
- Labels that differ only in how an accent is encoded are the same label. Each is shown as it was typed.
- A label is refused if it holds `=`, a clause such as `F < 1`, or among its other words a bound on p
  or on a statistic with degrees of freedom, or `% CI` and two numbers. A percentage, `ns` or a bound
  on SE, SEM or an estimate's name is part of the label, as in `Se < 70:` or `HR > 100:`.
- An n is also missing if it's a dash, NA, unknown, missing, or not reported, stated or given, with or
  without dots, slashes or brackets. Other words are refused, since they may spell a number.
- These are taken for slips in entry, and refused:
  - a negative SD, SE, F, chi-squared, ratio or end of a ratio's interval
  - a p above 1, an n of 0, and degrees of freedom below 1
  - a line with both an SE and an SD, or with two estimates, and an SE on a test's line
  - an interval with no estimate, or whose first end is printed as more than its second
  - `student`, `welch` or `paired` with a table, or with more than two groups

### What a figure stands for
- An SE stands for every value that rounds to it, and its SD for each of those times √n. No check uses
  the SD that the record shows. That's the printed SE × √n, to the nearest at the SE's decimal places
  even under `--rounding any`. With no n, the row has the SE alone.
- A strict bound isn't rounded, so .052 isn't `p < .05`. `p <= .05` allows all that `p = .05` does.
- `p = .000` means a p that rounds to zero. `p < .000` is queried wherever a tiny bound would pass.
- A whole `mu` is exact, and one with decimal places is a rounded figure.
- Whole degrees of freedom are exact, unless they could be Welch's.

### Statistics
- One method has to explain a test's degrees of freedom, statistic and p together, though p may have
  been looked up from the rounded figures. If either of the others is queried, p passes if it follows
  from the printed test or from the recomputed one.
- An F is taken to be corrected, and isn't recomputed, if its degrees of freedom have a fraction, or
  have decimal places and are below a one-way ANOVA's.
- With no groups, a test's N only sets an upper limit on the degrees of freedom of t or F.
- Welch's degrees of freedom may have been rounded down, in a t-test that says `welch` or names its
  groups. Where they're printed, that holds even if a group's n is missing. It also holds for an interval,
  and for a p with no printed ones, but there a query shows, and is ranked by, the unrounded ones. An
  interval, or a p with no statistic, may use any value between the rounded-down ends of their range,
  and one fewer than the least if an SD may be zero. A p beside a t may not.
- A paired t may have any correlation. If a paired test's groups differ in size, the complete pairs have
  a number, means and percentages of their own. So its N is only queried if it's more than both groups
  together, and its `diff` or `RR` passes if the reported summaries give it, and is otherwise unchecked.
- A p with no statistic is unchecked if a named group has no n. It's also unchecked if it fits nothing
  and a test that it may be from lacks a figure, as when groups give percentages and means but no SD or
  SE. Beside an estimate, a mean with no SD still counts as given. The Wald test is of the ratio's
  logarithm, on any counts for which that's defined. `one-tailed` means either tail of t, Wald's test,
  Fisher's or a chi-squared of one degree of freedom, and any other test keeps its usual p.

### Estimates and intervals
- A ratio has to come exactly from whole counts, so it can be queried inside the range that its query
  shows.
- An estimate that has groups or a table is held only to those, and never to its own interval.
- Each end of an interval is held to its own range, both by one method and in one order of the groups.
  That's the estimate's order, if it fits in just one.
- With no groups, table or statistic, a 95% interval means p < .05 if it excludes the null value, p > .05
  if it includes it, and nothing if rounding leaves that in doubt. A two-tailed p or `ns` is held to
  that. The null value is 0 for `diff` and 1 for a ratio.

### Ranking queries
- Queries about a mean, an SD, an SE, a percentage or the total of some groups or a table come last. So
  do those about an estimate, except that one outside its interval, with no groups or table, "might"
  change a conclusion.
- At the usual level, `p <= .05` claims significance, `p >= .05` denies it, and `p = .05` could be
  either.
- A one-tailed test's query is ranked by the tail that p is in, by both after `ns` or `p > .05`, and by
  the predicted one if nothing is said of p. So a p above .5 is ranked by the far tail alone.
- A query about more degrees of freedom than N allows is ranked by the p-value at that limit, or as
  "might" if N is 1.
- A query about an interval would change a conclusion if just one of the reported and recomputed
  intervals includes the null value. It might if rounding or the method leaves either in doubt.
