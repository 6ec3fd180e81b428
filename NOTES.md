# Notes

## Open questions about the spec
- **Which roundings are permitted?** By default, to the nearest, with a tie going either way.
  `--rounding any` also permits rounding up or down, which covers figures that were cut short.
- **Does `t(28) = 2.20, p = .40` lack a sample size?** It's checked, since the degrees of freedom
  are all that a p-value needs. Whatever does need an n that's missing is unchecked.
- **What changes a conclusion?** A test that moves to the other side of the significance level,
  in either direction. The level is .05 unless the editor gives another.

## Rules that must always hold
1. No author is queried about a figure that some permitted rounding explains.
2. An average of whole-number answers, or a percentage, is queried exactly when no whole total
   gives it. No floating-point error can tip that.
3. Trailing zeros count: 3.50 says more than 3.5.
4. A figure whose sample size is missing is unchecked. It's never a query, and never an error.
5. Queries that would change a conclusion come first, and no query is lost.
6. A line that can't be read is never skipped or guessed at.
7. A query says what was computed and asks for a check. It never blames anyone.
