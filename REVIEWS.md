# Reviews

## 2027-01-08, at 6face4d

Two bugs were found, and one slip in printing. I tried:
- 71,000 lines of correct reports from simulated data, with groups as small as 2, SDs and SEs, and
  each kind of test and interval. Only Welch's test on rounded degrees of freedom drew queries.
- 136,000 random tests with extreme figures, each in two orders, across both kinds of rounding.
  Nothing panicked or hung, and no verdict or rank depended on the order.
- The rules for SE, the gaps that README.md and NOTES.md name, and test/large.sh.
- Empty, cut, doubled, joined and UTF-16 input, a folder, a full disk, and a report as input.

### Bugs

**1. A correct Welch p-value is queried if t is given without its degrees of freedom.**

    A: n = 5, M = 19.80, SD = 3.49
    B: n = 5, M = 24.20, SD = 1.79
    t = 2.51, p = .054, welch, groups = A vs B

There should be no query. The scores 18 26 19 18 18 and 24 22 27 24 24 give t = 2.507 on 5.96 degrees
of freedom, and rounding those down to 5 gives p = .0540. NOTES.md permits that rounding in a test that
says `welch` or names its groups, so its rules 1 and 8 apply. The program itself passes this p with
`t(5) = 2.51`, and with no t at all.

It exits with 1, and under "Queries that would change a conclusion" says "We could not reproduce
p = .054. We obtain .0457 to .0465". `ns` fares the same. Of 2,500 such reports, mostly of small
groups, 1,119 were queried.

**2. When two files are joined, a test can silently use a group from the wrong one.** The second file
has to begin with a byte-order mark, as some Windows programs save it, and then a repeated label.

    printf '\357\273\277Control: n = 30, M = 5.00, SD = 1.00\n' > one
    printf '\357\273\277Control: n = 30, M = 6.00, SD = 1.00\n' > two
    printf 'Therapy: n = 30, M = 5.00, SD = 1.00\nt(58) = 3.87, groups = Control vs Therapy\n' >> two
    cat one two | tmp/main

Each file passes alone, and the t is right. Joined, they should be refused with `more than one summary
is labelled "Control"`, as they are without the marks.

The program takes the first file's Control, obtains t = 0.000 to 0.039, and writes a query that "would
change a conclusion". The record shows two labels that look the same. If the second file begins with
`# Table 1` instead, that comment is refused as unreadable.

**3. A p-value just under .0001 is printed oddly.** `chi2(1) = 15.1368, p = .5` tells the authors "We
obtain 10.00e-5". The value is right, but should read `.000100` or `1.00e-4`.

### For the owner to decide

README.md or NOTES.md allows each of these, but each could hurt a user. All were run.

A wrong figure draws no query:
- **Should a p beside an OR be explained by the groups' means?** With `A: n = 30, M = 5.00, SD = 1.00, 50%`
  and `B: n = 30, M = 4.00, SD = 1.00, 40%`, all of `OR = 1.50, 95% CI 0.54 to 4.17, p < .001, groups = A vs B`
  is consistent, though the counts give p = .44 to .60. `p = .01` is queried, but only as "might".
- **Should skipped figures get a warning?** `# of errors: n = 28, M = 5.19, whole`, `#2: t(28) = 1.00, p = .01`
  and `Relapse 33.3%: n = 40` each hold an impossible figure. None gets a row, and the exit code is 0.
- **Should the record say when a figure passes only on a generous reading?** These are plain "consistent":
  - `t(2) = 4.00, p < .05`, whose p is .057, since 2 may be Welch's 2.49.
  - `OR = 2.20, table = 12 48 / 22 40`, whose OR is 0.45, since the groups may be reversed.
  - `t(28) = 9.00, ns, one-tailed`, since it may be the far tail.
  - `t(28) = 2.0, p < .05, ns`, which contradicts itself.
  - `n = 2, M = 5.00, SD = 2.00, whole`, which no two answers give.
- **Should plainly wrong figures stay unchecked?**
  - `p < .001, table = 30000 30000 / 30000 30000`, whose p is 1, has too many cases for Fisher's test.
  - `RR = 5.00, 95% CI 0.1 to 0.2, table = 20 0 / 10 10`, whose RR is 2, has an empty cell. Without
    the table, it would be queried for lying outside its interval.
  - `F(1.00, 40.00) = 1.00, groups = A vs B`, where the groups above give 15, is taken to be corrected.

A correct report draws a query:
- **May Welch's degrees of freedom be rounded to the nearest, as well as down?** Take
  `A: n = 3, M = 20.00, SD = 2.65` and `B: n = 4, M = 28.00, SD = 4.97`, and round 4.69 to 5. In
  `t(5) = 2.74, p = .041, diff = 8.00, 95% CI 0.51 to 15.49, welch, groups = A vs B`, p passes and the
  interval is queried, though both use the printed 5. With no t, p is queried too.
- **Should these head the list, as changing a conclusion?**
  - A paired t with neither `paired` nor degrees of freedom, even when its `N = 20` for two groups of
    20 passes because the test may be paired.
  - `t(5) = 2.49, p = .048`, with Welch's 5.9 rounded down, and neither `welch` nor groups.
  - `chi2(1) = 3.61, p = .057, table = 60 40`, which has a continuity correction.

Other:
- **Should more words mean a missing n?** `n = not available`, `n = none` and `n = unclear` stop the
  whole report with exit code 2. SPEC.md says that a missing size is never an error.
- **Is a long wait acceptable for a very precise ratio?** `RR = 1.00000000000001`, of two groups with
  `n = 10000000000, 50%`, took a minute. No real paper is likely to meet this.

## 2027-01-08, at 8c23cf8

The code is the same as in the review above, so its findings still stand. Two more bugs were found, and
in both a wrong figure passes. I tried:
- 135,000 lines of correct reports of counts, under both kinds of rounding: every 2 by 2 table with
  groups of up to 10, and larger ones with rare events, by Pearson's, Yates's, Fisher's and Wald's tests.
- 38,000 lines of correct reports of means, under both too, with up to 25 groups, figures in exponent
  form, and paired and one-sample tests. Neither set drew a query.
- 1,382 p-values against a high-precision reference, with up to ten billion degrees of freedom, 12,895
  real SDs and SEs, and the verdict and "nearest attainable" values of 30,000 means. All were right.
- How much wider than the truth a chi-squared's range is, by trying every count.
- The options, closed streams, a link, odd numbers, labels with control characters, a table of a million
  cells, labels of a megabyte, and 200,000 bad lines. Nothing panicked or hung.

### Bugs

**1. An impossible chi-squared passes for three or more percentages near 0% or 100%.**

    A: n = 150, 1%
    B: n = 150, 0%
    C: n = 150, 0%
    chi2(2) = 7.50, p = .024, groups = A vs B vs C

This should be a query that would change a conclusion. A has 1 or 2 cases and the others have none, so
chi-squared is 2.00 or 4.02, and p is at least .13. The program does write that query if it's given
`table = 2 148 / 0 150 / 0 150`.

It calls every figure consistent, and exits with 0. Its range is 1.002 to 8.036, so even `chi2(2) = 99.00`
only "might" change a conclusion. NOTES.md allows a range that's "a little wider than it need be", but
this one's top is twice the true one.

With three groups of `n = 300, 0%`, or of `n = 200, 100%`, there's no upper limit at all. The former
allow at most 2.00, yet `chi2(2) = 9999.00, p < .001` is consistent, and so is `p < .001` alone. With
just two such groups, `chi2(1) = 50.00` is rightly queried.

**2. An N that counts pairs passes in a test that can't be paired.** This one is minor.

    A: n = 20, M = 5.00, SD = 1.00
    B: n = 20, M = 4.00, SD = 1.00
    t(38) = 3.16, p = .003, N = 20, groups = A vs B

N should be queried, since the test has 40 cases. README.md says that a test of no stated kind is paired
"only if the degrees of freedom are n - 1", and these are 38. The program queries the same line with
`student` added, with `N = 21`, or with no groups.

It calls `N = 20` consistent, and exits with 0.

### For the owner to decide

All were run, and none is in the list above.

- **Should `paired` leave an OR or RR unchecked?** Take `A: n = 40, 50%` and `B: n = 40, 30%` as 40 pairs,
  of which 10 differ one way and 2 the other. `OR = 5.00, 95% CI 1.10 to 22.8, paired, groups = A vs B` is
  then correct. `paired` is accepted but ignored, and the interval's query "would change a conclusion".
- **May Yates's correction overshoot?** The textbook formula gives `chi2(1) = 0.10` for
  `table = 10 10 / 10 10`. The program stops the correction at zero, as R does, and queries it.
- **Should a label with a comma be usable as a group?** `Control, week 4:` and NOTES.md's own
  `Saline, 0.9%:` are accepted, but a test that names either stops the report. The second gets "a
  percentage doesn't belong on a line with t". `Age (old, ≥ 65)` can't be named either.
- **Should `t(58) < -3` be read?** It's refused with "t has to be 0 or more", though `t(58) = -3.87` is
  accepted. NOTES.md doesn't list this refusal.
- **Should an interval on the wrong side of zero rank higher?** For the groups in bug 2,
  `diff = 1.00, 95% CI -1.64 to -0.36` is queried with "no known effect on a conclusion".
- **Should a p be held to its interval when there's a statistic too?** With no groups,
  `t(58) = 0.39, p = .70, diff = 2.0, 95% CI 1.5 to 2.5` draws no query.

Two findings of the review above reach further than it says:
- Its bug 2 needs no byte-order mark. If `Café` is labelled twice, once with a combining accent, a test
  silently takes one of them.
- A p beside `diff` can be explained by percentages, as one beside an OR can by means. For two groups of
  30 with equal means, and with 70% and 20%, `diff = 0.00, 95% CI -0.52 to 0.52, p < .001` is consistent.
