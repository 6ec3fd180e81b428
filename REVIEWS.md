# Reviews

## 2027-01-08, at 6face4d

Two bugs were found, and one slip in printing. I tried:
- 71,000 lines of correct reports from simulated data, with groups as small as 2, SDs and SEs, and
  each kind of test and interval. Only Welch's test on rounded degrees of freedom drew queries.
- 136,000 random tests with extreme figures, each in two orders, across both kinds of rounding.
  Nothing panicked or hung, and no verdict or rank depended on the order.
- The rules for SE, the gaps that README.md and NOTES.md name, and test/large.sh.
- Empty, cut, doubled, joined and UTF-16 input, a folder, a full disk, and a report as input.

### Bugs

**1. A correct Welch p-value is queried if t is given without its degrees of freedom.**

    A: n = 5, M = 19.80, SD = 3.49
    B: n = 5, M = 24.20, SD = 1.79
    t = 2.51, p = .054, welch, groups = A vs B

There should be no query. The scores 18 26 19 18 18 and 24 22 27 24 24 give t = 2.507 on 5.96 degrees
of freedom, and rounding those down to 5 gives p = .0540. NOTES.md permits that rounding in a test that
says `welch` or names its groups, so its rules 1 and 8 apply. The program itself passes this p with
`t(5) = 2.51`, and with no t at all.

It exits with 1, and under "Queries that would change a conclusion" says "We could not reproduce
p = .054. We obtain .0457 to .0465". `ns` fares the same. Of 2,500 such reports, mostly of small
groups, 1,119 were queried.

**2. When two files are joined, a test can silently use a group from the wrong one.** The second file
has to begin with a byte-order mark, as some Windows programs save it, and then a repeated label.

    printf '\357\273\277Control: n = 30, M = 5.00, SD = 1.00\n' > one
    printf '\357\273\277Control: n = 30, M = 6.00, SD = 1.00\n' > two
    printf 'Therapy: n = 30, M = 5.00, SD = 1.00\nt(58) = 3.87, groups = Control vs Therapy\n' >> two
    cat one two | tmp/main

Each file passes alone, and the t is right. Joined, they should be refused with `more than one summary
is labelled "Control"`, as they are without the marks.

The program takes the first file's Control, obtains t = 0.000 to 0.039, and writes a query that "would
change a conclusion". The record shows two labels that look the same. If the second file begins with
`# Table 1` instead, that comment is refused as unreadable.

**3. A p-value just under .0001 is printed oddly.** `chi2(1) = 15.1368, p = .5` tells the authors "We
obtain 10.00e-5". The value is right, but should read `.000100` or `1.00e-4`.

### For the owner to decide

README.md or NOTES.md allows each of these, but each could hurt a user. All were run.

A wrong figure draws no query:
- **Should a p beside an OR be explained by the groups' means?** With `A: n = 30, M = 5.00, SD = 1.00, 50%`
  and `B: n = 30, M = 4.00, SD = 1.00, 40%`, all of `OR = 1.50, 95% CI 0.54 to 4.17, p < .001, groups = A vs B`
  is consistent, though the counts give p = .44 to .60. `p = .01` is queried, but only as "might".
- **Should skipped figures get a warning?** `# of errors: n = 28, M = 5.19, whole`, `#2: t(28) = 1.00, p = .01`
  and `Relapse 33.3%: n = 40` each hold an impossible figure. None gets a row, and the exit code is 0.
- **Should the record say when a figure passes only on a generous reading?** These are plain "consistent":
  - `t(2) = 4.00, p < .05`, whose p is .057, since 2 may be Welch's 2.49.
  - `OR = 2.20, table = 12 48 / 22 40`, whose OR is 0.45, since the groups may be reversed.
  - `t(28) = 9.00, ns, one-tailed`, since it may be the far tail.
  - `t(28) = 2.0, p < .05, ns`, which contradicts itself.
  - `n = 2, M = 5.00, SD = 2.00, whole`, which no two answers give.
- **Should plainly wrong figures stay unchecked?**
  - `p < .001, table = 30000 30000 / 30000 30000`, whose p is 1, has too many cases for Fisher's test.
  - `RR = 5.00, 95% CI 0.1 to 0.2, table = 20 0 / 10 10`, whose RR is 2, has an empty cell. Without
    the table, it would be queried for lying outside its interval.
  - `F(1.00, 40.00) = 1.00, groups = A vs B`, where the groups above give 15, is taken to be corrected.

A correct report draws a query:
- **May Welch's degrees of freedom be rounded to the nearest, as well as down?** Take
  `A: n = 3, M = 20.00, SD = 2.65` and `B: n = 4, M = 28.00, SD = 4.97`, and round 4.69 to 5. In
  `t(5) = 2.74, p = .041, diff = 8.00, 95% CI 0.51 to 15.49, welch, groups = A vs B`, p passes and the
  interval is queried, though both use the printed 5. With no t, p is queried too.
- **Should these head the list, as changing a conclusion?**
  - A paired t with neither `paired` nor degrees of freedom, even when its `N = 20` for two groups of
    20 passes because the test may be paired.
  - `t(5) = 2.49, p = .048`, with Welch's 5.9 rounded down, and neither `welch` nor groups.
  - `chi2(1) = 3.61, p = .057, table = 60 40`, which has a continuity correction.

Other:
- **Should more words mean a missing n?** `n = not available`, `n = none` and `n = unclear` stop the
  whole report with exit code 2. SPEC.md says that a missing size is never an error.
- **Is a long wait acceptable for a very precise ratio?** `RR = 1.00000000000001`, of two groups with
  `n = 10000000000, 50%`, took a minute. No real paper is likely to meet this.
