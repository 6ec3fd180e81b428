# check-stats

This command is for a journal's editors, who rarely see raw data but can check a paper's arithmetic.
You type in the figures that a manuscript reports, and it checks whether they could have come from the
stated sample sizes. It reads means, deviations, percentages, test statistics, estimates, confidence
intervals and p-values, and treats each rounded figure as the range of values that it could stand for.

It prints neutral queries for the authors, led by those that would change a conclusion. After those
comes a record of every check, for the editor.

## Checking a manuscript

Build the program, which writes it to tmp/main, and give it a file of figures:

    stet build
    tmp/main examples/manuscript.txt

That file holds:

    # Table 1
    Control:    n = 28, M = 5.19, SD = 1.34, whole 1 to 7
    Treatment:  n = 30, M = 4.60, SD = 1.22, whole 1 to 7
    Wait list:  n = 25, M = 5.04, SD = 1.31, whole 1 to 7
    Follow-up:  M = 4.87, whole 1 to 7
    Dropout:    n = 40, 33.3%

    # Results
    Main effect: t(56) = 2.36, p = .022, groups = Control vs Treatment
    All arms:    F(2, 80) = 1.64, p = .20, groups = Control vs Treatment vs Wait list
    Age:         t(81) = 3.10, p < .001
    Relapse:     χ²(1, N = 90) = 2.25, p = .05, table = 10 20 / 30 30

Its report begins:

    Queries that would change a conclusion

    1. Main effect: We could not reproduce t(56) = 2.36 from the reported
       summaries. Leaving the sign aside, we obtain 1.719 to 1.792 by Student's
       test. Could you please check these figures, and say if another test was
       used?

With no file, the program reads standard input. It exits with 0 if there are no queries, 1 if there
are some, 2 if the input can't be read, and 3 if the output can't be written. A closed pipe, as after
`| head`, ends it quietly with 141. If any lines can't be read, it lists them all and prints no report.

| Option | What it does |
|-|-|
| `--alpha .01` | It sets the significance level, which is .05 by default. |
| `--rounding any` | It permits rounding up or down. The default, `nearest`, lets only a tie go either way. |
| `--queries-only` | It leaves out the editor's record. |

## Entering the figures

Put one summary or one test on each line, with commas between its clauses. A summary describes one
group of cases, and a test reports a result. Either may begin with a label and a colon. A line that
begins with `#` is a comment. Copy each figure as it's printed, since 3.50 says more than 3.5, but
leave out any commas inside it.

| In a summary | Meaning |
|-|-|
| `n = 28` | This is the sample size. If it's left out, or is `?` or `NR`, the figures are unchecked. |
| `M = 5.19`, `SD = 1.34` | These are the mean and the sample standard deviation, which divides by n - 1. |
| `SE = 0.25`, `SEM = 0.25` | The standard error of the mean can stand in for an SD anywhere. Its SD is SE × √n, which the record shows beside it. |
| `whole`, `whole 1 to 7` | The answers are whole numbers. Without this, M, SD and SE are only used in tests. |
| `items = 3` | Each person's score is the average of three whole answers. |
| `32.5%`, `count = 13` | This is a percentage of n, with the number of cases if that's stated too. |

| In a test | Meaning |
|-|-|
| `t(28) = 2.20`, `F(2, 84) < 1`, `chi2(1) = 4.2` | This is the statistic. Its degrees of freedom may be left out. |
| `p = .036`, `p < 2.2e-16`, `ns` | This is the p-value, and `ns` says that it's above the significance level. |
| `diff = 0.59`, `OR = 2.00`, `RR = 1.50`, `HR = 0.80` | A test may have one estimate: a difference between two means, or an odds, risk or hazard ratio. |
| `95% CI 0.10 to 1.08`, `95% CI [0.10, 1.08]` | This is the estimate's interval. The brackets may be round. |
| `groups = A vs B` | These are the labels of summaries on earlier lines. t, a one-way F and diff use their M and SD or SE, and chi2, OR and RR use their percentages. |
| `group = A, mu = 4` | The test is a one-sample t-test against 4. |
| `table = 10 20 / 30 30` | These are the counts for chi2, by rows. A single row is tested against equal shares. For OR or RR, give a row for each of two groups, with the events first. |
| `N = 90`, `chi2(1, N = 90) = 4.2` | This is the number of cases in the test. |
| `student`, `welch`, `paired` | Name the kind of t-test if the authors do. Otherwise any that fits will do, but paired only if both groups have the same n and the degrees of freedom are n - 1. `paired` also marks a matched OR or RR. |
| `one-tailed` | A t, or a p with no statistic, is two-tailed unless you add this. |
| `alpha = .0167` | The test has its own significance level. |

A test needs a statistic, a p-value or an estimate, and may have all three. These lines draw no
queries:

    Drug:     n = 60, M = 3.41, SD = 1.80
    Placebo:  n = 62, M = 4.02, SD = 1.96
    Pain:     diff = -0.61, 95% CI [-1.28, 0.06], p = .075, groups = Drug vs Placebo
    Relapse:  RR = 0.56, 95% CI 0.31 to 1.03, p = .064, table = 12 48 / 22 40
    Survival: HR = 0.80, 95% CI 0.62 to 1.04, p = .09

Enter an HR or an adjusted estimate without `groups` or `table`. Enter a factorial, repeated-measures
or Welch's F without `groups` too, and its p-value is still checked.

## Reading the result

The record gives each figure one of three verdicts:
- *Inconsistent* means that no permitted rounding explains the figure by the methods that were tried,
  so it gets a query. There's often an innocent reason, such as a missing answer or an adjusted p-value.
- *Consistent* means that no contradiction was found, and not that one set of data gives every figure.
  Each test is checked apart from the others, across the whole rounding range of its summaries.
- *Unchecked* means that the check needs something that isn't given, and the record says what.

A query "would change a conclusion" if recomputing takes a test across the significance level, in
either direction. It "might" if the reported or the recomputed p could be on either side.

A statistic is recomputed from its groups or table, and the p-value beside it is held to that
statistic. Other figures are checked as follows.

| With groups or a table | How it's checked |
|-|-|
| A p with no statistic | It may come from any test that t, F or chi2 would try. On 2 by 2 counts it may also come from Fisher's exact test, and beside OR or RR from the Wald test. If a kind of t-test is named, only that is tried. Otherwise, if every group gives a mean and a percentage, only the percentages count beside OR or RR, and only the means beside diff. |
| `diff`, `OR` or `RR` | It has to come from the means, or from counts that the percentages allow, with the groups in either order. |
| The interval of `diff` | It may be Student's or Welch's, unless one is named. |
| The interval of `OR` or `RR` | It has to be Wald's. |

With no groups or table, these figures are unchecked unless the estimate is outside its interval, or
the interval contradicts a two-tailed p with no statistic. NOTES.md has the finer rules.

## Limits

**Some text can't be entered as it's printed.**
- `3.50 ± 1.10`, `13/40 (32.5%)` and `95% CI 0.62-1.04` have to be retyped, as `M = 3.50, SD = 1.10`
  (or `SE`), `n = 40, 32.5%, count = 13` and `95% CI 0.62 to 1.04`.
- The statistics r, z and d aren't read.
- A bound on t is a bound on its size, so `t(58) < -3` is refused. Write `t(58) > 3`.
- A label such as `Control, week 4` is accepted, but its comma stops a test from naming it as a group.
- Some figures are skipped with no warning. `# of errors: n = 28` is a comment, and the percentage in
  `Saline, 0.9%: n = 28` is part of the label.
- Sizes, counts and degrees of freedom go up to ten billion. A figure has at most 100 digits before
  its point, and 5,000 digits or places in all. An interval's level has two places fewer.

**Some figures are left unchecked.**
- Only an ordinary one-way F is recomputed, and an HR never is.
- If a cell may be zero, a ratio and its interval are unchecked.
- Summaries don't say how pairs are correlated. So the interval of `diff` is unchecked if the test is
  paired, or is a t that may be. With `paired`, so are an OR, either ratio's interval, and a p with no
  statistic beside either ratio.
- A paired RR or diff is checked, but is never queried if its groups differ in size.
- Fisher's test is tried on up to 100,000 cases. Beyond that, a p that nothing else fits is unchecked.

**Some wrong figures pass.**
- A few impossible SDs and SEs pass, such as `n = 2, M = 5.00, SD = 2.00, whole`.
- `p > 1` passes wherever p may be 1.
- P-values below about 1e-300 aren't told apart.
- A p-value and `ns` aren't checked against each other, so `t(28) = 2.0, p < .05, ns` passes.
- The sign of t is ignored, so a one-tailed p may be either tail, and a one-tailed `ns` always passes.
- Means can explain a p beside an OR or RR if a group has no percentage, and percentages can explain one
  beside `diff` if a group has no mean.
- `t(38) = 3.16, N = 20` passes for two groups of 20. N is taken for a number of pairs, though those
  degrees of freedom rule out a paired test.
- The recomputed range is a little wider than it need be for an F of more than 12 groups. So is that of
  Welch's interval, whose degrees of freedom and standard error are bounded separately.
- For three or more percentages, chi-squared may be anywhere from the least to the greatest value that
  whole counts give, and a p with no statistic follows that range. It starts at 0 if nobody, or
  everybody, may have the outcome. Where the counts can be chosen in over 10,000 ways, it may start
  lower. If there are also over 12 groups, it may end higher, though never above the groups' total size.

**Some correct figures are queried,** because they come from a method that isn't tried.
- Welch's degrees of freedom may be rounded down. An interval, or a p with no printed degrees of
  freedom, can be queried if they were rounded up instead.
- Yates's correction is only tried on 2 by 2 counts, and not on a single row. It stops at zero, as it
  does in R.

**The report has some rough edges.**
- A p just under .0001 can be printed as `10.00e-5`.
- If two groups lack different figures, the reason shown for an unchecked t or F can depend on their
  order.
- A ratio with 15 or more digits can take minutes to check if its groups run to billions.

## What's proved, and what's tested

A rule is *proved* if the compiler has shown that it holds for every input, and *tested* if it has only
been tried on examples. In short, the verdicts on means of whole answers and on percentages are proved,
and so is the order of the queries. The recomputing of t, F, chi-squared, p-values and intervals is only
tested. These commands check the proofs and run the tests:

    stet prove --thorough
    stet test --thorough --scripts

**Reading.** It's proved that:
- A figure has the value and the last digit of its text, so a trailing zero after the point makes it
  ten times as precise.
- If the input is accepted, each line that's neither blank nor a comment gives one entry, which holds
  each of that line's clauses. Splitting a line at its commas loses only separators and spaces.

Every rule below also relies on the rest of reading, which is only tested. That means:
- Finding where lines and labels end, dropping byte-order marks, replacing typeset characters, and
  recognizing a clause's name.
- Reading what's inside parentheses, a scale, a table, or an interval's level and ends.
- Finding the right summary for each group that a test names, however its accents are encoded.
- Adding nothing that a line doesn't say, so that a line with no n has no sample size.
- Accepting valid input, including a line whose n is missing, and listing every bad line.

**Means, SDs, SEs and percentages.** It's proved that:
- Each gets one verdict of its own, beside its own text, line and label.
- A mean of whole answers, or a percentage, is queried if no whole total gives it under the
  permitted rounding, and passes if one does. A stated count has to be that total.
- An SD or SE of whole answers passes if some such answers give both it and the mean.
- With no sample size, they're all unchecked.

That an impossible SD or SE is queried is only tested, and not all of them are. The SD that's shown
beside an SE is only tested too, and so is the use of an SE in tests and intervals.

**Estimates and intervals.** It's proved that:
- Each gets one verdict of its own, with its line and label.
- If a named group has no sample size, they're both unchecked.
- Otherwise, a difference passes if two means that round to the reported ones give it, in either order.
- With no groups or table, an estimate is never passed, and is only queried if it's below its interval
  under every permitted rounding, or above it under every one.
- For two groups with `paired`, an OR and any interval are unchecked, and no estimate is queried if the
  groups differ in size.
- Given the range of each group's counts, the search for an odds or risk ratio finds it exactly when
  some whole counts give it. Going from a line to those ranges, and on to a verdict, is only tested.

It's only tested that a wrong estimate is queried, that a recomputed interval gets the right verdict,
that each query comes under the right heading, and that the order of two groups changes nothing.

**t, F, chi-squared and p.** It's proved that:
- A test's statistic, p-value, `ns` and N each get one verdict.
- If a group has no sample size, its test's statistic and N are unchecked, and the degrees of freedom
  aren't queried. The p-value is still checked if degrees of freedom are printed, and otherwise isn't.
- When a p-value is compared with recomputed ones, `p < .000` never passes.
- If a query about a two-tailed p-value "would change a conclusion", no recomputed p-value is on the
  same side of the significance level as the reported one. If it has "no known effect", they all are.
  Where no degrees of freedom are printed, this doesn't cover Welch's test on rounded-down ones. Nor
  does it cover a comparison with an interval.

Whether those verdicts are right is only tested. So is which side a reported p-value is on, which
level applies, and which heading any other query gets. The recomputing is in floating point, with each
range widened to allow for that. It's tested against reference values, and by four scripts that do
their own statistics:

| In test/ | What it checks |
|-|-|
| simulated_studies.py | Correct reports of raw data raise no query, even with bounds, `ns`, one tail, another level, or no n, degrees of freedom or statistic. Misprints raise one. |
| simulated_trials.py | The same holds for p-values with no statistic, estimates and intervals, including matched ratios. Each misprinted estimate or interval comes under the right heading. Swapping two groups changes no verdict or rank. |
| range_ends.py | A figure one part in 100,000 inside a range passes, and one as far outside it is queried. An F of more than 12 groups gets more room, and Welch's interval is left out. |
| ranks.py | A misprinted p-value, statistic or number of degrees of freedom comes under the right heading. |

The range of chi-squared for three or more percentages is also tested against trying every table.

**The report.** It's proved that:
- Each inconsistent figure's query has one paragraph, under the heading that its check chose. Those
  that "would change a conclusion" come first.
- Each query begins "We could not reproduce" and ends with a question mark.
- When a check exits with 0 or 1, it has printed the report of the whole input and nothing else. The
  code is 1 exactly when a figure is inconsistent. If a line can't be read, there's no report.

That a printed paragraph shows its number, its label and the whole of its query is only tested. So
are the words of the headings, the rest of each query's wording, everything that the editor's record
shows, reading the options, and which number stands for each kind of exit.
