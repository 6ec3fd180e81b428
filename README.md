# check-stats

Checks whether a manuscript's rounded means, deviations, percentages, test statistics, estimates,
confidence intervals and p-values could have come from its stated sample sizes. Each figure is
treated as the range of values that it could stand for. The output is a list of neutral queries for
the authors, led by those that would change a conclusion, and then a record of every check for the
editor.

    stet build                          # writes the program to tmp/main
    tmp/main examples/manuscript.txt

That example holds:

    # Table 1
    Control:    n = 28, M = 5.19, SD = 1.34, whole 1 to 7
    Treatment:  n = 30, M = 4.60, SD = 1.22, whole 1 to 7
    Wait list:  n = 25, M = 5.04, SD = 1.31, whole 1 to 7
    Follow-up:  M = 4.87, whole 1 to 7
    Dropout:    n = 40, 33.3%

    # Results
    Main effect: t(56) = 2.36, p = .022, groups = Control vs Treatment
    All arms:    F(2, 80) = 1.64, p = .20, groups = Control vs Treatment vs Wait list
    Age:         t(81) = 3.10, p < .001
    Relapse:     χ²(1, N = 90) = 2.25, p = .05, table = 10 20 / 30 30

Its report begins:

    Queries that would change a conclusion

    1. Main effect: We could not reproduce t(56) = 2.36 from the reported
       summaries. Leaving the sign aside, we obtain 1.719 to 1.792 by Student's
       test. Could you please check these figures, and say if another test was
       used?

With no file, the program reads standard input. It exits with 0 if there are no queries, 1 if there
are some, 2 if the input can't be read, and 3 if the output can't be written. A closed pipe, as after
`| head`, ends it quietly with 141.

| Option | Meaning |
|-|-|
| `--alpha .01` | The significance level, which is .05 by default |
| `--rounding any` | Permit rounding up or down. The default, `nearest`, lets only a tie go either way |
| `--queries-only` | Leave out the editor's record |

## Entering the figures

Put one summary or one test on each line, with commas between its clauses. It may begin with a
label and a colon. A line that begins with `#` is a comment. Copy each figure as it's printed, since
3.50 says more than 3.5, but leave out any commas inside it.

| In a summary | Meaning |
|-|-|
| `n = 28` | The sample size. If it's left out, or is `?` or `NR`, the figures are unchecked |
| `M = 5.19`, `SD = 1.34` | The mean, and the sample standard deviation (divided by n - 1) |
| `SE = 0.25`, `SEM = 0.25` | The standard error of the mean, in place of an SD and wherever one is used. Its SD is SE × √n, which the record shows beside it |
| `whole`, `whole 1 to 7` | The answers are whole numbers. Without this, M, SD and SE are only used in tests |
| `items = 3` | Each person's score is the average of three whole answers |
| `32.5%`, `count = 13` | A percentage of n, and the number of cases if that's stated too |

| In a test | Meaning |
|-|-|
| `t(28) = 2.20`, `F(2, 84) < 1`, `chi2(1) = 4.2` | The statistic. The degrees of freedom may be left out |
| `p = .036`, `p < 2.2e-16`, `ns` | The p-value |
| `diff = 0.59`, `OR = 2.00`, `RR = 1.50`, `HR = 0.80` | One estimate: a difference between two means, or an odds, risk or hazard ratio |
| `95% CI 0.10 to 1.08`, `95% CI [0.10, 1.08]` | The estimate's interval. The brackets may be round |
| `groups = A vs B` | The labels of summaries above. t, a one-way F and diff use their M and SD or SE, and chi2, OR and RR their percentages |
| `group = A, mu = 4` | A one-sample t-test against 4 |
| `table = 10 20 / 30 30` | The counts for chi2, by rows. A single row is tested against equal shares. For OR or RR, a row for each of two groups, events first |
| `N = 90`, `chi2(1, N = 90) = 4.2` | The number of cases in the test |
| `student`, `welch`, `paired` | The kind of t-test, if the authors say. Otherwise any that fits will do, but paired only if the degrees of freedom are n - 1. `paired` also marks a matched OR or RR |
| `one-tailed` | For t, or a p with no statistic, which are otherwise two-tailed |
| `alpha = .0167` | This test's own significance level |

A test needs a statistic, a p-value or an estimate, and may have all three:

    Pain:     diff = -0.61, 95% CI [-1.28, 0.06], p = .075, groups = Drug vs Placebo
    Relapse:  RR = 0.56, 95% CI 0.31 to 1.03, p = .064, table = 12 48 / 22 40
    Survival: HR = 0.80, 95% CI 0.62 to 1.04, p = .09

## Reading the result

*Inconsistent* means that no permitted rounding explains a figure by the methods that were tried.
There's often an innocent reason, such as a missing answer or an adjusted p-value.

*Consistent* means that no contradiction was found, and not that one set of data gives every figure.
An SD or SE is held to conditions that are necessary but not sufficient. Each test is checked apart
from the others, across the whole rounding range of its summaries. Only an ordinary one-way F is
recomputed. Enter a factorial, repeated-measures or Welch's F without `groups`, and its p-value is
checked.

For three or more percentages, chi-squared may run from the least to the greatest value that whole
counts give, and a p with no statistic follows that range. It starts at 0 if nobody, or everybody, may
have the outcome. Where the counts can be chosen in over 10,000 ways, it may start lower. If there are
also over 12 groups, it may end higher, though never above the groups' total size.

| With groups or a table | Is compared with |
|-|-|
| A p with no statistic | Any test that t, F or chi2 would try. On 2 by 2 counts, also Fisher's exact test, up to 100,000 cases, and beside OR or RR the Wald test. If the groups give both means and percentages, and no kind of t-test is named, only the percentages count beside OR or RR, and only the means beside diff |
| `diff`, `OR` or `RR` | The means, or the counts that the percentages allow, with the groups in either order |
| The interval of `diff` | Student's and Welch's, or the one named. It's unchecked if the test is paired |
| The interval of `OR` or `RR` | Wald's. It's unchecked, and so is the ratio, if a cell may be zero |

With `paired`, percentages don't say how many pairs differ. So an OR is then unchecked, as are either
ratio's interval and a p with no statistic beside either. A paired RR or diff is checked, but is never
queried if its groups differ in size.

With no groups or table, as `HR` always has to be entered, these figures are unchecked unless the
estimate is outside its interval, or the interval contradicts a two-tailed p with no statistic. Enter an
adjusted estimate that way. A ratio with 15 or more digits can take minutes if its groups run to
billions.

## Limits

- `3.50 ± 1.10`, `13/40 (32.5%)` and `95% CI 0.62-1.04` have to be retyped, and r, z and d aren't read.
- `p > 1` passes wherever p may be 1.
- Means can explain a p beside an OR or RR if a group has no percentage, and percentages can explain one
  beside `diff` if a group has no mean.
- `t(38) = 3.16, N = 20` passes for two groups of 20. N is taken for a number of pairs, though those
  degrees of freedom rule out a paired test.
- A p just under .0001 can be printed as `10.00e-5`.
- If two groups lack different figures, the reason shown for an unchecked t or F can depend on their
  order.

## What's proved, and what's tested

**Reading.** It's proved that:
- A figure has the value and the last digit of its text, so a trailing zero after the point makes it
  ten times as precise.
- If the input is accepted, each line that's neither blank nor a comment gives one entry, which holds
  each of that line's clauses. Splitting a line at its commas loses only separators and spaces.

The rest of reading is only tested, and every rule below relies on it:
- Finding where lines and labels end, dropping byte-order marks, replacing typeset characters, and
  recognizing a clause's name.
- Reading what's inside parentheses, a scale, a table, or an interval's level and ends.
- Finding the right summary for each group that a test names, however its accents are encoded.
- Adding nothing that a line doesn't say, so that a line with no n has no sample size.
- Accepting valid input, including a line whose n is missing, and listing every bad line.

**Means, SDs, SEs and percentages.** It's proved that:
- Each gets one verdict of its own, beside its own text, line and label.
- A mean of whole answers, or a percentage, is queried if no whole total gives it under the
  permitted rounding, and passes if one does. A stated count has to be that total.
- An SD or SE of whole answers passes if some such answers give both it and the mean.
- With no sample size, they're all unchecked.

That an impossible SD or SE is queried is only tested, and not all of them are. The SD that's shown
beside an SE is only tested too, and so is the use of an SE in tests and intervals.

**Estimates and intervals.** It's proved that:
- Each gets one verdict of its own, with its line and label.
- If a named group has no sample size, they're both unchecked.
- Otherwise, a difference passes if two means that round to the reported ones give it, in either order.
- With no groups or table, an estimate is never passed, and is only queried if it's below its interval
  under every permitted rounding, or above it under every one.
- For two groups with `paired`, an OR and any interval are unchecked, and no estimate is queried if the
  groups differ in size.
- Given the range of each group's counts, the search for an odds or risk ratio finds it exactly when
  some whole counts give it. Going from a line to those ranges, and on to a verdict, is only tested.

It's only tested that a wrong estimate is queried, that a recomputed interval gets the right verdict,
that each query comes under the right heading, and that the order of two groups changes nothing.

**t, F, chi-squared and p.** It's proved that:
- A test's statistic, p-value, `ns` and N each get one verdict.
- If a group has no sample size, its test's statistic and N are unchecked, and the degrees of freedom
  aren't queried. The p-value is still checked if degrees of freedom are printed, and otherwise isn't.
- When a p-value is compared with recomputed ones, `p < .000` never passes.
- If a query about a two-tailed p-value "would change a conclusion", no recomputed p-value is on the
  same side of the significance level as the reported one. If it has "no known effect", they all are.
  Where no degrees of freedom are printed, this doesn't cover Welch's test on rounded-down ones. Nor
  does it cover a comparison with an interval.

Whether those verdicts are right is only tested. So is which side a reported p-value is on, which
level applies, and which heading any other query gets. The recomputing is in floating point, with each
range widened to allow for that. It's tested against reference values, and by four scripts that do
their own statistics:

| In test/ | What it checks |
|-|-|
| simulated_studies.py | Correct reports of raw data raise no query, even with bounds, `ns`, one tail, another level, or no n, degrees of freedom or statistic. Misprints raise one |
| simulated_trials.py | The same for p-values with no statistic, estimates and intervals, including matched ratios, with the heading of each misprinted estimate or interval. Swapping two groups changes no verdict or rank |
| range_ends.py | A figure one part in 100,000 inside a range passes, and one as far outside it is queried. The range of F that NOTES.md calls wider gets more room, and Welch's interval is left out |
| ranks.py | A misprinted p-value, statistic or number of degrees of freedom comes under the right heading |

The range of chi-squared for three or more percentages is also tested against trying every table.

**The report.** It's proved that:
- Each inconsistent figure's query has one paragraph, under the heading that its check chose. Those
  that "would change a conclusion" come first.
- Each query begins "We could not reproduce" and ends with a question mark.
- When a check exits with 0 or 1, it has printed the report of the whole input and nothing else. The
  code is 1 exactly when a figure is inconsistent. If a line can't be read, there's no report.

That a printed paragraph shows its number, its label and the whole of its query is only tested. So
are the words of the headings, the rest of each query's wording, everything that the editor's record
shows, reading the options, and which number stands for each kind of exit.
