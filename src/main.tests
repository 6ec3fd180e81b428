// These tests run the real main on a simulated machine.
import tasks
import server/scenarios { CommandResult, run_command, write_file }
import ./helpers { usual_policy }

pub fn with_tool(scene: fn()) { scenarios.run(main, autostart: false, scene) }

// Expects this exit code and exactly this report, with nothing on standard error.
pub fn expect_report(options: Str, input: Str, exit_code: u8, report: Str) {
  with_tool(() => {
    expect run_command(options, input: input) == CommandResult { exit_code, stdout: report }
  })
}

test "the queries come first, and then the editor's record" with scenarios {
  expected = """
    Queries with no known effect on a conclusion

    1. Dropout: We could not reproduce 33.3% from n = 40. The nearest attainable
       percentage is 32.5% or 35.0%. Could you please check the percentage and
       the number of cases behind it?

    For the editor: 1 consistent, 1 inconsistent, 1 unchecked

    Line  Label    Figure    Result
       1  Control  M = 5.18  consistent
       2  Dropout  33.3%     inconsistent
       3           12%       unchecked: no sample size

    """
  with_tool(() => {
    write_file("in", "Control: n = 28, M = 5.18, whole\nDropout: n = 40, 33.3%\n12%\n")
    expect run_command("in") == CommandResult { exit_code: 1, stdout: expected }
  })
}

const all_clear = CommandResult { stdout: "No queries for the authors.\n" }

test "a missing sample size is neither a query nor an error" with scenarios {
  with_tool(() => {
    expect run_command("--queries-only", input: "M = 5.19, whole\nn = ?, 33.3%") == all_clear
  })
}

test "the editor chooses which roundings are permitted" with scenarios {
  with_tool(() => {
    expect run_command("", input: "n = 3, 66.6%").exit_code == 1
    expect run_command("--rounding any --queries-only -", input: "n = 3, 66.6%") == all_clear
  })
}

test "queries that would change a conclusion come first" with scenarios {
  input = """
    A: n = 40, 33.3%
    B: chi2(1) = 2.00, p = .05
    C: chi2(1) = 2.00, p = .01
    D: chi2(1) = 6.00, p < .001
    E: chi2(1) = 6.00, p = .2
    """
  with_tool(() => {
    expect outline(run_command("--queries-only", input: input)) == "would C E might B no A D"
    expect outline(run_command("--queries-only --alpha .01", input: input))
      == "would D might C no A B E"
    expect run_command("--alpha 5", input: input).exit_code == 2
  })
}

// Reduces a report to the third word of each heading, and the label of each query.
fn outline(report: CommandResult) -> Text {
  words = report.stdout.split_text("\n\n").map(paragraph => match paragraph.words().list() {
    ["Queries", _, word, ..] => "{word}"
    [_, label, ..] => "{label.trim_suffix(":")}"
    else => "?"
  })

  words.join(" ")
}

test "input that can't be read gives no report" with scenarios {
  with_tool(() => {
    expect run_command("x")
      == CommandResult { exit_code: 2, stderr: "check-stats: \"x\": no such file or folder\n" }
    expect run_command("", input: "a\nn = 40, 33.3%\nb") == CommandResult {
      exit_code: 2,
      stderr: "check-stats: line 1: can't read \"a\"\ncheck-stats: line 3: can't read \"b\"\n",
    }

    write_file("utf16", [0xff, 0xfe])
    expect run_command("utf16") == CommandResult {
      exit_code: 2,
      stderr: "check-stats: the input has to be saved as UTF-8 text\n",
    }
  })
}

test "a label can't send commands to the terminal" with scenarios {
  with_tool(() => {
    output = run_command("", input: "a\u{1b}[2J: n = 40, 33.3%").stdout
    expect output.contains("[2J") and not output.contains("\u{1b}")
  })
}

const every_form = """
  A: n = 28, M = 5.19, SD = 1.34, whole 1 to 7, items = 3, 25%, count = 7
  B: t(28) = -2.20, p < .05, ns, one-tailed, alpha = .01
  C: F(1.6, 45) < 1, p = 1e-3
  D: n = 10, M = 4.0, SD = 0.1, 10%
  t(36) = 2.8, p = .008, groups = A vs D
  t = 1, group = A, mu = 4
  F(1, 36) = 7.8, groups = A vs D
  chi2(1) = 1.0, groups = A vs D
  chi2(1, N = 90) = 2.25, p > .1, table = 10 20 / 30 30
  diff = 1.2, 95% CI [0.6, 1.7], p = .01, groups = A vs D
  OR = 3.0, 90% CI 0.5 to 19, p = .3, one-tailed, groups = A vs D
  RR = 0.7, 99% CI (0.3, 1.4), ns, N = 90, table = 10 20 / 30 30
  HR = 0.8, 95% CI 0.6 to 1.1, p < .05
  E: n = 10, M = 4.5, SEM = 0.2, whole 1 to 7
  t(18) = 2.5, diff = 0.5, 95% CI 0.1 to 0.9, groups = D vs E
  """

// Changes one byte of a valid input, or cuts the input off there.
test "damaged input neither hangs nor crashes" (position: u16, new_byte: u8?) {
  var input = copy every_form.bytes
  index = Int(position) % input.size
  if new_byte is some(byte) { input[index] = byte } else { input.truncate(index) }
  _ = tasks.isolated(limits: tasks.Limits { cpu: :total(5s), memory: 1 << 28 }, () => {
    entries = manuscript.read_entries(input.utf8_lossy()) catch _ { return 0 }
    report.for_editor(review.check_all(entries, usual_policy())).size
  })
}

test "an interval with its ends reversed" with scenarios {
  input = """
    Survival: HR = 0.80, 95% CI 0.62 to 1.04
    Stroke: HR = 0.80, 95% CI 1.04 to 0.62
    """
  with_tool(() => {
    expect run_command("", input: input) == CommandResult {
      exit_code: 2,
      stderr: "check-stats: line 2: an interval's lower end has to come first\n",
    }
  })
}

test "a standard error of whole answers" with scenarios {
  input = """
    Treatment: n = 30, M = 4.50, SE = 0.22, whole 1 to 7
    Control: n = 28, M = 5.18, SEM = 1.34, whole 1 to 7
    """
  report = """
    Queries with no known effect on a conclusion

    1. Control: We could not reproduce SE = 1.34 from n = 28, with whole-number
       answers on a scale of 1 to 7. We found no such answers with both M = 5.18
       and that standard error. Could you please check the SE and how it was
       calculated?

    For the editor: 3 consistent, 1 inconsistent, 0 unchecked

    Line  Label      Figure               Result
       1  Treatment  M = 4.50             consistent
       1  Treatment  SE = 0.22 (SD 1.20)  consistent
       2  Control    M = 5.18             consistent
       2  Control    SE = 1.34 (SD 7.09)  inconsistent

    """
  expect_report("", input, 1, report)
}

test "one group gives a standard error and the other an SD" with scenarios {
  input = """
    Drug: n = 60, M = 3.41, SE = 0.23
    Placebo: n = 62, M = 4.02, SD = 1.96
    Pain: diff = -0.61, 95% CI [-1.28, 0.06], p = .075, groups = Drug vs Placebo
    Abstract: t(120) = 1.80, p = .007, student, groups = Drug vs Placebo
    """
  report = """
    Queries that would change a conclusion

    1. Abstract: We could not reproduce p = .007. We obtain .0736 to .0752 from
       Student's test on the reported figures, two-tailed. Could you please check
       the p-value, and say if it was adjusted?

    For the editor: 5 consistent, 1 inconsistent, 4 unchecked

    Line  Label     Figure                Result
       1  Drug      M = 3.41              unchecked: answers aren't marked as whole
       1  Drug      SE = 0.23 (SD 1.78)   unchecked: answers aren't marked as whole
       2  Placebo   M = 4.02              unchecked: answers aren't marked as whole
       2  Placebo   SD = 1.96             unchecked: answers aren't marked as whole
       3  Pain      diff = -0.61          consistent
       3  Pain      95% CI -1.28 to 0.06  consistent
       3  Pain      p = .075              consistent
       4  Abstract  df = 120              consistent
       4  Abstract  t(120) = 1.80         consistent
       4  Abstract  p = .007              inconsistent

    """
  expect_report("", input, 1, report)
}

test "an F from standard errors" with scenarios {
  input = """
    Chow: n = 12, M = 24.1, sem = 1.2
    Sugar: n = 12, M = 27.3, se = 1.1
    Fat: n = 10, M = 29.0, SD = 3.9
    Weight: F(2, 31) = 4.40, p = .021, groups = Chow vs Sugar vs Fat
    """
  report = """
    No queries for the authors.

    For the editor: 3 consistent, 0 inconsistent, 6 unchecked

    Line  Label   Figure             Result
       1  Chow    M = 24.1           unchecked: answers aren't marked as whole
       1  Chow    SE = 1.2 (SD 4.2)  unchecked: answers aren't marked as whole
       2  Sugar   M = 27.3           unchecked: answers aren't marked as whole
       2  Sugar   SE = 1.1 (SD 3.8)  unchecked: answers aren't marked as whole
       3  Fat     M = 29.0           unchecked: answers aren't marked as whole
       3  Fat     SD = 3.9           unchecked: answers aren't marked as whole
       4  Weight  df = 2, 31         consistent
       4  Weight  F(2, 31) = 4.40    consistent
       4  Weight  p = .021           consistent

    """
  expect_report("", input, 0, report)
}

test "a one-sample t from a standard error" with scenarios {
  input = """
    Rating: n = 25, M = 4.60, SE = 0.240
    Midpoint: t(24) = 2.50, p = .020, group = Rating, mu = 4
    """
  report = """
    No queries for the authors.

    For the editor: 3 consistent, 0 inconsistent, 2 unchecked

    Line  Label     Figure                 Result
       1  Rating    M = 4.60               unchecked: answers aren't marked as whole
       1  Rating    SE = 0.240 (SD 1.200)  unchecked: answers aren't marked as whole
       2  Midpoint  df = 24                consistent
       2  Midpoint  t(24) = 2.50           consistent
       2  Midpoint  p = .020               consistent

    """
  expect_report("", input, 0, report)
}

test "a standard error that's refused" with scenarios {
  (line, message) = each(
    ("Placebo: n = 62, M = 4.02, SD = 1.96, SE = 0.25", "SD and SE can't go together"),
    ("Placebo: n = 62, M = 4.02, SE = -0.25", "SE has to be 0 or more, not \"-0.25\""),
    ("Pain: diff = -0.61, SE = 0.34, p = .075", "SE doesn't belong on a line with p"),
  )

  with_tool(() => {
    expect run_command("", input: "Drug: n = 60, M = 3.41, SE = 0.23\n{line}\n")
      == CommandResult { exit_code: 2, stderr: "check-stats: line 2: {message}\n" }
  })
}

test "Welch's p beside a t with no degrees of freedom" with scenarios {
  input = """
    A: n = 5, M = 19.80, SD = 3.49
    B: n = 5, M = 24.20, SD = 1.79
    Named: t = 2.51, p = .054, welch, groups = A vs B
    Marked: t = 2.51, ns, welch, groups = A vs B
    Unnamed: t = 2.51, p = .054, groups = A vs B
    Exact: t = 2.51, p = .046, welch, groups = A vs B
    Pooled: t = 2.51, p = .054, student, groups = A vs B
    Between: t = 2.51, p = .050, welch, groups = A vs B
    """
  report = """
    Queries that would change a conclusion

    1. Pooled: We could not reproduce p = .054. We obtain .0361 to .0367 from
       Student's test on the reported figures, two-tailed. Could you please check
       the p-value, and say if it was adjusted?

    Queries that might change a conclusion

    2. Between: We could not reproduce p = .050. We obtain .0457 to .0465 from
       Welch's test on the reported figures, two-tailed. Could you please check
       the p-value, and say if it was adjusted?

    For the editor: 10 consistent, 2 inconsistent, 4 unchecked

    Line  Label    Figure     Result
       1  A        M = 19.80  unchecked: answers aren't marked as whole
       1  A        SD = 3.49  unchecked: answers aren't marked as whole
       2  B        M = 24.20  unchecked: answers aren't marked as whole
       2  B        SD = 1.79  unchecked: answers aren't marked as whole
       3  Named    t = 2.51   consistent
       3  Named    p = .054   consistent
       4  Marked   t = 2.51   consistent
       4  Marked   ns         consistent
       5  Unnamed  t = 2.51   consistent
       5  Unnamed  p = .054   consistent
       6  Exact    t = 2.51   consistent
       6  Exact    p = .046   consistent
       7  Pooled   t = 2.51   consistent
       7  Pooled   p = .054   inconsistent
       8  Between  t = 2.51   consistent
       8  Between  p = .050   inconsistent

    """
  expect_report("", input, 1, report)
}

test "a chi-squared of three percentages near 0%" with scenarios {
  input = """
    A: n = 150, 1%
    B: n = 150, 0%
    C: n = 150, 0%
    High: chi2(2) = 7.50, p = .024, groups = A vs B vs C
    Alone: p = .024, groups = A vs B vs C
    Low: chi2(2) = 1.50, groups = A vs B vs C
    One: chi2(2) = 2.00, p = .37, groups = A vs B vs C
    Two: chi2(2) = 4.02, p = .13, groups = A vs B vs C
    """
  report = """
    Queries that would change a conclusion

    1. High: We could not reproduce chi2(2) = 7.50 from the reported summaries.
       We obtain 2.004 to 4.018 by Pearson's test. Could you please check these
       figures, and say if another test was used?

    2. Alone: We could not reproduce p = .024. We obtain .134 to .367 from
       Pearson's test on the reported figures. Could you please check the
       p-value, and say which test was used?

    Queries with no known effect on a conclusion

    3. Low: We could not reproduce chi2(2) = 1.50 from the reported summaries. We
       obtain 2.004 to 4.018 by Pearson's test. Could you please check these
       figures, and say if another test was used?

    For the editor: 12 consistent, 3 inconsistent, 0 unchecked

    Line  Label  Figure          Result
       1  A      1%              consistent
       2  B      0%              consistent
       3  C      0%              consistent
       4  High   df = 2          consistent
       4  High   chi2(2) = 7.50  inconsistent
       4  High   p = .024        consistent
       5  Alone  p = .024        inconsistent
       6  Low    df = 2          consistent
       6  Low    chi2(2) = 1.50  inconsistent
       7  One    df = 2          consistent
       7  One    chi2(2) = 2.00  consistent
       7  One    p = .37         consistent
       8  Two    df = 2          consistent
       8  Two    chi2(2) = 4.02  consistent
       8  Two    p = .13         consistent

    """
  expect_report("", input, 1, report)
}

test "a chi-squared where nobody, or everybody, may have the outcome" with scenarios {
  input = """
    A: n = 300, 0%
    B: n = 300, 0%
    C: n = 300, 0%
    X: n = 200, 100%
    Y: n = 200, 100%
    Z: n = 200, 100%
    Deaths: chi2(2) = 9999.00, p < .001, groups = A vs B vs C
    Equal: p = 1.00, groups = A vs B vs C
    Cured: chi2(2) = 9.00, groups = X vs Y vs Z
    All but one: chi2(2) = 2.00, groups = X vs Y vs Z
    """
  report = """
    Queries that would change a conclusion

    1. Deaths: We could not reproduce chi2(2) = 9999.00 from the reported
       summaries. We obtain 0.000 to 2.002 by Pearson's test. Could you please
       check these figures, and say if another test was used?

    2. Cured: We could not reproduce chi2(2) = 9.00 from the reported summaries.
       We obtain 0.000 to 2.003 by Pearson's test. Could you please check these
       figures, and say if another test was used?

    For the editor: 12 consistent, 2 inconsistent, 0 unchecked

    Line  Label        Figure             Result
       1  A            0%                 consistent
       2  B            0%                 consistent
       3  C            0%                 consistent
       4  X            100%               consistent
       5  Y            100%               consistent
       6  Z            100%               consistent
       7  Deaths       df = 2             consistent
       7  Deaths       chi2(2) = 9999.00  inconsistent
       7  Deaths       p < .001           consistent
       8  Equal        p = 1.00           consistent
       9  Cured        df = 2             consistent
       9  Cured        chi2(2) = 9.00     inconsistent
      10  All but one  df = 2             consistent
      10  All but one  chi2(2) = 2.00     consistent

    """
  expect_report("", input, 1, report)
}

test "two files that each begin with a byte-order mark and the same label" with scenarios {
  input = """
    \u{feff}Control: n = 30, M = 5.00, SD = 1.00
    \u{feff}Control: n = 30, M = 6.00, SD = 1.00
    Therapy: n = 30, M = 5.00, SD = 1.00
    t(58) = 3.87, groups = Control vs Therapy
    """
  with_tool(() => {
    expect run_command("", input: input) == CommandResult {
      exit_code: 2,
      stderr: "check-stats: line 4: more than one summary is labelled \"Control\"\n",
    }
  })
}

test "a marked comment, and an accent that's encoded in two ways" with scenarios {
  input = """
    \u{feff}Café: n = 30, M = 6.00, SD = 1.00
    \u{feff}# Table 2
    Home: n = 30, M = 5.00, SD = 1.00
    Mood: t(58) = 3.87, groups = Cafe\u{301} vs Home
    """
  report = """
    No queries for the authors.

    For the editor: 2 consistent, 0 inconsistent, 4 unchecked

    Line  Label  Figure        Result
       1  Café   M = 6.00      unchecked: answers aren't marked as whole
       1  Café   SD = 1.00     unchecked: answers aren't marked as whole
       3  Home   M = 5.00      unchecked: answers aren't marked as whole
       3  Home   SD = 1.00     unchecked: answers aren't marked as whole
       4  Mood   df = 58       consistent
       4  Mood   t(58) = 3.87  consistent

    """
  expect_report("", input, 0, report)
}

test "p < .000 beside a huge statistic" with scenarios {
  input = """
    Huge: chi2(190) = 3512.40, p < .000
    Large: chi2(190) = 1512.40, p < .000
    Rounded: chi2(190) = 3512.40, p = .000
    At most: chi2(190) = 3512.40, p <= .000
    Bound: chi2(190) = 3512.40, p < .001
    """
  report = """
    Queries with no known effect on a conclusion

    1. Huge: We could not reproduce p < .000. We obtain at most 1.00e-290 from
       chi2(190) = 3512.40. Could you please check the p-value, and say if it was
       adjusted?

    2. Large: We could not reproduce p < .000. We obtain 1.58e-204 to 1.59e-204
       from chi2(190) = 1512.40. Could you please check the p-value, and say if
       it was adjusted?

    For the editor: 3 consistent, 2 inconsistent, 5 unchecked

    Line  Label    Figure               Result
       1  Huge     chi2(190) = 3512.40  unchecked: no groups or table
       1  Huge     p < .000             inconsistent
       2  Large    chi2(190) = 1512.40  unchecked: no groups or table
       2  Large    p < .000             inconsistent
       3  Rounded  chi2(190) = 3512.40  unchecked: no groups or table
       3  Rounded  p = .000             consistent
       4  At most  chi2(190) = 3512.40  unchecked: no groups or table
       4  At most  p <= .000            consistent
       5  Bound    chi2(190) = 3512.40  unchecked: no groups or table
       5  Bound    p < .001             consistent

    """
  expect_report("", input, 1, report)
}
