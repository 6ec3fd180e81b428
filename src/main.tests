// These tests run the real main on a simulated machine, to try its options, exit codes and the
// order of its report. Those in command/ do the same for each kind of figure.
import tasks
import server/scenarios { CommandResult, run_command, write_file }
import ./helpers { usual_policy }

pub fn with_tool(scene: fn()) { scenarios.run(main, autostart: false, scene) }

// Expects this exit code and exactly this report, with nothing on standard error.
pub fn expect_report(options: Str, input: Str, exit_code: u8, report: Str) {
  with_tool(() => {
    expect run_command(options, input: input) == CommandResult { exit_code, stdout: report }
  })
}

test "the queries come first, and then the editor's record" with scenarios {
  expected = """
    Queries with no known effect on a conclusion

    1. Dropout: We could not reproduce 33.3% from n = 40. The nearest attainable
       percentage is 32.5% or 35.0%. Could you please check the percentage and
       the number of cases behind it?

    For the editor: 1 consistent, 1 inconsistent, 1 unchecked

    Line  Label    Figure    Result
       1  Control  M = 5.18  consistent
       2  Dropout  33.3%     inconsistent
       3           12%       unchecked: no sample size

    """
  with_tool(() => {
    write_file("in", "Control: n = 28, M = 5.18, whole\nDropout: n = 40, 33.3%\n12%\n")
    expect run_command("in") == CommandResult { exit_code: 1, stdout: expected }
  })
}

const all_clear = CommandResult { stdout: "No queries for the authors.\n" }

test "a missing sample size is neither a query nor an error" with scenarios {
  with_tool(() => {
    expect run_command("--queries-only", input: "M = 5.19, whole\nn = ?, 33.3%") == all_clear
  })
}

test "the editor chooses which roundings are permitted" with scenarios {
  with_tool(() => {
    expect run_command("", input: "n = 3, 66.6%").exit_code == 1
    expect run_command("--rounding any --queries-only -", input: "n = 3, 66.6%") == all_clear
  })
}

test "queries that would change a conclusion come first" with scenarios {
  input = """
    A: n = 40, 33.3%
    B: chi2(1) = 2.00, p = .05
    C: chi2(1) = 2.00, p = .01
    D: chi2(1) = 6.00, p < .001
    E: chi2(1) = 6.00, p = .2
    """
  with_tool(() => {
    expect outline(run_command("--queries-only", input: input)) == "would C E might B no A D"
    expect outline(run_command("--queries-only --alpha .01", input: input))
      == "would D might C no A B E"
    expect run_command("--alpha 5", input: input).exit_code == 2
  })
}

// Reduces a report to the third word of each heading, and the label of each query.
fn outline(report: CommandResult) -> Text {
  words = report.stdout.split_text("\n\n").map(paragraph => match paragraph.words().list() {
    ["Queries", _, word, ..] => "{word}"
    [_, label, ..] => "{label.trim_suffix(":")}"
    else => "?"
  })

  words.join(" ")
}

test "input that can't be read gives no report" with scenarios {
  with_tool(() => {
    expect run_command("x")
      == CommandResult { exit_code: 2, stderr: "check-stats: \"x\": no such file or folder\n" }
    expect run_command("", input: "a\nn = 40, 33.3%\nb") == CommandResult {
      exit_code: 2,
      stderr: "check-stats: line 1: can't read \"a\"\ncheck-stats: line 3: can't read \"b\"\n",
    }

    write_file("utf16", [0xff, 0xfe])
    expect run_command("utf16") == CommandResult {
      exit_code: 2,
      stderr: "check-stats: the input has to be saved as UTF-8 text\n",
    }
  })
}

test "a label can't send commands to the terminal" with scenarios {
  with_tool(() => {
    output = run_command("", input: "a\u{1b}[2J: n = 40, 33.3%").stdout
    expect output.contains("[2J") and not output.contains("\u{1b}")
  })
}

const every_form = """
  A: n = 28, M = 5.19, SD = 1.34, whole 1 to 7, items = 3, 25%, count = 7
  B: t(28) = -2.20, p < .05, ns, one-tailed, alpha = .01
  C: F(1.6, 45) < 1, p = 1e-3
  D: n = 10, M = 4.0, SD = 0.1, 10%
  t(36) = 2.8, p = .008, groups = A vs D
  t = 1, group = A, mu = 4
  F(1, 36) = 7.8, groups = A vs D
  chi2(1) = 1.0, groups = A vs D
  chi2(1, N = 90) = 2.25, p > .1, table = 10 20 / 30 30
  diff = 1.2, 95% CI [0.6, 1.7], p = .01, groups = A vs D
  OR = 3.0, 90% CI 0.5 to 19, p = .3, one-tailed, groups = A vs D
  RR = 0.7, 99% CI (0.3, 1.4), ns, N = 90, table = 10 20 / 30 30
  HR = 0.8, 95% CI 0.6 to 1.1, p < .05
  E: n = 10, M = 4.5, SEM = 0.2, whole 1 to 7
  t(18) = 2.5, diff = 0.5, 95% CI 0.1 to 0.9, groups = D vs E
  """

// Changes one byte of a valid input, or cuts the input off there.
test "damaged input neither hangs nor crashes" (position: u16, new_byte: u8?) {
  var input = copy every_form.bytes
  index = Int(position) % input.size
  if new_byte is some(byte) { input[index] = byte } else { input.truncate(index) }
  _ = tasks.isolated(limits: tasks.Limits { cpu: :total(5s), memory: 1 << 28 }, () => {
    entries = manuscript.read_entries(input.utf8_lossy()) catch _ { return 0 }
    report.for_editor(review.check_all(entries, usual_policy())).size
  })
}
