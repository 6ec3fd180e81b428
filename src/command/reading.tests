// What the command makes of lines that are oddly encoded, or that it has to refuse.
import server/scenarios { CommandResult, run_command }
import ../main { expect_report, with_tool }

test "a comma in a number, and a group that has no summary" with scenarios {
  input = """
    A: n = 20, M = 5.00, SD = 1.00
    B: n = 1,204, M = 4.00
    Fine: t(28) = 2.20, p = .036
    Lost: t(38) = 3.16, groups = A vs C
    """
  with_tool(() => {
    expect run_command("", input: input) == CommandResult {
      exit_code: 2,
      stderr: "check-stats: line 2: can't read \"204\". Write numbers without commas\n"
        + "check-stats: line 4: no summary that was read above is labelled \"C\"\n",
    }
  })
}

test "an interval with its ends reversed" with scenarios {
  input = """
    Survival: HR = 0.80, 95% CI 0.62 to 1.04
    Stroke: HR = 0.80, 95% CI 1.04 to 0.62
    """
  with_tool(() => {
    expect run_command("", input: input) == CommandResult {
      exit_code: 2,
      stderr: "check-stats: line 2: an interval's lower end has to come first\n",
    }
  })
}

test "a standard error that's refused" with scenarios {
  (line, message) = each(
    ("Placebo: n = 62, M = 4.02, SD = 1.96, SE = 0.25", "SD and SE can't go together"),
    ("Placebo: n = 62, M = 4.02, SE = -0.25", "SE has to be 0 or more, not \"-0.25\""),
    ("Pain: diff = -0.61, SE = 0.34, p = .075", "SE doesn't belong on a line with p"),
  )

  with_tool(() => {
    expect run_command("", input: "Drug: n = 60, M = 3.41, SE = 0.23\n{line}\n")
      == CommandResult { exit_code: 2, stderr: "check-stats: line 2: {message}\n" }
  })
}

test "two files that each begin with a byte-order mark and the same label" with scenarios {
  input = """
    \u{feff}Control: n = 30, M = 5.00, SD = 1.00
    \u{feff}Control: n = 30, M = 6.00, SD = 1.00
    Therapy: n = 30, M = 5.00, SD = 1.00
    t(58) = 3.87, groups = Control vs Therapy
    """
  with_tool(() => {
    expect run_command("", input: input) == CommandResult {
      exit_code: 2,
      stderr: "check-stats: line 4: more than one summary is labelled \"Control\"\n",
    }
  })
}

test "a marked comment, and an accent that's encoded in two ways" with scenarios {
  input = """
    \u{feff}Café: n = 30, M = 6.00, SD = 1.00
    \u{feff}# Table 2
    Home: n = 30, M = 5.00, SD = 1.00
    Mood: t(58) = 3.87, groups = Cafe\u{301} vs Home
    """
  report = """
    No queries for the authors.

    For the editor: 2 consistent, 0 inconsistent, 4 unchecked

    Line  Label  Figure        Result
       1  Café   M = 6.00      unchecked: answers aren't marked as whole
       1  Café   SD = 1.00     unchecked: answers aren't marked as whole
       3  Home   M = 5.00      unchecked: answers aren't marked as whole
       3  Home   SD = 1.00     unchecked: answers aren't marked as whole
       4  Mood   df = 58       consistent
       4  Mood   t(58) = 3.87  consistent

    """
  expect_report("", input, 0, report)
}
