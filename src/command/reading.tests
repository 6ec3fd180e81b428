// What the command makes of lines that are oddly encoded, or that it has to refuse.
import server/scenarios { CommandResult, run_command }
import ../main { with_tool }

test "a comma in a number, and a group that has no summary" with scenarios {
  input = """
    A: n = 20, M = 5.00, SD = 1.00
    B: n = 1,204, M = 4.00
    Fine: t(28) = 2.20, p = .036
    Lost: t(38) = 3.16, groups = A vs C
    """
  with_tool(() => {
    expect run_command("", input: input) == CommandResult {
      exit_code: 2,
      stderr: "check-stats: line 2: can't read \"204\". Write numbers without commas\n"
        + "check-stats: line 4: no summary that was read above is labelled \"C\"\n",
    }
  })
}
