// check-stats [FILE]
//
// Reads the figures that an editor has entered, and prints queries about those that don't add up.
import cli
import io
import system
import ./figure { Rounding }
import ./manuscript
import ./report
import ./review
import ./significance { Alpha, Policy }

// Checks whether a manuscript's rounded statistics could have come from its sample sizes.
data Options {
  file: cli.FileOrDash?,          // the reported figures, one result on each line
  rounding: Rounding = :nearest,  // how the authors may have rounded
  alpha: Alpha?,                  // the significance level (.05 by default)
  queries_only: Bool,             // leave out the editor's record of every check
}

Options is cli.Cli { file as "FILE", rounding as "--rounding" }

table Exit    | code: u8 {
  no_queries  | 0
  queries     | 1
  bad_input   | 2
  lost_output | 3
}

fn complain(exit: Exit, message: Str) -> Exit {
  _ = io.report(exit.code, "check-stats: {system.unquoted_line(message)}")
  exit
}

fn run(options: Options) -> Exit {
  input = (io.reader_or_stdin(options.file?.path()).read_all()) catch e {
    return complain(:bad_input, "{e}")
  }

  text = input.utf8() else return complain(:bad_input, "the input has to be saved as UTF-8 text")
  entries = manuscript.read_entries(text) catch unreadable {
    for line in unreadable.lines {
      _ = complain(:bad_input, "line {line.line_number}: {line.message}")
    }

    return :bad_input
  }

  policy = Policy { rounding: options.rounding, alpha: options.alpha else Alpha.usual() }
  figures = review.check_all(entries, policy)
  queries = review.ordered_queries(figures)
  var output = report.for_authors(queries)
  if not options.queries_only { output.add("\n{report.for_editor(figures)}") }
  io.with_stdout(print => print(output)) catch e {
    return complain(:lost_output, "the output is incomplete: {e}")
  }

  if queries.is_empty() { :no_queries } else { :queries }
}

fn main() -> u8 {
  options = cli.read<Options>("check-stats") catch e { return cli.report(e) }
  run(options).code
}
