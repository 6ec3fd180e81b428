// check-stats [FILE]
//
// Reads the figures that an editor has entered, and prints queries about those that don't add up.
import cli
import io
import system
import ./figure { Rounding }
import ./manuscript
import ./report
import ./review
import ./significance { Alpha, Policy }

// Checks whether a manuscript's rounded statistics could have come from its sample sizes.
data Options {
  file: cli.FileOrDash?,          // the reported figures, one result on each line
  rounding: Rounding = :nearest,  // how the authors may have rounded
  alpha: Alpha?,                  // the significance level (.05 by default)
  queries_only: Bool,             // leave out the editor's record of every check
}

Options is cli.Cli { file as "FILE", rounding as "--rounding" }

table Exit    | code: u8 {
  no_queries  | 0
  queries     | 1
  bad_input   | 2
  lost_output | 3
}

fn complain(exit: Exit, message: Str) -> Exit {
  _ = io.report(exit.code, "check-stats: {system.unquoted_line(message)}")
  exit
}

fn Options.policy(self) -> Policy {
  Policy { rounding: @rounding, alpha: @alpha else Alpha.usual() }
}

data Answer { output: Text, has_queries: Bool }

fn answer(figures: [review.Checked], options: Options) -> Answer {
  // The report is that of all the figures, and has queries exactly when one is inconsistent.
  spec record = if options.queries_only { "" } else { "\n{report.for_editor(figures)}" }
  claim result.output == report.for_authors(review.ordered_queries(figures)) + record
  claim result.has_queries == any figure in figures { figure.finding.verdict is :inconsistent(_) }

  queries = review.ordered_queries(figures)
  var output = report.for_authors(queries)
  if not options.queries_only { output.add("\n{report.for_editor(figures)}") }
  Answer { output, has_queries: not queries.is_empty() }
}

fn run(options: Options) -> Exit {
  // An exit code of 0 or 1 means that the answer for the whole input was printed, and nothing else.
  claim if result is :no_queries | :queries {
    any manuscript.read_entries(_) returned entries {
      expected = answer(review.check_all(entries, options.policy()), options)
      io.printed() == expected.output.bytes and (result is :queries) == expected.has_queries
    }
  }

  // The entries are read from the whole input.
  claim before manuscript.read_entries(text) {
    any io.Reader.read_all(_, _) returned input { text.bytes == input }
  }

  // If a line can't be read, there's no report.
  claim if manuscript.read_entries failed _ { result is :bad_input and io.with_stdout never called }

  input = (io.reader_or_stdin(options.file?.path()).read_all()) catch e {
    return complain(:bad_input, "{e}")
  }

  text = input.utf8() else return complain(:bad_input, "the input has to be saved as UTF-8 text")
  entries = manuscript.read_entries(text) catch unreadable {
    for line in unreadable.lines {
      _ = complain(:bad_input, "line {line.line_number}: {line.message}")
    }

    return :bad_input
  }

  Answer { output, has_queries } = answer(review.check_all(entries, options.policy()), options)
  io.with_stdout(print => print(output)) catch e {
    return complain(:lost_output, "the output is incomplete: {e}")
  }

  if has_queries { :queries } else { :no_queries }
}

fn main() -> u8 {
  options = cli.read<Options>("check-stats") catch e { return cli.report(e) }
  run(options).code
}
