// quotes [OPTIONS] [FILE]
//
// Reads the arguments and the reviews, and prints the report. No other module uses a port.
import cli
import io
import system
import ./reviews

// Picks representative quotes from a CSV file with the columns reviewer, rating and text.
data Options { file: cli.FileOrDash? }

Options is cli.Cli { file as "FILE" }

// Prints the message on standard error, with any control characters escaped, and returns the code.
fn report_error(exit_code: u8, message: Str) -> u8 {
  io.report(exit_code, "quotes: {system.unquoted_line(message)}")
}

fn main() -> u8 {
  options = cli.read<Options>("quotes") catch e { return cli.report(e) }
  input = io.reader_or_stdin(options.file?.path()).read_all() catch e {
    return report_error(2, "{e}")
  }

  all_reviews = reviews.parse(input) catch e { return report_error(1, "{e}") }
  output = "{all_reviews.size.with_noun("review")}\n"
  io.with_stdout(add => add(output)) catch e {
    return report_error(3, "the output is incomplete: {e}")
  }

  0
}
