// quotes [OPTIONS] [FILE]
//
// Reads the arguments and the reviews, and prints the report. No other module uses a port.
import cli
import cores
import io
import system
import ./brief
import ./digest
import ./report
import ./reviews
import ./selection
import ./vectors { Fraction, score_of }

// Picks representative quotes from a CSV file with the columns reviewer, rating and text.
data Options {
  file: cli.FileOrDash?,
  words: Size = 120,  // the word budget for all the quotes together
  min_words: Size = 3,  // don't quote a sentence with fewer words
  max_similarity: Fraction = 0.2,  // never select two sentences more similar than this
  similar: Fraction = 0.35,  // sentences at least this similar say the same thing
  topics: cli.File?,  // quote by topic, with a line such as "Heat: hot, warm" for each
  avoid: List<Text>,  // terms to keep out of the quotes, such as "recommend, waste of money"
  keep: List<cli.AnyText>,  // always quote this whole sentence, such as "Love it!"
  json: Bool,  // print JSON
} where similar > 0, "--similar must be above 0"

Options is cli.Cli {
  file as "FILE",
  words as "-w --words",
  topics as "--topics FILE",
  avoid as "--avoid TERMS",
  keep as "--keep SENTENCE"
}

// The settings have just the limits and the kept sentences that were asked for.
spec fn Options.agrees_with(self, settings: digest.Settings) -> Bool {
  settings.limits.budget == @words
    and settings.min_words == @min_words
    and 100 * settings.limits.max_similarity == @max_similarity.units * vectors.identical_score
    and 100 * settings.threshold == @similar.units * vectors.identical_score
    and settings.kept.size == @keep.size
    and every at, given in @keep { settings.kept[at] == given.text() }
}

fn Options.settings(
  self,
  take topics: List<brief.Topic>,
  take avoided: List<brief.Term>,
) -> digest.Settings {
  claim @agrees_with(result)

  digest.Settings {
    limits: selection.Limits { budget: @words, max_similarity: score_of(@max_similarity) },
    min_words: @min_words,
    threshold: score_of(@similar),
    topics,
    avoided,
    kept: @keep.map(given => given.text()),
    cores: cores.count(),
  }
}

fn read_topics(path: Path?) -> List<brief.Topic> {
  if path is some(named) { brief.topics(io.read_text(named)) } else { [] }
}

fn read_avoided(lists: [Text]) -> List<brief.Term> { lists.flat_map(list => brief.terms(list)) }

// For a smaller input, huge pages cost more than they save.
const large_input = 8 << 20

// Prints the message on standard error, with any control characters escaped, and returns the code.
fn report_error(exit_code: u8, message: Str) -> u8 {
  io.report(exit_code, "quotes: {system.unquoted_line(message)}")
}

fn main() -> u8 {
  // What's summarized is the reviews that were read, under the options that were given.
  claim before report.summarize(all, settings) {
    (any cli.read<Options>(_, _, _, _, _) returned options { options.agrees_with(settings) })
      and any reviews.read(_, _) returned found { identical(found, all) }
  }

  // Its topics and its avoided terms are those that were read from the options.
  claim before report.summarize(_, settings) {
    (any read_topics(_) returned topics { topics == settings.topics })
      and any read_avoided(_) returned avoided { avoided == settings.avoided }
  }

  // And that report is all that's printed.
  claim every report.summarize(_, _) returned summary {
    every cli.read<Options>(_, _, _, _, _) returned options {
      if result == 0 {
        io.printed() == if options.json { summary.json().bytes } else { summary.text().bytes }
      }
    }
  }

  options = cli.read<Options>("quotes") catch e { return cli.report(e) }
  topics = read_topics(options.topics?.path()) catch e { return report_error(2, "--topics: {e}") }
  avoided = read_avoided(options.avoid) catch e { return report_error(2, "--avoid: {e}") }
  input = io.reader_or_stdin(options.file?.path()).read_all() catch e {
    return report_error(2, "{e}")
  }

  if input.size > large_input { cores.use_huge_pages() }
  all_reviews = reviews.read(input) catch e { return report_error(1, "{e}") }
  summary = report.summarize(all_reviews, options.settings(topics, avoided)) catch e {
    return report_error(2, "--keep: {e}")
  }

  output = if options.json { summary.json() } else { summary.text() }
  io.with_stdout(add => add(output)) catch e {
    return report_error(3, "the output is incomplete: {e}")
  }

  0
}
