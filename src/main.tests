// These tests run the real main on a simulated machine.
import server/scenarios { CommandResult, run_command, start_command, write_file }
import ./plain
import ./reviews { Review }
import ./samples

pub const mugs = """
  id,reviewer,rating,text
  r1,Ann,5,Keeps my coffee hot all day. The green is lovely.
  r2,Bo,4,"It keeps coffee hot. Really, it keeps coffee hot!"
  r3,Cy,5,Coffee stays hot.
  r4,Di,1,The lid leaks in my bag. The paint chipped.
  r5,Ed,2,The lid leaks.
  r6,Flo,3,It keeps coffee hot. The lid leaks.
  """

pub fn with_tool(scene: fn()) {
  scenarios.run(main, autostart: false, files: [("mugs.csv", mugs)], scene)
}

pub fn expect_report(options: Str, input: Str, expected: Str) {
  with_tool(() => {
    expect run_command(options, input) == CommandResult { stdout: expected }
  })
}

pub fn expect_by_topic(topics: Str, options: Str, input: Str, expected: Str) {
  with_tool(() => {
    write_file("topics.txt", topics)
    expect run_command("--topics topics.txt {options}", input) == CommandResult { stdout: expected }
  })
}

pub fn refusal(exit_code: u8, message: Str) -> CommandResult {
  CommandResult { exit_code, stderr: "quotes: {message}\n" }
}

test "the report has each side's quotes, their sources and their support" with scenarios {
  expected = """
    Praise (3 reviews by 3 reviewers)

      “It keeps coffee hot.”
        Bo, 4/5, review r2 · 2 other reviewers said something similar

    Complaints (2 reviews by 2 reviewers)

      “The lid leaks in my bag.”
        Di, 1/5, review r4 · 1 other reviewer said something similar

      “The paint chipped.”
        Di, 1/5, review r4 · no other reviewer said something similar

    13 of 13 words used. 1 mixed review left out.

    """
  with_tool(() => {
    expect run_command("mugs.csv -w 13") == CommandResult { stdout: expected }
  })
}

test "JSON has each quote's exact text" with scenarios {
  input = "reviewer,rating,text\nAnn,4.5,\"It \"\"stays\"\"\r\nhot.\"\nBo,5,Stays hot."
  expected = `{"budget":120,"words":3,"praise":{"reviews":2,"reviewers":2,"quotes":[`
    + `{"text":"It \"stays\"\r\nhot.","review":"2","reviewer":"Ann","rating":4.50,`
    + `"other_reviewers":1}]},"complaints":{"reviews":0,"reviewers":0,"quotes":[]},`
    + `"mixed_reviews":0}`
  with_tool(() => {
    expect run_command("--json", input: input).stdout == "{expected}\n"
  })
}

test "JSON cites a review by its row, and counts the mixed ones" with scenarios {
  input = """
    reviewer,rating,text
    Ann,4.5,"It ""stays""
    hot all day."
    Bob,5,Stays hot all day.
    Cy,3,It is fine.
    Di,1,The paint chipped.
    """
  expected = `{"budget":120,"words":8,"praise":{"reviews":2,"reviewers":2,"quotes":[`
    + `{"text":"It \"stays\"\nhot all day.","review":"2","reviewer":"Ann","rating":4.50,`
    + `"other_reviewers":1}]},"complaints":{"reviews":1,"reviewers":1,"quotes":[`
    + `{"text":"The paint chipped.","review":"5","reviewer":"Di","rating":1.00,`
    + `"other_reviewers":0}]},"mixed_reviews":1}`
  expect_report("--json", input, "{expected}\n")
}

test "a name that was pasted with an invisible mark doesn't support itself" with scenarios {
  input = "reviewer,rating,text\nAnn Lee,5,It stays hot.\nAnn Lee\u{200e},5,It stays hot."
  with_tool(() => {
    expect run_command("", input).stdout.contains("no other reviewer")
  })
}

test "a reviewer counts once, however the name is spaced or punctuated" with scenarios {
  input = """
    reviewer,rating,text
    Tom B.,5,It keeps coffee hot.
    Tom B,5,It keeps coffee hot.
    TomB.,5,It keeps coffee hot.
    """
  expected = """
    Praise (3 reviews by 1 reviewer)

      “It keeps coffee hot.”
        Tom B., 5/5, review 2 · no other reviewer said something similar

    Complaints (0 reviews by 0 reviewers)

      No quotes.

    4 of 120 words used.

    """
  expect_report("", input, expected)
}

test "a name that's all punctuation is a blank one, and digits tell names apart" with scenarios {
  input = """
    reviewer,rating,text
    Ann,5,It keeps coffee hot.
    Mary-Jo O’Neil,5,It keeps coffee hot.
    mary jo o'neil,4,It keeps coffee hot.
    ...,5,It keeps coffee hot.
    ,5,It keeps coffee hot.
    Tom_1,5,It keeps coffee hot.
    Tom_2,5,It keeps coffee hot.
    """
  expected = """
    Praise (7 reviews by 5 reviewers)

      “It keeps coffee hot.”
        Ann, 5/5, review 2 · 4 other reviewers said something similar

    Complaints (0 reviews by 0 reviewers)

      No quotes.

    4 of 120 words used.

    """
  expect_report("", input, expected)
}

test "each option has its effect" with scenarios {
  with_tool(() => {
    expect run_command("mugs.csv").stdout.count("“") == 4
    expect run_command("mugs.csv --max-similarity 1").stdout.count("“") == 8
    expect run_command("mugs.csv --min-words 6").stdout.count("“") == 2
    expect run_command("mugs.csv --words 0").stdout.count("No quotes.") == 2
    expect run_command("mugs.csv --similar 1").stdout.count("no other reviewer") == 4
  })
}

test "an option that's out of range is refused" with scenarios {
  option = each("--words=-1", "--max-similarity=1.01", "--similar=0", "--similar=x")
  with_tool(() => {
    run = run_command("mugs.csv {option}")
    expect run.exit_code == 2 and run.stdout == "" and run.stderr.contains(option.cut('=').0)
  })
}

test "a review can't control the terminal or forge a line" with scenarios {
  review = "\u{1b}c,,5,\"Stays hot\r\nall\tday. It \u{1b}[2J clears screens.\""
  with_tool(() => {
    output = run_command("", input: "id,reviewer,rating,text\n{review}").stdout
    expect output.contains("“Stays hot all day.”\n    Anonymous, 5/5, review \u{fffd}c ·")
    expect output.count("“") == 1
  })
}

test "reviews come from a file or from standard input" with scenarios {
  with_tool(() => {
    expect run_command("", input: mugs) == run_command("mugs.csv")
    expect run_command("-", input: mugs) == run_command("mugs.csv")
  })
}

test "a spreadsheet's export is read, and a rating between 2 and 4 is mixed" with scenarios {
  export = """
    \u{feff}Text;Date;Rating;Reviewer;ID
    It keeps coffee hot, even outside.;May;4.5;Ann;A-7
    It keeps coffee hot.;May;4;Bob;A-8
    It keeps coffee hot.;May;3.99;Cy;A-9
    The lid leaks.;May;2;;A-10
    The lid leaks.;May;2.01;Di;A-11
    My lid leaked.;May;1.5;Ed;A-12

    """
  expected = """
    Praise (2 reviews by 2 reviewers)

      “It keeps coffee hot, even outside.”
        Ann, 4.5/5, review A-7 · 1 other reviewer said something similar

    Complaints (2 reviews by 2 reviewers)

      “The lid leaks.”
        Anonymous, 2/5, review A-10 · 1 other reviewer said something similar

    9 of 120 words used. 2 mixed reviews left out.

    """
  with_tool(() => {
    write_file("export.csv", export.replace("\n", "\r\n"))
    expect run_command("export.csv") == CommandResult { stdout: expected }
  })
}

test "bad input is refused with its reason" with scenarios {
  with_tool(() => {
    expect run_command("x") == refusal(2, "\"x\": no such file or folder")
    expect run_command("", input: mugs.replace("Cy,5", "Cy,6"))
      == refusal(1, "line 4: the rating must be from 1 to 5, such as 4 or 4.5")
    expect run_command(
      "",
      input: "id,reviewer,rating,text\na,Ann,5,It keeps coffee hot.\nb,Bob,6,Easy to clean.\n",
    ) == refusal(1, "line 3: the rating must be from 1 to 5, such as 4 or 4.5")
    expect run_command("", input: "reviewer,rating,text\nAnn,5,\"Hot")
      == refusal(1, "a quote isn't closed, on line 2")
  })
}

test "a reader that goes away ends the tool with 141" with scenarios {
  with_tool(() => {
    process = start_command("mugs.csv")
    process.close_output()
    expect process.wait_for_exit(1m) == 141
  })
}

fn csv_of(listed: [Review]) -> Text {
  rows = listed.map(review => {
    "\"{review.text.replace("\"", "\"\"")}\",{review.id},{review.rating},{review.name}\n"
  })

  "text,id,rating,reviewer\n{rows.join("")}"
}

// Returns the two lines that the text report has for each of a side's quotes.
fn plain_lines(listed: [Review], quotes: [(Int, Text, Int)], stars: [Int]) -> List<Text> {
  var lines = List<Text>()
  for (at, text, supporters) in quotes {
    review = listed[at]
    rating = review.rating.units / 100
    if not stars.has(rating) { continue }
    others: Text = match supporters {
      0 => "no other reviewer"
      1 => "1 other reviewer"
      else => "{supporters} other reviewers"
    }

    lines.push("  “{text.split('\n').filter(line => line != "").join(" ")}”")
    lines.push(
      "    {review.name}, {rating}/5, review {review.id} · {others} said something similar"
    )
  }

  lines
}

fn indented_lines(section: Str) -> List<Text> {
  section.lines()
    .filter(line => line.starts_with("  ") and line != "  No quotes.")
    .map(line => "{line}")
}

test "the text report has the plain version's quotes, sides, sources and support" (
  seed: u64,
  budget: u8,
) with scenarios {
  listed = samples.random_reviews(seed, 12)
  limits = selection.Limits { budget, max_similarity: 450_000_000 }
  quotes = plain.quotes(listed, digest.Settings { limits, min_words: 2, threshold: 90_000_000 })
  with_tool(() => {
    options = "-w {budget} --min-words 2 --max-similarity 0.5 --similar 0.1"
    (praise, complaints) =
      run_command(options, input: csv_of(listed)).stdout.cut_text("\nComplaints (")
    expect praise.starts_with("Praise (")
    expect indented_lines(praise) == plain_lines(listed, quotes, [4, 5])
    expect indented_lines(try complaints) == plain_lines(listed, quotes, [1, 2])
  })
}

test "the help has an example of a topic and of avoided terms" with scenarios {
  with_tool(() => {
    help = run_command("--help").stdout
    expect help.contains("--topics FILE") and help.contains("Heat: hot, warm")
    expect help.contains("--avoid TERMS") and help.contains("recommend, waste of money")
  })
}

test "the help has an example of a kept sentence" with scenarios {
  with_tool(() => {
    help = run_command("--help").stdout
    expect help.contains("--keep SENTENCE") and help.contains(`"Love it!"`)
  })
}

test "repeating a sentence doesn't win a tie" with scenarios {
  input = """
    reviewer,rating,text
    Bob,5,Keeps coffee hot.
    Ann,5,Nice green color. Nice green color. Nice green color. Nice green color. Nice green color. Nice green color. Nice green color. Nice green color. Nice green color. Nice green color.
    """
  expected = """
    Praise (2 reviews by 2 reviewers)

      “Keeps coffee hot.”
        Bob, 5/5, review 2 · no other reviewer said something similar

    Complaints (0 reviews by 0 reviewers)

      No quotes.

    3 of 3 words used.

    """
  expect_report("-w 3", input, expected)
}
