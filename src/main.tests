// These tests run the real main on a simulated machine.
import server/scenarios { CommandResult, run_command, start_command }
import ./plain
import ./reviews { Review }
import ./samples

const mugs = """
  id,reviewer,rating,text
  r1,Ann,5,Keeps my coffee hot all day. The green is lovely.
  r2,Bo,4,"It keeps coffee hot. Really, it keeps coffee hot!"
  r3,Cy,5,Coffee stays hot.
  r4,Di,1,The lid leaks in my bag. The paint chipped.
  r5,Ed,2,The lid leaks.
  r6,Flo,3,It keeps coffee hot. The lid leaks.
  """

fn with_tool(scene: fn()) {
  scenarios.run(main, autostart: false, files: [("mugs.csv", mugs)], scene)
}

fn refusal(exit_code: u8, message: Str) -> CommandResult {
  CommandResult { exit_code, stderr: "quotes: {message}\n" }
}

test "the report has each side's quotes, their sources and their support" with scenarios {
  expected = """
    Praise (3 reviews by 3 reviewers)

      “It keeps coffee hot.”
        Bo, 4/5, review r2 · 2 other reviewers said something similar

    Complaints (2 reviews by 2 reviewers)

      “The lid leaks in my bag.”
        Di, 1/5, review r4 · 1 other reviewer said something similar

      “The paint chipped.”
        Di, 1/5, review r4 · no other reviewer said something similar

    13 of 13 words used. 1 mixed review left out.

    """
  with_tool(() => {
    expect run_command("mugs.csv -w 13") == CommandResult { stdout: expected }
  })
}

test "JSON has each quote's exact text" with scenarios {
  input = "reviewer,rating,text\nAnn,4.5,\"It \"\"stays\"\"\r\nhot.\"\nBo,5,Stays hot."
  expected = `{"budget":120,"words":3,"praise":{"reviews":2,"reviewers":2,"quotes":[`
    + `{"text":"It \"stays\"\r\nhot.","review":"2","reviewer":"Ann","rating":4.50,`
    + `"other_reviewers":1}]},"complaints":{"reviews":0,"reviewers":0,"quotes":[]},`
    + `"mixed_reviews":0}`
  with_tool(() => {
    expect run_command("--json", input: input).stdout == "{expected}\n"
  })
}

test "a name that was pasted with an invisible mark doesn't support itself" with scenarios {
  input = "reviewer,rating,text\nAnn Lee,5,It stays hot.\nAnn Lee\u{200e},5,It stays hot."
  with_tool(() => {
    expect run_command("", input).stdout.contains("no other reviewer")
  })
}

test "each option has its effect" with scenarios {
  with_tool(() => {
    expect run_command("mugs.csv").stdout.count("“") == 4
    expect run_command("mugs.csv --max-similarity 1").stdout.count("“") == 8
    expect run_command("mugs.csv --min-words 6").stdout.count("“") == 2
    expect run_command("mugs.csv --words 0").stdout.count("No quotes.") == 2
    expect run_command("mugs.csv --similar 1").stdout.count("no other reviewer") == 4
  })
}

test "an option that's out of range is refused" with scenarios {
  option = each("--words=-1", "--max-similarity=1.01", "--similar=0", "--similar=x")
  with_tool(() => {
    run = run_command("mugs.csv {option}")
    expect run.exit_code == 2 and run.stdout == "" and run.stderr.contains(option.cut('=').0)
  })
}

test "a review can't control the terminal or forge a line" with scenarios {
  review = "\u{1b}c,,5,\"Stays hot\r\nall\tday. It \u{1b}[2J clears screens.\""
  with_tool(() => {
    output = run_command("", input: "id,reviewer,rating,text\n{review}").stdout
    expect output.contains("“Stays hot all day.”\n    Anonymous, 5/5, review \u{fffd}c ·")
    expect output.count("“") == 1
  })
}

test "reviews come from a file or from standard input" with scenarios {
  with_tool(() => {
    expect run_command("", input: mugs) == run_command("mugs.csv")
    expect run_command("-", input: mugs) == run_command("mugs.csv")
  })
}

test "bad input is refused with its reason" with scenarios {
  with_tool(() => {
    expect run_command("x") == refusal(2, "\"x\": no such file or folder")
    expect run_command("", input: mugs.replace("Cy,5", "Cy,6"))
      == refusal(1, "line 4: the rating must be from 1 to 5, such as 4 or 4.5")
    expect run_command("", input: "reviewer,rating,text\nAnn,5,\"Hot")
      == refusal(1, "a quote isn't closed, on line 2")
  })
}

test "a reader that goes away ends the tool with 141" with scenarios {
  with_tool(() => {
    process = start_command("mugs.csv")
    process.close_output()
    expect process.wait_for_exit(1m) == 141
  })
}

fn csv_of(listed: [Review]) -> Text {
  rows = listed.map(review => {
    "\"{review.text.replace("\"", "\"\"")}\",{review.id},{review.rating},{review.name}\n"
  })

  "text,id,rating,reviewer\n{rows.join("")}"
}

// Returns the two lines that the text report has for each of a side's quotes.
fn plain_lines(listed: [Review], quotes: [(Int, Text, Int)], stars: [Int]) -> List<Text> {
  var lines = List<Text>()
  for (at, text, supporters) in quotes {
    review = listed[at]
    rating = review.rating.units / 100
    if not stars.has(rating) { continue }
    others: Text = match supporters {
      0 => "no other reviewer"
      1 => "1 other reviewer"
      else => "{supporters} other reviewers"
    }

    lines.push("  “{text.split('\n').filter(line => line != "").join(" ")}”")
    lines.push(
      "    {review.name}, {rating}/5, review {review.id} · {others} said something similar"
    )
  }

  lines
}

fn indented_lines(section: Str) -> List<Text> {
  section.lines()
    .filter(line => line.starts_with("  ") and line != "  No quotes.")
    .map(line => "{line}")
}

test "the text report has the plain version's quotes, sides, sources and support" (
  seed: u64,
  budget: u8,
) with scenarios {
  listed = samples.random_reviews(seed, 12)
  limits = selection.Limits { budget, max_similarity: 450_000_000 }
  quotes = plain.quotes(listed, digest.Settings { limits, min_words: 2, threshold: 90_000_000 })
  with_tool(() => {
    options = "-w {budget} --min-words 2 --max-similarity 0.5 --similar 0.1"
    (praise, complaints) =
      run_command(options, input: csv_of(listed)).stdout.cut_text("\nComplaints (")
    expect praise.starts_with("Praise (")
    expect indented_lines(praise) == plain_lines(listed, quotes, [4, 5])
    expect indented_lines(try complaints) == plain_lines(listed, quotes, [1, 2])
  })
}
