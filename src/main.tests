// These tests run the real main on a simulated machine.
import server/scenarios { CommandResult, run_command, start_command, write_file }
import ./plain
import ./reviews { Review }
import ./samples

const mugs = """
  id,reviewer,rating,text
  r1,Ann,5,Keeps my coffee hot all day. The green is lovely.
  r2,Bo,4,"It keeps coffee hot. Really, it keeps coffee hot!"
  r3,Cy,5,Coffee stays hot.
  r4,Di,1,The lid leaks in my bag. The paint chipped.
  r5,Ed,2,The lid leaks.
  r6,Flo,3,It keeps coffee hot. The lid leaks.
  """

pub fn with_tool(scene: fn()) {
  scenarios.run(main, autostart: false, files: [("mugs.csv", mugs)], scene)
}

pub fn expect_report(options: Str, input: Str, expected: Str) {
  with_tool(() => {
    expect run_command(options, input) == CommandResult { stdout: expected }
  })
}

pub fn expect_by_topic(topics: Str, options: Str, input: Str, expected: Str) {
  with_tool(() => {
    write_file("topics.txt", topics)
    expect run_command("--topics topics.txt {options}", input) == CommandResult { stdout: expected }
  })
}

pub fn refusal(exit_code: u8, message: Str) -> CommandResult {
  CommandResult { exit_code, stderr: "quotes: {message}\n" }
}

test "the report has each side's quotes, their sources and their support" with scenarios {
  expected = """
    Praise (3 reviews by 3 reviewers)

      “It keeps coffee hot.”
        Bo, 4/5, review r2 · 2 other reviewers said something similar

    Complaints (2 reviews by 2 reviewers)

      “The lid leaks in my bag.”
        Di, 1/5, review r4 · 1 other reviewer said something similar

      “The paint chipped.”
        Di, 1/5, review r4 · no other reviewer said something similar

    13 of 13 words used. 1 mixed review left out.

    """
  with_tool(() => {
    expect run_command("mugs.csv -w 13") == CommandResult { stdout: expected }
  })
}

test "JSON has each quote's exact text" with scenarios {
  input = "reviewer,rating,text\nAnn,4.5,\"It \"\"stays\"\"\r\nhot.\"\nBo,5,Stays hot."
  expected = `{"budget":120,"words":3,"praise":{"reviews":2,"reviewers":2,"quotes":[`
    + `{"text":"It \"stays\"\r\nhot.","review":"2","reviewer":"Ann","rating":4.50,`
    + `"other_reviewers":1}]},"complaints":{"reviews":0,"reviewers":0,"quotes":[]},`
    + `"mixed_reviews":0}`
  with_tool(() => {
    expect run_command("--json", input: input).stdout == "{expected}\n"
  })
}

test "JSON cites a review by its row, and counts the mixed ones" with scenarios {
  input = """
    reviewer,rating,text
    Ann,4.5,"It ""stays""
    hot all day."
    Bob,5,Stays hot all day.
    Cy,3,It is fine.
    Di,1,The paint chipped.
    """
  expected = `{"budget":120,"words":8,"praise":{"reviews":2,"reviewers":2,"quotes":[`
    + `{"text":"It \"stays\"\nhot all day.","review":"2","reviewer":"Ann","rating":4.50,`
    + `"other_reviewers":1}]},"complaints":{"reviews":1,"reviewers":1,"quotes":[`
    + `{"text":"The paint chipped.","review":"5","reviewer":"Di","rating":1.00,`
    + `"other_reviewers":0}]},"mixed_reviews":1}`
  expect_report("--json", input, "{expected}\n")
}

test "a name that was pasted with an invisible mark doesn't support itself" with scenarios {
  input = "reviewer,rating,text\nAnn Lee,5,It stays hot.\nAnn Lee\u{200e},5,It stays hot."
  with_tool(() => {
    expect run_command("", input).stdout.contains("no other reviewer")
  })
}

test "a reviewer counts once, however the name is spaced or punctuated" with scenarios {
  input = """
    reviewer,rating,text
    Tom B.,5,It keeps coffee hot.
    Tom B,5,It keeps coffee hot.
    TomB.,5,It keeps coffee hot.
    """
  expected = """
    Praise (3 reviews by 1 reviewer)

      “It keeps coffee hot.”
        Tom B., 5/5, review 2 · no other reviewer said something similar

    Complaints (0 reviews by 0 reviewers)

      No quotes.

    4 of 120 words used.

    """
  expect_report("", input, expected)
}

test "a name that's all punctuation is a blank one, and digits tell names apart" with scenarios {
  input = """
    reviewer,rating,text
    Ann,5,It keeps coffee hot.
    Mary-Jo O’Neil,5,It keeps coffee hot.
    mary jo o'neil,4,It keeps coffee hot.
    ...,5,It keeps coffee hot.
    ,5,It keeps coffee hot.
    Tom_1,5,It keeps coffee hot.
    Tom_2,5,It keeps coffee hot.
    """
  expected = """
    Praise (7 reviews by 5 reviewers)

      “It keeps coffee hot.”
        Ann, 5/5, review 2 · 4 other reviewers said something similar

    Complaints (0 reviews by 0 reviewers)

      No quotes.

    4 of 120 words used.

    """
  expect_report("", input, expected)
}

test "each option has its effect" with scenarios {
  with_tool(() => {
    expect run_command("mugs.csv").stdout.count("“") == 4
    expect run_command("mugs.csv --max-similarity 1").stdout.count("“") == 8
    expect run_command("mugs.csv --min-words 6").stdout.count("“") == 2
    expect run_command("mugs.csv --words 0").stdout.count("No quotes.") == 2
    expect run_command("mugs.csv --similar 1").stdout.count("no other reviewer") == 4
  })
}

test "an option that's out of range is refused" with scenarios {
  option = each("--words=-1", "--max-similarity=1.01", "--similar=0", "--similar=x")
  with_tool(() => {
    run = run_command("mugs.csv {option}")
    expect run.exit_code == 2 and run.stdout == "" and run.stderr.contains(option.cut('=').0)
  })
}

test "a review can't control the terminal or forge a line" with scenarios {
  review = "\u{1b}c,,5,\"Stays hot\r\nall\tday. It \u{1b}[2J clears screens.\""
  with_tool(() => {
    output = run_command("", input: "id,reviewer,rating,text\n{review}").stdout
    expect output.contains("“Stays hot all day.”\n    Anonymous, 5/5, review \u{fffd}c ·")
    expect output.count("“") == 1
  })
}

test "reviews come from a file or from standard input" with scenarios {
  with_tool(() => {
    expect run_command("", input: mugs) == run_command("mugs.csv")
    expect run_command("-", input: mugs) == run_command("mugs.csv")
  })
}

test "a spreadsheet's export is read, and a rating between 2 and 4 is mixed" with scenarios {
  export = """
    \u{feff}Text;Date;Rating;Reviewer;ID
    It keeps coffee hot, even outside.;May;4.5;Ann;A-7
    It keeps coffee hot.;May;4;Bob;A-8
    It keeps coffee hot.;May;3.99;Cy;A-9
    The lid leaks.;May;2;;A-10
    The lid leaks.;May;2.01;Di;A-11
    My lid leaked.;May;1.5;Ed;A-12

    """
  expected = """
    Praise (2 reviews by 2 reviewers)

      “It keeps coffee hot, even outside.”
        Ann, 4.5/5, review A-7 · 1 other reviewer said something similar

    Complaints (2 reviews by 2 reviewers)

      “The lid leaks.”
        Anonymous, 2/5, review A-10 · 1 other reviewer said something similar

    9 of 120 words used. 2 mixed reviews left out.

    """
  with_tool(() => {
    write_file("export.csv", export.replace("\n", "\r\n"))
    expect run_command("export.csv") == CommandResult { stdout: expected }
  })
}

test "bad input is refused with its reason" with scenarios {
  with_tool(() => {
    expect run_command("x") == refusal(2, "\"x\": no such file or folder")
    expect run_command("", input: mugs.replace("Cy,5", "Cy,6"))
      == refusal(1, "line 4: the rating must be from 1 to 5, such as 4 or 4.5")
    expect run_command(
      "",
      input: "id,reviewer,rating,text\na,Ann,5,It keeps coffee hot.\nb,Bob,6,Easy to clean.\n",
    ) == refusal(1, "line 3: the rating must be from 1 to 5, such as 4 or 4.5")
    expect run_command("", input: "reviewer,rating,text\nAnn,5,\"Hot")
      == refusal(1, "a quote isn't closed, on line 2")
  })
}

test "a reader that goes away ends the tool with 141" with scenarios {
  with_tool(() => {
    process = start_command("mugs.csv")
    process.close_output()
    expect process.wait_for_exit(1m) == 141
  })
}

fn csv_of(listed: [Review]) -> Text {
  rows = listed.map(review => {
    "\"{review.text.replace("\"", "\"\"")}\",{review.id},{review.rating},{review.name}\n"
  })

  "text,id,rating,reviewer\n{rows.join("")}"
}

// Returns the two lines that the text report has for each of a side's quotes.
fn plain_lines(listed: [Review], quotes: [(Int, Text, Int)], stars: [Int]) -> List<Text> {
  var lines = List<Text>()
  for (at, text, supporters) in quotes {
    review = listed[at]
    rating = review.rating.units / 100
    if not stars.has(rating) { continue }
    others: Text = match supporters {
      0 => "no other reviewer"
      1 => "1 other reviewer"
      else => "{supporters} other reviewers"
    }

    lines.push("  “{text.split('\n').filter(line => line != "").join(" ")}”")
    lines.push(
      "    {review.name}, {rating}/5, review {review.id} · {others} said something similar"
    )
  }

  lines
}

fn indented_lines(section: Str) -> List<Text> {
  section.lines()
    .filter(line => line.starts_with("  ") and line != "  No quotes.")
    .map(line => "{line}")
}

test "the text report has the plain version's quotes, sides, sources and support" (
  seed: u64,
  budget: u8,
) with scenarios {
  listed = samples.random_reviews(seed, 12)
  limits = selection.Limits { budget, max_similarity: 450_000_000 }
  quotes = plain.quotes(listed, digest.Settings { limits, min_words: 2, threshold: 90_000_000 })
  with_tool(() => {
    options = "-w {budget} --min-words 2 --max-similarity 0.5 --similar 0.1"
    (praise, complaints) =
      run_command(options, input: csv_of(listed)).stdout.cut_text("\nComplaints (")
    expect praise.starts_with("Praise (")
    expect indented_lines(praise) == plain_lines(listed, quotes, [4, 5])
    expect indented_lines(try complaints) == plain_lines(listed, quotes, [1, 2])
  })
}

test "the help has an example of a topic and of avoided terms" with scenarios {
  with_tool(() => {
    help = run_command("--help").stdout
    expect help.contains("--topics FILE") and help.contains("Heat: hot, warm")
    expect help.contains("--avoid TERMS") and help.contains("recommend, waste of money")
  })
}

const favorite_mugs = """
  reviewer,rating,text
  Ann,5,It keeps coffee hot. Love it!
  Bob,5,It keeps coffee hot.
  Cy,4,It keeps coffee hot. Easy to clean.
  Di,5,Easy to clean. The green is gorgeous.
  Ed,1,The lid leaks.
  Flo,2,The lid leaks. My paint chipped.
  Gus,3,Fine for the price.
  """

test "a kept sentence is quoted however it ranks, and uses up its share of the budget"
    with scenarios {
  expected = """
    Praise (4 reviews by 4 reviewers)

      “The green is gorgeous.”
        Di, 5/5, review 5 · no other reviewer said something similar

    Complaints (2 reviews by 2 reviewers)

      “The lid leaks.”
        Ed, 1/5, review 6 · 1 other reviewer said something similar

      “My paint chipped.”
        Flo, 2/5, review 7 · no other reviewer said something similar

    10 of 11 words used. 1 mixed review left out.

    """
  expect_report(`--keep "The green is gorgeous." -w 11`, favorite_mugs, expected)
}

test "kept quotes come first, in the order given, even if they're short" with scenarios {
  options = `--keep "My paint chipped." --keep "Love it!" --keep "Easy to clean."`
  expected = """
    Praise (4 reviews by 4 reviewers)

      “Love it!”
        Ann, 5/5, review 2 · no other reviewer said something similar

      “Easy to clean.”
        Cy, 4/5, review 4 · 1 other reviewer said something similar

      “It keeps coffee hot.”
        Ann, 5/5, review 2 · 2 other reviewers said something similar

      “The green is gorgeous.”
        Di, 5/5, review 5 · no other reviewer said something similar

    Complaints (2 reviews by 2 reviewers)

      “My paint chipped.”
        Flo, 2/5, review 7 · no other reviewer said something similar

      “The lid leaks.”
        Ed, 1/5, review 6 · 1 other reviewer said something similar

    19 of 120 words used. 1 mixed review left out.

    """
  expect_report(options, favorite_mugs, expected)
  expect_report(options + ` --keep "Love  it!"`, favorite_mugs, expected)
}

test "the earliest match is kept, however it's spaced, but not from a mixed review" with scenarios {
  input = """
    reviewer,rating,text
    Ann,3,It never leaks in my bag.
    Bob,4,It never leaks in my bag!
    Cy,5,"It never leaks
    in my bag."
    Di,5,It never leaks in my bag. Easy to clean.
    """
  expected = """
    Praise (3 reviews by 3 reviewers)

      “It never leaks in my bag.”
        Cy, 5/5, review 4 · 2 other reviewers said something similar

      “Easy to clean.”
        Di, 5/5, review 5 · no other reviewer said something similar

    Complaints (0 reviews by 0 reviewers)

      No quotes.

    9 of 120 words used. 1 mixed review left out.

    """
  expect_report(`--keep " It never  leaks in my bag. "`, input, expected)
}

test "a kept sentence goes under the first topic that it mentions" with scenarios {
  topics = "Heat: hot, warm\nCar: cup holder, console, truck\n"
  input = """
    reviewer,rating,text
    Ann,5,It fits my cup holder.
    Bob,5,It fits my cup holder.
    Cy,4,Still warm after a long drive in the truck.
    Di,5,It keeps coffee hot.
    Ed,5,It keeps coffee hot.
    Flo,1,Too wide for the console.
    """
  expected = """
    Heat: praise (mentioned by 3 of 5 reviewers)

      “Still warm after a long drive in the truck.”
        Cy, 4/5, review 4 · no other reviewer said something similar

      “It keeps coffee hot.”
        Di, 5/5, review 5 · 1 other reviewer said something similar

    Heat: complaints (mentioned by 0 of 1 reviewer)

      No quotes.

    Car: praise (mentioned by 3 of 5 reviewers)

      “It fits my cup holder.”
        Ann, 5/5, review 2 · 1 other reviewer said something similar

    Car: complaints (mentioned by 1 of 1 reviewer)

      “Too wide for the console.”
        Flo, 1/5, review 7 · no other reviewer said something similar

    23 of 120 words used.

    """
  expect_by_topic(topics, `--keep "Still warm after a long drive in the truck."`, input, expected)
}

test "in JSON, a kept quote looks like any other" with scenarios {
  expected = `{"budget":120,"words":6,"topics":[{"name":"Build","praise":{"reviews":4,`
    + `"reviewers":4,"mentioned_by":0,"quotes":[]},"complaints":{"reviews":2,"reviewers":2,`
    + `"mentioned_by":2,"quotes":[{"text":"My paint chipped.","review":"7","reviewer":"Flo",`
    + `"rating":2.00,"other_reviewers":0},{"text":"The lid leaks.","review":"6",`
    + `"reviewer":"Ed","rating":1.00,"other_reviewers":1}]}}],"mixed_reviews":1}`
  options = `--keep "My paint chipped." --json`
  expect_by_topic("Build: lid, paint\n", options, favorite_mugs, "{expected}\n")
}

const not_found = "isn't a whole sentence of any review (mixed reviews aren't searched)"

fn expect_not_kept(options: Str, input: Str, message: Str) {
  with_tool(() => {
    write_file("topics.txt", "Heat: hot\n")
    expect run_command(options, input) == refusal(2, "--keep: {message}")
  })
}

test "a kept sentence that isn't found is refused" with scenarios {
  sentence = each("It keeps coffee hot", "Fine for the price.", "", "--json")
  expect_not_kept("--keep \"{sentence}\"", favorite_mugs, "\"{sentence}\" {not_found}")
}

test "a kept sentence that mentions no topic is refused" with scenarios {
  options = `--keep "Easy to clean." --topics topics.txt`
  expect_not_kept(options, favorite_mugs, `"Easy to clean." mentions no topic`)
}

test "a kept sentence with no keyword or a control character is refused, safely" with scenarios {
  unsafe = "It \u{1b}[2J clears\n\u{202e}screens."
  input = "reviewer,rating,text\nAnn,5,\"It is. {unsafe}\"\n"
  shown = `"It \x1b[2J clears \xe2\x80\xaescreens."`
  expect_not_kept(`--keep "It is."`, input, `"It is." has no keyword`)
  expect_not_kept("--keep \"{unsafe}\"", input, "{shown} isn't safe to print")
  expect_not_kept("--keep \"{unsafe}\"", favorite_mugs, "{shown} {not_found}")
}

test "keeping a sentence doesn't lift the budget, the similarity limit or --avoid" with scenarios {
  expect_not_kept(
    `--keep "Love it!" --keep "The lid leaks." -w 4`,
    favorite_mugs,
    `"The lid leaks." doesn't fit the budget: the kept sentences need --words 5`,
  )
  expect_not_kept(
    `--keep "The lid leaks." --keep "The lid leaks in my bag."`,
    mugs,
    `"The lid leaks in my bag." is too like "The lid leaks.": `
      + "keeping both needs --max-similarity 0.72",
  )
  expect_not_kept(
    `--keep "Love it!" --avoid love`,
    favorite_mugs,
    `"Love it!" mentions a term of --avoid`,
  )
}

test "kept sentences that clash are refused, on two sides or on one" with scenarios {
  input = """
    reviewer,rating,text
    Ann,5,It keeps coffee hot.
    Bob,1,The lid leaks.
    Cy,2,The lid leaks in my bag.
    """
  expect_not_kept(
    `--keep "It keeps coffee hot." --keep "The lid leaks." -w 6`,
    input,
    `"The lid leaks." doesn't fit the budget: the kept sentences need --words 7`,
  )
  expect_not_kept(
    `--keep "The lid leaks." --keep "The lid leaks in my bag."`,
    input,
    `"The lid leaks in my bag." is too like "The lid leaks.": `
      + "keeping both needs --max-similarity 0.69",
  )
}

test "a kept sentence may start with a dash" with scenarios {
  input = "reviewer,rating,text\nAnn,5,-Hot!\n"
  with_tool(() => {
    expect run_command("--keep -Hot!", input).stdout.contains("“-Hot!”")
  })
}

test "a sentence that's written twice in a review is two sentences, kept or not" with scenarios {
  input = "reviewer,rating,text\nAnn,5,It stays hot. It stays hot.\n"
  keep = each("", `--keep "It stays hot." --keep "It stays hot."`)
  with_tool(() => {
    expect run_command("{keep} --max-similarity 1", input).stdout.count("“It stays hot.”") == 2
    expect run_command("{keep} --max-similarity 0.99", input).stdout.count("“It stays hot.”") == 1
  })
}

test "the help has an example of a kept sentence" with scenarios {
  with_tool(() => {
    help = run_command("--help").stdout
    expect help.contains("--keep SENTENCE") and help.contains(`"Love it!"`)
  })
}

test "repeating a sentence doesn't win a tie" with scenarios {
  input = """
    reviewer,rating,text
    Bob,5,Keeps coffee hot.
    Ann,5,Nice green color. Nice green color. Nice green color. Nice green color. Nice green color. Nice green color. Nice green color. Nice green color. Nice green color. Nice green color.
    """
  expected = """
    Praise (2 reviews by 2 reviewers)

      “Keeps coffee hot.”
        Bob, 5/5, review 2 · no other reviewer said something similar

    Complaints (0 reviews by 0 reviewers)

      No quotes.

    3 of 3 words used.

    """
  expect_report("-w 3", input, expected)
}
