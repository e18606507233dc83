// What the report looks like, as text and as JSON.
import server/scenarios { CommandResult, run_command }
import /src/digest
import /src/main { expect_report, with_tool }
import /src/plain
import /src/reviews { Review }
import /src/samples
import /src/selection

fn csv_of(listed: [Review]) -> Text {
  rows = listed.map(review => {
    "\"{review.text.replace("\"", "\"\"")}\",{review.id},{review.rating},{review.name}\n"
  })

  "text,id,rating,reviewer\n{rows.join("")}"
}

// Returns the two lines that the text report has for each of a side's quotes.
fn plain_lines(listed: [Review], quotes: [(Int, Text, Int)], stars: [Int]) -> List<Text> {
  var lines = List<Text>()
  for (at, text, supporters) in quotes {
    review = listed[at]
    rating = review.rating.units / 100
    if not stars.has(rating) { continue }
    others: Text = match supporters {
      0 => "no other reviewer"
      1 => "1 other reviewer"
      else => "{supporters} other reviewers"
    }

    lines.push("  “{text.split('\n').filter(line => line != "").join(" ")}”")
    lines.push(
      "    {review.name}, {rating}/5, review {review.id} · {others} said something similar"
    )
  }

  lines
}

fn indented_lines(section: Str) -> List<Text> {
  section.lines()
    .filter(line => line.starts_with("  ") and line != "  No quotes.")
    .map(line => "{line}")
}

test "the report has each side's quotes, their sources and their support" with scenarios {
  expected = """
    Praise (3 reviews by 3 reviewers)

      “It keeps coffee hot.”
        Bo, 4/5, review r2 · 2 other reviewers said something similar

    Complaints (2 reviews by 2 reviewers)

      “The lid leaks in my bag.”
        Di, 1/5, review r4 · 1 other reviewer said something similar

      “The paint chipped.”
        Di, 1/5, review r4 · no other reviewer said something similar

    13 of 13 words used. 1 mixed review left out.

    """
  with_tool(() => {
    expect run_command("mugs.csv -w 13") == CommandResult { stdout: expected }
  })
}

test "the text report has the plain version's quotes, sides, sources and support" (
  seed: u64,
  budget: u8,
) with scenarios {
  listed = samples.random_reviews(seed, 12)
  limits = selection.Limits { budget, max_similarity: 450_000_000 }
  quotes = plain.quotes(listed, digest.Settings { limits, min_words: 2, threshold: 90_000_000 })
  with_tool(() => {
    options = "-w {budget} --min-words 2 --max-similarity 0.5 --similar 0.1"
    (praise, complaints) =
      run_command(options, input: csv_of(listed)).stdout.cut_text("\nComplaints (")
    expect praise.starts_with("Praise (")
    expect indented_lines(praise) == plain_lines(listed, quotes, [4, 5])
    expect indented_lines(try complaints) == plain_lines(listed, quotes, [1, 2])
  })
}

test "a review can't control the terminal or forge a line" with scenarios {
  review = "\u{1b}c,,5,\"Stays hot\r\nall\tday. It \u{1b}[2J clears screens.\""
  with_tool(() => {
    output = run_command("", input: "id,reviewer,rating,text\n{review}").stdout
    expect output.contains("“Stays hot all day.”\n    Anonymous, 5/5, review \u{fffd}c ·")
    expect output.count("“") == 1
  })
}

test "JSON has each quote's exact text" with scenarios {
  input = "reviewer,rating,text\nAnn,4.5,\"It \"\"stays\"\"\r\nhot.\"\nBo,5,Stays hot."
  expected = `{"budget":120,"words":3,"praise":{"reviews":2,"reviewers":2,"quotes":[`
    + `{"text":"It \"stays\"\r\nhot.","review":"2","reviewer":"Ann","rating":4.50,`
    + `"other_reviewers":1}]},"complaints":{"reviews":0,"reviewers":0,"quotes":[]},`
    + `"mixed_reviews":0}`
  with_tool(() => {
    expect run_command("--json", input: input).stdout == "{expected}\n"
  })
}

test "JSON cites a review by its row, and counts the mixed ones" with scenarios {
  input = """
    reviewer,rating,text
    Ann,4.5,"It ""stays""
    hot all day."
    Bob,5,Stays hot all day.
    Cy,3,It is fine.
    Di,1,The paint chipped.
    """
  expected = `{"budget":120,"words":8,"praise":{"reviews":2,"reviewers":2,"quotes":[`
    + `{"text":"It \"stays\"\nhot all day.","review":"2","reviewer":"Ann","rating":4.50,`
    + `"other_reviewers":1}]},"complaints":{"reviews":1,"reviewers":1,"quotes":[`
    + `{"text":"The paint chipped.","review":"5","reviewer":"Di","rating":1.00,`
    + `"other_reviewers":0}]},"mixed_reviews":1}`
  expect_report("--json", input, "{expected}\n")
}
