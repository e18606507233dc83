// Keeping a favorite quote, with --keep.
import server/scenarios { run_command, write_file }
import /src/main { expect_by_topic, expect_report, mugs, refusal, with_tool }

const favorite_mugs = """
  reviewer,rating,text
  Ann,5,It keeps coffee hot. Love it!
  Bob,5,It keeps coffee hot.
  Cy,4,It keeps coffee hot. Easy to clean.
  Di,5,Easy to clean. The green is gorgeous.
  Ed,1,The lid leaks.
  Flo,2,The lid leaks. My paint chipped.
  Gus,3,Fine for the price.
  """

const not_found = "isn't a whole sentence of any review (mixed reviews aren't searched)"

fn expect_not_kept(options: Str, input: Str, message: Str) {
  with_tool(() => {
    write_file("topics.txt", "Heat: hot\n")
    expect run_command(options, input) == refusal(2, "--keep: {message}")
  })
}

test "a kept sentence is quoted however it ranks, and uses up its share of the budget"
    with scenarios {
  expected = """
    Praise (4 reviews by 4 reviewers)

      “The green is gorgeous.”
        Di, 5/5, review 5 · no other reviewer said something similar

    Complaints (2 reviews by 2 reviewers)

      “The lid leaks.”
        Ed, 1/5, review 6 · 1 other reviewer said something similar

      “My paint chipped.”
        Flo, 2/5, review 7 · no other reviewer said something similar

    10 of 11 words used. 1 mixed review left out.

    """
  expect_report(`--keep "The green is gorgeous." -w 11`, favorite_mugs, expected)
}

test "kept quotes come first, in the order given, even if they're short" with scenarios {
  options = `--keep "My paint chipped." --keep "Love it!" --keep "Easy to clean."`
  expected = """
    Praise (4 reviews by 4 reviewers)

      “Love it!”
        Ann, 5/5, review 2 · no other reviewer said something similar

      “Easy to clean.”
        Cy, 4/5, review 4 · 1 other reviewer said something similar

      “It keeps coffee hot.”
        Ann, 5/5, review 2 · 2 other reviewers said something similar

      “The green is gorgeous.”
        Di, 5/5, review 5 · no other reviewer said something similar

    Complaints (2 reviews by 2 reviewers)

      “My paint chipped.”
        Flo, 2/5, review 7 · no other reviewer said something similar

      “The lid leaks.”
        Ed, 1/5, review 6 · 1 other reviewer said something similar

    19 of 120 words used. 1 mixed review left out.

    """
  expect_report(options, favorite_mugs, expected)
  expect_report(options + ` --keep "Love  it!"`, favorite_mugs, expected)
}

test "the earliest match is kept, however it's spaced, but not from a mixed review" with scenarios {
  input = """
    reviewer,rating,text
    Ann,3,It never leaks in my bag.
    Bob,4,It never leaks in my bag!
    Cy,5,"It never leaks
    in my bag."
    Di,5,It never leaks in my bag. Easy to clean.
    """
  expected = """
    Praise (3 reviews by 3 reviewers)

      “It never leaks in my bag.”
        Cy, 5/5, review 4 · 2 other reviewers said something similar

      “Easy to clean.”
        Di, 5/5, review 5 · no other reviewer said something similar

    Complaints (0 reviews by 0 reviewers)

      No quotes.

    9 of 120 words used. 1 mixed review left out.

    """
  expect_report(`--keep " It never  leaks in my bag. "`, input, expected)
}

test "a kept sentence goes under the first topic that it mentions" with scenarios {
  topics = "Heat: hot, warm\nCar: cup holder, console, truck\n"
  input = """
    reviewer,rating,text
    Ann,5,It fits my cup holder.
    Bob,5,It fits my cup holder.
    Cy,4,Still warm after a long drive in the truck.
    Di,5,It keeps coffee hot.
    Ed,5,It keeps coffee hot.
    Flo,1,Too wide for the console.
    """
  expected = """
    Heat: praise (mentioned by 3 of 5 reviewers)

      “Still warm after a long drive in the truck.”
        Cy, 4/5, review 4 · no other reviewer said something similar

      “It keeps coffee hot.”
        Di, 5/5, review 5 · 1 other reviewer said something similar

    Heat: complaints (mentioned by 0 of 1 reviewer)

      No quotes.

    Car: praise (mentioned by 3 of 5 reviewers)

      “It fits my cup holder.”
        Ann, 5/5, review 2 · 1 other reviewer said something similar

    Car: complaints (mentioned by 1 of 1 reviewer)

      “Too wide for the console.”
        Flo, 1/5, review 7 · no other reviewer said something similar

    23 of 120 words used.

    """
  expect_by_topic(topics, `--keep "Still warm after a long drive in the truck."`, input, expected)
}

test "in JSON, a kept quote looks like any other" with scenarios {
  expected = `{"budget":120,"words":6,"topics":[{"name":"Build","praise":{"reviews":4,`
    + `"reviewers":4,"mentioned_by":0,"quotes":[]},"complaints":{"reviews":2,"reviewers":2,`
    + `"mentioned_by":2,"quotes":[{"text":"My paint chipped.","review":"7","reviewer":"Flo",`
    + `"rating":2.00,"other_reviewers":0},{"text":"The lid leaks.","review":"6",`
    + `"reviewer":"Ed","rating":1.00,"other_reviewers":1}]}}],"mixed_reviews":1}`
  options = `--keep "My paint chipped." --json`
  expect_by_topic("Build: lid, paint\n", options, favorite_mugs, "{expected}\n")
}

test "a kept sentence may start with a dash" with scenarios {
  input = "reviewer,rating,text\nAnn,5,-Hot!\n"
  with_tool(() => {
    expect run_command("--keep -Hot!", input).stdout.contains("“-Hot!”")
  })
}

test "a sentence that's written twice in a review is two sentences, kept or not" with scenarios {
  input = "reviewer,rating,text\nAnn,5,It stays hot. It stays hot.\n"
  keep = each("", `--keep "It stays hot." --keep "It stays hot."`)
  with_tool(() => {
    expect run_command("{keep} --max-similarity 1", input).stdout.count("“It stays hot.”") == 2
    expect run_command("{keep} --max-similarity 0.99", input).stdout.count("“It stays hot.”") == 1
  })
}

test "a kept sentence that isn't found is refused" with scenarios {
  sentence = each("It keeps coffee hot", "Fine for the price.", "", "--json")
  expect_not_kept("--keep \"{sentence}\"", favorite_mugs, "\"{sentence}\" {not_found}")
}

test "a kept sentence that mentions no topic is refused" with scenarios {
  options = `--keep "Easy to clean." --topics topics.txt`
  expect_not_kept(options, favorite_mugs, `"Easy to clean." mentions no topic`)
}

test "a kept sentence with no keyword or a control character is refused, safely" with scenarios {
  unsafe = "It \u{1b}[2J clears\n\u{202e}screens."
  input = "reviewer,rating,text\nAnn,5,\"It is. {unsafe}\"\n"
  shown = `"It \x1b[2J clears \xe2\x80\xaescreens."`
  expect_not_kept(`--keep "It is."`, input, `"It is." has no keyword`)
  expect_not_kept("--keep \"{unsafe}\"", input, "{shown} isn't safe to print")
  expect_not_kept("--keep \"{unsafe}\"", favorite_mugs, "{shown} {not_found}")
}

test "keeping a sentence doesn't lift the budget, the similarity limit or --avoid" with scenarios {
  expect_not_kept(
    `--keep "Love it!" --keep "The lid leaks." -w 4`,
    favorite_mugs,
    `"The lid leaks." doesn't fit the budget: the kept sentences need --words 5`,
  )
  expect_not_kept(
    `--keep "The lid leaks." --keep "The lid leaks in my bag."`,
    mugs,
    `"The lid leaks in my bag." is too like "The lid leaks.": `
      + "keeping both needs --max-similarity 0.72",
  )
  expect_not_kept(
    `--keep "Love it!" --avoid love`,
    favorite_mugs,
    `"Love it!" mentions a term of --avoid`,
  )
}

test "kept sentences that clash are refused, on two sides or on one" with scenarios {
  input = """
    reviewer,rating,text
    Ann,5,It keeps coffee hot.
    Bob,1,The lid leaks.
    Cy,2,The lid leaks in my bag.
    """
  expect_not_kept(
    `--keep "It keeps coffee hot." --keep "The lid leaks." -w 6`,
    input,
    `"The lid leaks." doesn't fit the budget: the kept sentences need --words 7`,
  )
  expect_not_kept(
    `--keep "The lid leaks." --keep "The lid leaks in my bag."`,
    input,
    `"The lid leaks in my bag." is too like "The lid leaks.": `
      + "keeping both needs --max-similarity 0.69",
  )
}
