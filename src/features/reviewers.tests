// Each reviewer counts once, however they sign a review and however often they say a thing.
import server/scenarios { run_command }
import /src/main { expect_report, with_tool }

test "a reviewer counts once, however the name is spaced or punctuated" with scenarios {
  input = """
    reviewer,rating,text
    Tom B.,5,It keeps coffee hot.
    Tom B,5,It keeps coffee hot.
    TomB.,5,It keeps coffee hot.
    """
  expected = """
    Praise (3 reviews by 1 reviewer)

      “It keeps coffee hot.”
        Tom B., 5/5, review 2 · no other reviewer said something similar

    Complaints (0 reviews by 0 reviewers)

      No quotes.

    4 of 120 words used.

    """
  expect_report("", input, expected)
}

test "a name that's all punctuation is a blank one, and digits tell names apart" with scenarios {
  input = """
    reviewer,rating,text
    Ann,5,It keeps coffee hot.
    Mary-Jo O’Neil,5,It keeps coffee hot.
    mary jo o'neil,4,It keeps coffee hot.
    ...,5,It keeps coffee hot.
    ,5,It keeps coffee hot.
    Tom_1,5,It keeps coffee hot.
    Tom_2,5,It keeps coffee hot.
    """
  expected = """
    Praise (7 reviews by 5 reviewers)

      “It keeps coffee hot.”
        Ann, 5/5, review 2 · 4 other reviewers said something similar

    Complaints (0 reviews by 0 reviewers)

      No quotes.

    4 of 120 words used.

    """
  expect_report("", input, expected)
}

test "a name that was pasted with an invisible mark doesn't support itself" with scenarios {
  input = "reviewer,rating,text\nAnn Lee,5,It stays hot.\nAnn Lee\u{200e},5,It stays hot."
  with_tool(() => {
    expect run_command("", input).stdout.contains("no other reviewer")
  })
}

test "repeating a sentence doesn't win a tie" with scenarios {
  input = """
    reviewer,rating,text
    Bob,5,Keeps coffee hot.
    Ann,5,Nice green color. Nice green color. Nice green color. Nice green color. Nice green color. Nice green color. Nice green color. Nice green color. Nice green color. Nice green color.
    """
  expected = """
    Praise (2 reviews by 2 reviewers)

      “Keeps coffee hot.”
        Bob, 5/5, review 2 · no other reviewer said something similar

    Complaints (0 reviews by 0 reviewers)

      No quotes.

    3 of 3 words used.

    """
  expect_report("-w 3", input, expected)
}
