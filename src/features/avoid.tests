// Keeping terms out of the quotes, with --avoid.
import server/scenarios { run_command }
import /src/main { expect_by_topic, expect_report, refusal, with_tool }

test "no quote mentions a term of any --avoid" with scenarios {
  input = """
    reviewer,rating,text
    Ann,5,"It keeps coffee hot, like my Yeti. Highly recommended!"
    Bob,5,It keeps coffee hot.
    Cy,4,I recommend it to everyone.
    Di,1,What a waste of money. I don't recommend it.
    Ed,2,I want my money back.
    Flo,1,Money totally wasted.
    """
  expected = """
    Praise (3 reviews by 3 reviewers)

      “It keeps coffee hot.”
        Bob, 5/5, review 3 · 1 other reviewer said something similar

    Complaints (3 reviews by 3 reviewers)

      “I want my money back.”
        Ed, 2/5, review 6 · no other reviewer said something similar

    9 of 120 words used.

    """
  expect_report(`--avoid "recommend, waste of money" --avoid yeti`, input, expected)
}

test "no quote has an avoided term in any regular form" with scenarios {
  input = """
    reviewer,rating,text
    Ann,5,Guaranteed to keep coffee hot. I used it daily.
    Bob,5,Better than most cafés. Works with both PS5s. Lovely red color.
    Cy,4,The lenses are sharp. The menu is simple. Fits under most TVs.
    Di,1,The battery died fast. It shredded my bag. The motor is dying already. The paint chipped.
    """
  expected = """
    Praise (3 reviews by 3 reviewers)

      “Lovely red color.”
        Bob, 5/5, review 3 · no other reviewer said something similar

    Complaints (1 review by 1 reviewer)

      “The paint chipped.”
        Di, 1/5, review 5 · no other reviewer said something similar

    6 of 120 words used.

    """
  expect_report(
    `--avoid "guarantee, use, die, café" --avoid "lens, menus, TV, PS5, shred, ring"`,
    input,
    expected,
  )
}

test "an avoided sentence still counts as support and as a mention" with scenarios {
  topics = "Leaks: no leaks\nPrice: price\n"
  input = """
    reviewer,rating,text
    Ann,5,"No leaks, unlike my Yeti."
    Bob,5,It never leaks.
    Cy,1,It leaks more than a Yeti.
    Bob,2,Now it leaks.
    Di,5,Beats any Yeti on price.
    """
  expected = """
    Leaks: praise (mentioned by 2 of 3 reviewers)

      “It never leaks.”
        Bob, 5/5, review 3 · 1 other reviewer said something similar

    Leaks: complaints (mentioned by 2 of 2 reviewers)

      “Now it leaks.”
        Bob, 2/5, review 5 · no other reviewer said something similar

    Price: praise (mentioned by 1 of 3 reviewers)

      No quotes.

    Price: complaints (mentioned by 0 of 2 reviewers)

      No quotes.

    6 of 120 words used.

    """
  expect_by_topic(topics, "--avoid Yeti", input, expected)
}

test "an avoided term that's empty or has no keyword is refused" with scenarios {
  input = "reviewer,rating,text\nAnn,5,It keeps coffee hot.\n"
  with_tool(() => {
    expect run_command(`--avoid "yeti, not the"`, input)
      == refusal(2, `--avoid: the term "not the" has no keyword`)
    expect run_command("--avoid yeti --avoid={each("", "hot,")}", input)
      == refusal(2, "--avoid: a term is empty")
  })
}
