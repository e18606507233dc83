// Quoting by topic, with --topics.
import server/scenarios { run_command, write_file }
import /src/main { expect_by_topic, refusal, with_tool }

test "each topic has two sections, which count the reviewers who mention it" with scenarios {
  topics = "Heat: hot, warm\nLeaks: leak, drip\n"
  input = """
    reviewer,rating,text
    Ann,5,I highly recommend it. It keeps coffee hot.
    Bob,5,It keeps coffee hot. I highly recommend it.
    Cy,4,Still warm at lunch. I highly recommend it.
    ann,5,Very hot. It never LEAKED.
    Di,5,Good for hotel rooms.
    Ed,1,The lid leaks. The paint chipped.
    Flo,2,The lid leaks. Drips everywhere.
    Gus,3,"Hot, but it leaks."
    """
  expected = """
    Heat: praise (mentioned by 3 of 4 reviewers)

      “It keeps coffee hot.”
        Ann, 5/5, review 2 · 1 other reviewer said something similar

      “Still warm at lunch.”
        Cy, 4/5, review 4 · no other reviewer said something similar

    Heat: complaints (mentioned by 0 of 2 reviewers)

      No quotes.

    Leaks: praise (mentioned by 1 of 4 reviewers)

      “It never LEAKED.”
        ann, 5/5, review 5 · no other reviewer said something similar

    Leaks: complaints (mentioned by 2 of 2 reviewers)

      “The lid leaks.”
        Ed, 1/5, review 7 · 1 other reviewer said something similar

    14 of 120 words used. 1 mixed review left out.

    """
  expect_by_topic(topics, "", input, expected)
}

test "the topics' sections share one budget" with scenarios {
  topics = "Heat: hot, warm\nCleaning: clean, dishwasher, scrub\n"
  input = """
    reviewer,rating,text
    Ann,5,It keeps my coffee hot for hours.
    Bob,5,It keeps my coffee hot for hours.
    Cy,5,Warm until lunch.
    Di,5,Easy to clean.
    Ed,4,Easy to clean.
    Flo,4,Survives the dishwasher.
    Gus,1,The seal is impossible to scrub out.
    Hal,2,Barely warm inside.
    """
  expected = """
    Heat: praise (mentioned by 3 of 6 reviewers)

      “It keeps my coffee hot for hours.”
        Ann, 5/5, review 2 · 1 other reviewer said something similar

    Heat: complaints (mentioned by 1 of 2 reviewers)

      “Barely warm inside.”
        Hal, 2/5, review 9 · no other reviewer said something similar

    Cleaning: praise (mentioned by 3 of 6 reviewers)

      “Easy to clean.”
        Di, 5/5, review 5 · 1 other reviewer said something similar

      “Survives the dishwasher.”
        Flo, 4/5, review 7 · no other reviewer said something similar

    Cleaning: complaints (mentioned by 1 of 2 reviewers)

      No quotes.

    16 of 16 words used.

    """
  expect_by_topic(topics, "-w 16", input, expected)
}

test "a sentence goes to the topic that picks it first" with scenarios {
  topics = "\u{feff}  Heat :hot\r\n\r\nCar: the cup holders ,console"
  input = """
    reviewer,rating,text
    Ann,5,It stays hot and fits my cup holder.
    Bob,5,It stays hot and fits my cup holder.
    Cy,4,A holder for my cup came free.
    Di,5,My favorite cup by far.
    Ed,1,Too wide for the console.
    """
  expected = """
    Heat: praise (mentioned by 2 of 4 reviewers)

      “It stays hot and fits my cup holder.”
        Ann, 5/5, review 2 · 1 other reviewer said something similar

    Heat: complaints (mentioned by 0 of 1 reviewer)

      No quotes.

    Car: praise (mentioned by 3 of 4 reviewers)

      “It stays hot and fits my cup holder.”
        Bob, 5/5, review 3 · 1 other reviewer said something similar

      “A holder for my cup came free.”
        Cy, 4/5, review 4 · no other reviewer said something similar

    Car: complaints (mentioned by 1 of 1 reviewer)

      “Too wide for the console.”
        Ed, 1/5, review 6 · no other reviewer said something similar

    28 of 120 words used.

    """
  expect_by_topic(topics, "--max-similarity 1", input, expected)
}

test "in JSON, topics take the place of the two sides" with scenarios {
  topics = "Seal: seal\nLid: lid\n"
  input = """
    reviewer,rating,text
    Ann,5,The lid seals well.
    Bob,1,The lid seals badly.
    Cy,2,My lid cracked in half overnight.
    Di,5,Lovely green color.
    Ed,3,The lid is fine.
    """
  expected =
    `{"budget":120,"words":10,"topics":[{"name":"Seal","praise":{"reviews":2,"reviewers":2,`
      + `"mentioned_by":1,"quotes":[{"text":"The lid seals well.","review":"2","reviewer":"Ann",`
      + `"rating":5.00,"other_reviewers":0}]},"complaints":{"reviews":2,"reviewers":2,`
      + `"mentioned_by":1,"quotes":[]}},{"name":"Lid","praise":{"reviews":2,"reviewers":2,`
      + `"mentioned_by":1,"quotes":[]},"complaints":{"reviews":2,"reviewers":2,"mentioned_by":2,`
      + `"quotes":[{"text":"My lid cracked in half overnight.","review":"4","reviewer":"Cy",`
      + `"rating":2.00,"other_reviewers":0}]}}],"mixed_reviews":1}`
  expect_by_topic(topics, "--json", input, "{expected}\n")
}

test "a topic finds every regular form" with scenarios {
  topics = "Failures: die\nCold: ice\n"
  input = """
    reviewer,rating,text
    Ann,1,The battery died.
    Bob,2,My battery dies.
    Cy,1,The batteries are dying.
    Di,5,Great for iced tea.
    Ed,5,Lovely green color.
    """
  expected = """
    Failures: praise (mentioned by 0 of 2 reviewers)

      No quotes.

    Failures: complaints (mentioned by 3 of 3 reviewers)

      “The battery died.”
        Ann, 1/5, review 2 · 2 other reviewers said something similar

    Cold: praise (mentioned by 1 of 2 reviewers)

      “Great for iced tea.”
        Di, 5/5, review 5 · no other reviewer said something similar

    Cold: complaints (mentioned by 0 of 3 reviewers)

      No quotes.

    7 of 120 words used.

    """
  expect_by_topic(topics, "--similar 1", input, expected)
}

test "a name with an apostrophe matches only itself" with scenarios {
  topics = "Brand: O'Neill\nRival: L'Oreal\n"
  input = """
    reviewer,rating,text
    Ann,5,Still hot at eleven o'clock. The O-ring seals well.
    Bob,5,I love L'Oreal.
    Cy,5,I love L'Occitane. It holds 1 L of water.
    Di,4,O’Neill’s wetsuit fits best.
    Ed,5,I love L’Oreal.
    """
  expected = """
    Brand: praise (mentioned by 1 of 5 reviewers)

      “O’Neill’s wetsuit fits best.”
        Di, 4/5, review 5 · no other reviewer said something similar

    Brand: complaints (mentioned by 0 of 0 reviewers)

      No quotes.

    Rival: praise (mentioned by 2 of 5 reviewers)

      “I love L'Oreal.”
        Bob, 5/5, review 3 · 1 other reviewer said something similar

    Rival: complaints (mentioned by 0 of 0 reviewers)

      No quotes.

    7 of 120 words used.

    """
  expect_by_topic(topics, "--similar 1", input, expected)
}

test "a bare carriage return ends a topic's line" with scenarios {
  topics = "Heat: hot\rLid: lid\r"
  input = """
    reviewer,rating,text
    Ann,5,It stays hot.
    Bob,1,The lid leaks.
    """
  expected = """
    Heat: praise (mentioned by 1 of 1 reviewer)

      “It stays hot.”
        Ann, 5/5, review 2 · no other reviewer said something similar

    Heat: complaints (mentioned by 0 of 1 reviewer)

      No quotes.

    Lid: praise (mentioned by 0 of 1 reviewer)

      No quotes.

    Lid: complaints (mentioned by 1 of 1 reviewer)

      “The lid leaks.”
        Bob, 1/5, review 3 · no other reviewer said something similar

    6 of 120 words used.

    """
  expect_by_topic(topics, "", input, expected)
}

test "a topics file that can't be used is refused with its reason" with scenarios {
  input = "reviewer,rating,text\nAnn,5,It keeps coffee hot.\n"
  with_tool(() => {
    expect run_command("--topics t", input) == refusal(2, "--topics: \"t\": no such file or folder")
    write_file("t", "Heat: hot\n\nHEAT: warm\n")
    expect run_command("--topics t", input)
      == refusal(2, "--topics: line 3: the name is already used on line 1")
    write_file("t", "")
    expect run_command("--topics t", input) == refusal(2, "--topics: the file has no topic")
    write_file("t", concat(["Caf", [0xe9], ": tea"]))
    expect run_command("--topics t", input) == refusal(2, "--topics: \"t\": it isn't UTF-8 text")
  })
}
