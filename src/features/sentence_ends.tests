// Where a quote ends, as the report shows it. src/sentences.tests tries many more cases.
import server/scenarios
import /src/main { expect_report }

test "a quote goes on past an ellipsis" with scenarios {
  input = """
    reviewer,rating,text
    Ann,5,A great mug... If you like cold coffee.
    """
  expected = """
    Praise (1 review by 1 reviewer)

      “A great mug... If you like cold coffee.”
        Ann, 5/5, review 2 · no other reviewer said something similar

    Complaints (0 reviews by 0 reviewers)

      No quotes.

    8 of 120 words used.

    """
  expect_report("", input, expected)
}

test "a quote goes on past any kind of ellipsis, but a review may end with one" with scenarios {
  input = """
    reviewer,rating,text
    Ann,5,The best lid ever… If you enjoy wet bags. The color is lovely.
    Bob,1,It stays warm . . . When the sun shines. I wanted much more...
    """
  expected = """
    Praise (1 review by 1 reviewer)

      “The best lid ever… If you enjoy wet bags.”
        Ann, 5/5, review 2 · no other reviewer said something similar

      “The color is lovely.”
        Ann, 5/5, review 2 · no other reviewer said something similar

    Complaints (1 review by 1 reviewer)

      “It stays warm . . . When the sun shines.”
        Bob, 1/5, review 3 · no other reviewer said something similar

      “I wanted much more...”
        Bob, 1/5, review 3 · no other reviewer said something similar

    27 of 100 words used.

    """
  expect_report("-w 100", input, expected)
}

test "a quotation inside a quotation doesn't end it, and two separate ones join nothing"
    with scenarios {
  input = """
    reviewer,rating,text
    Ann,1,"The ad says ""Our ""Titan"" mug is the best. It never leaks at all. Buy it now."" and that is a lie."
    Bob,5,"I chose the ""Forest"" color. It keeps coffee hot. My wife has the ""Ocean"" one."
    """
  expected = """
    Praise (1 review by 1 reviewer)

      “I chose the "Forest" color.”
        Bob, 5/5, review 3 · no other reviewer said something similar

      “It keeps coffee hot.”
        Bob, 5/5, review 3 · no other reviewer said something similar

      “My wife has the "Ocean" one.”
        Bob, 5/5, review 3 · no other reviewer said something similar

    Complaints (1 review by 1 reviewer)

      “The ad says "Our "Titan" mug is the best. It never leaks at all. Buy it now." and that is a lie.”
        Ann, 1/5, review 2 · no other reviewer said something similar

    37 of 120 words used.

    """
  expect_report("", input, expected)
}

test "quotation marks and brackets keep a sentence whole, but an inch mark doesn't" with scenarios {
  input = """
    reviewer,rating,text
    Ann,1,The box says «Best mug ever. It never leaks.» and lies. The paint (I tried two. Both failed) chips.
    Bob,5,"It is 7"" tall. It is 3"" wide. Fits kids' hands well."
    Cy,2,"The ad says ""Order now.
    - Stays warm.
    - Weighs little."" but no."
    """
  expected = """
    Praise (1 review by 1 reviewer)

      “It is 7" tall.”
        Bob, 5/5, review 3 · no other reviewer said something similar

      “It is 3" wide.”
        Bob, 5/5, review 3 · no other reviewer said something similar

      “Fits kids' hands well.”
        Bob, 5/5, review 3 · no other reviewer said something similar

    Complaints (2 reviews by 2 reviewers)

      “The box says «Best mug ever. It never leaks.» and lies.”
        Ann, 1/5, review 2 · no other reviewer said something similar

      “The paint (I tried two. Both failed) chips.”
        Ann, 1/5, review 2 · no other reviewer said something similar

      “The ad says "Order now. - Stays warm. - Weighs little." but no.”
        Cy, 2/5, review 4 · no other reviewer said something similar

    44 of 120 words used.

    """
  expect_report("--max-similarity 1", input, expected)
}

test "a sad face opens no bracket" with scenarios {
  input = """
    reviewer,rating,text
    Ann,5,The lid broke :( I wrote to them. They sent another one. Very happy now :)
    """
  expected = """
    Praise (1 review by 1 reviewer)

      “The lid broke :( I wrote to them.”
        Ann, 5/5, review 2 · no other reviewer said something similar

      “They sent another one.”
        Ann, 5/5, review 2 · no other reviewer said something similar

      “Very happy now :)”
        Ann, 5/5, review 2 · no other reviewer said something similar

    Complaints (0 reviews by 0 reviewers)

      No quotes.

    16 of 120 words used.

    """
  expect_report("", input, expected)
}
