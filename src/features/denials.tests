// A sentence and its denial don't agree. src/grammar.tests has the keywords that bring that about.
import sim
import server/scenarios
import /src/digest { Settings, settings_for, summary }
import /src/main { expect_report }
import /src/reviews { Rating }
import /src/samples { reviews_of }
import /src/selection { Limits }

// Each has `*` where a negation can go.
const simple_sentences = [
  "It does* keep coffee hot.",
  "The lid does* leak.",
  "That green paint has* chipped in the dishwasher!",
  "My 16-ounce mug is* that easy to clean",
  "THE CAFÉ'S LID WAS* TIGHT.",
  "The handle should*'ve broken so soon.",
  "It does* hold 1.5 liters.",
  "Does* the rubber seal smell?",
  "It does* stay hot without hot water.",
]

fn stands_apart_from_denial(sentence: Str, negation: Str, denier_stars: Rating) -> Bool {
  (plain_one, denial) = (sentence.replace("*", ""), sentence.replace("*", negation))
  all = reviews_of([(0, 5, plain_one), (1, denier_stars, denial)])

  // With these settings, any likeness at all would show.
  strictest = Settings {
    limits: Limits { budget: 999, max_similarity: 0 },
    min_words: 1,
    threshold: 1,
  }

  summary(all, strictest).sorted() == ["{plain_one} 0", "{denial} 0"].sorted()
}

const denials = [" not", " NOT", " never", "n't", "n’t"]

// None of these starts another clause.
table Phrase | text: Str {
  ordinary   | "in the car"
  without    | "without a subscription"
  without_it | "without it"
  no         | "with no adapter"
  negated    | "when the cap isn't closed"
  never      | "for people who never travel"
  hardly     | "in water hardly boiling"
  decimal    | "for 1.5 hours"
  minus      | "at -20 degrees"
  either     | "with 12- or 16-ounce cans"
  sides      | "left- or right-handed"
  range      | "for 5- to 8-year-olds"
}

test "a simple sentence and its denial never support each other or keep each other out" {
  expect stands_apart_from_denial(each(simple_sentences), each(denials), each(Rating(5), Rating(1)))
}

test "a denial stands apart whatever else its clause has" (
  before: List<Phrase>,
  after: List<Phrase>,
) {
  phrases = [before, after].map(several => several.first_items(4).map(phrase => phrase.text))
  core = sim.one_of(["the lid does* work", "no lid does* work", "Pat could* manage"])
  sentence = (phrases[0] + [core] + phrases[1]).join(" ") + "."
  expect stands_apart_from_denial(sentence, sim.one_of(denials), sim.one_of([Rating(5), Rating(1)]))
}

test "a denial stands apart where a negation is the only keyword" {
  expect stands_apart_from_denial(each("I could* do without it.", "It is* a no."), each(denials), 5)
}

test "a bare negation doesn't support a sentence about a note" {
  all = reviews_of([(0, 2, "It came with a note."), (1, 2, "I would not.")])
  expect summary(all, settings_for(99)) == ["It came with a note. 0", "I would not. 0"]
}

test "someone who says that it leaks doesn't support someone who says that it doesn't" {
  (denial, complaint) =
    each(("It doesn´t leak.", "It leaks."), ("It doesn't leak.", "No - it leaks."))
  all = reviews_of([(0, 4, denial), (1, 4, complaint)])
  expect summary(all, settings_for(99)) == ["{denial} 0", "{complaint} 0"]
}

test "those who say the opposite aren't a quote's support" with scenarios {
  input = """
    reviewer,rating,text
    Ann,1,It doesn't keep coffee hot.
    Bob,2,It keeps coffee hot. The lid broke.
    Cy,2,It keeps coffee hot. The paint chipped.
    Di,2,It keeps coffee hot. Too heavy for me.
    """
  expected = """
    Praise (0 reviews by 0 reviewers)

      No quotes.

    Complaints (4 reviews by 4 reviewers)

      “It keeps coffee hot.”
        Bob, 2/5, review 3 · 2 other reviewers said something similar

      “It doesn't keep coffee hot.”
        Ann, 1/5, review 2 · no other reviewer said something similar

      “The lid broke.”
        Bob, 2/5, review 3 · no other reviewer said something similar

      “The paint chipped.”
        Cy, 2/5, review 4 · no other reviewer said something similar

      “Too heavy for me.”
        Di, 2/5, review 5 · no other reviewer said something similar

    19 of 120 words used.

    """
  expect_report("", input, expected)
}

test "praise doesn't keep out the complaint that it denies" with scenarios {
  input = """
    reviewer,rating,text
    Ann,5,The lid never leaks.
    Bob,1,The lid leaks.
    Cy,1,The lid leaks.
    Di,1,The lid leaks.
    Ed,1,The lid leaks.
    Flo,1,The lid leaks.
    """
  expected = """
    Praise (1 review by 1 reviewer)

      “The lid never leaks.”
        Ann, 5/5, review 2 · no other reviewer said something similar

    Complaints (5 reviews by 5 reviewers)

      “The lid leaks.”
        Bob, 1/5, review 3 · 4 other reviewers said something similar

    7 of 120 words used.

    """
  expect_report("", input, expected)
}

test "a negation leaves the other clauses to agree" with scenarios {
  input = """
    reviewer,rating,text
    Ann,5,It keeps coffee hot and doesn't leak.
    Bob,5,It doesn't leak and keeps coffee hot.
    Cy,5,Keeps coffee hot without leaking.
    Di,4,It keeps coffee hot because it never leaks.
    Ed,5,"No leaks, keeps coffee hot."
    Flo,4,Keeps coffee hot with no leaks.
    Gus,4,It leaks but doesn't keep coffee hot.
    Hal,5,Keeps hot coffee which never leaks.
    """
  expected = """
    Praise (8 reviews by 8 reviewers)

      “It keeps coffee hot and doesn't leak.”
        Ann, 5/5, review 2 · 6 other reviewers said something similar

      “It leaks but doesn't keep coffee hot.”
        Gus, 4/5, review 8 · no other reviewer said something similar

    Complaints (0 reviews by 0 reviewers)

      No quotes.

    14 of 120 words used.

    """
  expect_report("--similar 1", input, expected)
}

test "denials agree wherever their negations are" with scenarios {
  input = """
    reviewer,rating,text
    Ann,1,My coffee doesn't stay hot.
    Bob,2,Coffee never stays hot.
    Cy,1,The coffee is never hot and doesn't stay hot.
    Di,2,The coffee stays hot.
    Ed,2,"No, the coffee stays hot."
    Flo,1,My coffee won't never stay hot.
    Gus,2,The coffee does not stay that hot.
    Hal,1,It has a metal taste that won't go.
    Ivy,1,"A metal taste, and it won't go."
    """
  expected = """
    Praise (0 reviews by 0 reviewers)

      No quotes.

    Complaints (9 reviews by 9 reviewers)

      “My coffee doesn't stay hot.”
        Ann, 1/5, review 2 · 4 other reviewers said something similar

      “It has a metal taste that won't go.”
        Hal, 1/5, review 9 · 1 other reviewer said something similar

      “The coffee stays hot.”
        Di, 2/5, review 5 · no other reviewer said something similar

      “No, the coffee stays hot.”
        Ed, 2/5, review 6 · no other reviewer said something similar

    22 of 120 words used.

    """
  expect_report("--similar 1 --max-similarity 0.99", input, expected)
}

test "a sentence with \"without\" or \"no\" doesn't agree with its denial" with scenarios {
  input = """
    reviewer,rating,text
    Ann,2,It works without a monthly subscription.
    Bob,2,It doesn't work without a monthly subscription.
    Cy,2,It doesn't work without a monthly subscription.
    Di,5,It fits with no adapter.
    Ed,5,It never fits with no adapter.
    """
  expected = """
    Praise (2 reviews by 2 reviewers)

      “It fits with no adapter.”
        Di, 5/5, review 5 · no other reviewer said something similar

      “It never fits with no adapter.”
        Ed, 5/5, review 6 · no other reviewer said something similar

    Complaints (3 reviews by 3 reviewers)

      “It doesn't work without a monthly subscription.”
        Bob, 2/5, review 3 · 1 other reviewer said something similar

      “It works without a monthly subscription.”
        Ann, 2/5, review 2 · no other reviewer said something similar

    24 of 120 words used.

    """
  expect_report("--similar 0.01 --max-similarity 0", input, expected)
}

test "a minus sign or another negation hides no denial, but \"won't never\" is \"won't\""
    with scenarios {
  input = """
    reviewer,rating,text
    Ann,2,It works at -20 degrees.
    Bob,2,It doesn't work at -20 degrees.
    Cy,1,It charges if you don't pay.
    Di,1,It doesn't charge if you don't pay.
    Ed,5,It won't leak.
    Flo,5,It won't never leak.
    """
  expected = """
    Praise (2 reviews by 2 reviewers)

      “It won't leak.”
        Ed, 5/5, review 6 · 1 other reviewer said something similar

    Complaints (4 reviews by 4 reviewers)

      “It works at -20 degrees.”
        Ann, 2/5, review 2 · no other reviewer said something similar

      “It doesn't work at -20 degrees.”
        Bob, 2/5, review 3 · no other reviewer said something similar

      “It charges if you don't pay.”
        Cy, 1/5, review 4 · no other reviewer said something similar

      “It doesn't charge if you don't pay.”
        Di, 1/5, review 5 · no other reviewer said something similar

    27 of 120 words used.

    """
  expect_report("--similar 0.01 --max-similarity 0", input, expected)
}

test "\"not\" isn't \"note\"" with scenarios {
  input = """
    reviewer,rating,text
    Bob,2,It came with a note.
    Cy,2,I would not.
    """
  expected = """
    Praise (0 reviews by 0 reviewers)

      No quotes.

    Complaints (2 reviews by 2 reviewers)

      “It came with a note.”
        Bob, 2/5, review 2 · no other reviewer said something similar

      “I would not.”
        Cy, 2/5, review 3 · no other reviewer said something similar

    8 of 120 words used.

    """
  expect_report("", input, expected)
}
