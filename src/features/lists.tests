// A list's items are quoted, and its numbers say nothing. src/sentences.tests has more on where
// items start.
import sim
import server/scenarios
import /src/digest { Settings, summary }
import /src/main { expect_report }
import /src/samples { reviews_of }
import /src/selection { Limits }
import /src/vectors

table Item | text: Str {
  leaks    | "The lid leaks."
  rusts    | "It rusts fast!"
  lower    | "the paint chips."
  counted  | "Only 2 of 3 fit."
  several  | "It dents. Why?"
  goes_on  | "It drips. and drips."
  priced   | "Price: (30) with tax."
  happy    | "Love it! 😍"
}

const no_limits = Settings {
  limits: Limits { budget: 999, max_similarity: vectors.score_of(1) },
  min_words: 1,
  threshold: 1,
}

// Returns every sentence and its support, where another reviewer has written just some numbers.
fn all_said(review: Text) -> List<Text> {
  summary(reviews_of([(0, 1, review), (1, 1, "Got 1 2 3 4 5 6 7 8 9 10.")]), no_limits)
}

fn numbered(items: [Str], first: Int, style: Str, gap: Str) -> Text {
  List.filled_by(items.size, at => "{style.replace("N", "{first + at}")} {items[at]}").join(gap)
}

test "a list says what its items do, on one line or on several" (drawn: List<Item>) {
  items = (drawn.first_items(5) + [Item.leaks, :rusts]).map(item => item.text)
  before = sim.one_of(["", "Two stars. ", "Cons\n\n"])
  style = sim.one_of(["N.", "N)", "N.)", "N).", "#N."])
  list = numbered(items, sim.one_of([1, 1, 3]), style, sim.one_of([" ", "\u{a0}", "\n"]))
  expect all_said(before + list) == all_said(([before] + items).join("\n\n"))
}

test "items that run on are quoted together, and their numbers support nothing" {
  style = each("N.", "N)", "#N.", "(N)")
  review = "Cons: " + numbered(["The lid leaks", "It rusts", "The café hates it."], 1, style, " ")
  expect all_said(review).sorted() == ["{review} 0", "Got 1 2 3 4 5 6 7 8 9 10. 0"]
}

test "the number of an only item, or one that skips, isn't a quote" {
  expect all_said("1. The lid leaks.") == all_said("The lid leaks.")
  expect all_said("1. The lid leaks. 3. It rusts. 9. It dents.")
    == all_said("The lid leaks. It rusts. It dents.")
}

test "numbers that aren't a list's are still things said" {
  (review, sentence) = each(
    ("How many broke? 2. Never again.", "2."),
    ("Stars? 1.", "1."),
    ("The lid gets 1. The mug gets 3.", "The lid gets 1."),
    ("Both (size 6) and (size 8) fit.", "Both (size 6) and (size 8) fit."),
  )
  expect all_said(review).has("{sentence} 1")
}

test "a list on one line gives the report that it would with a line for each item" with scenarios {
  input = """
    reviewer,rating,text
    Ann,1,1. The lid leaks. 2. It rusts fast.
    Bob,1,1. The lid leaks. 2. The paint chips.
    Cy,1,1. The base dents. 2. It tastes odd.
    Di,1,It lasted 2 days.
    """
  expected = """
    Praise (0 reviews by 0 reviewers)

      No quotes.

    Complaints (4 reviews by 4 reviewers)

      “The lid leaks.”
        Ann, 1/5, review 2 · 1 other reviewer said something similar

      “It rusts fast.”
        Ann, 1/5, review 2 · no other reviewer said something similar

      “The paint chips.”
        Bob, 1/5, review 3 · no other reviewer said something similar

      “The base dents.”
        Cy, 1/5, review 4 · no other reviewer said something similar

      “It tastes odd.”
        Cy, 1/5, review 4 · no other reviewer said something similar

      “It lasted 2 days.”
        Di, 1/5, review 5 · no other reviewer said something similar

    19 of 120 words used.

    """
  expect_report("--min-words 1", input, expected)
}

test "an item loses its bullet or number only where that starts a sentence" with scenarios {
  input = """
    reviewer,rating,text
    Ann,5,"Pros:
    - Keeps coffee hot
    - Easy to clean"
    Bob,1,Cons: 1. It leaks. 2. It rusts fast.
    Cy,2,1) Heavy base 2) Sharp rim
    Di,4,Dr. Lee loves the 16 oz. size. I give it a 5.
    """
  expected = """
    Praise (2 reviews by 2 reviewers)

      “Keeps coffee hot”
        Ann, 5/5, review 2 · no other reviewer said something similar

      “Easy to clean”
        Ann, 5/5, review 2 · no other reviewer said something similar

      “Dr. Lee loves the 16 oz. size.”
        Di, 4/5, review 5 · no other reviewer said something similar

      “I give it a 5.”
        Di, 4/5, review 5 · no other reviewer said something similar

    Complaints (2 reviews by 2 reviewers)

      “Cons: 1. It leaks.”
        Bob, 1/5, review 3 · no other reviewer said something similar

      “It rusts fast.”
        Bob, 1/5, review 3 · no other reviewer said something similar

      “Heavy base 2) Sharp rim”
        Cy, 2/5, review 4 · no other reviewer said something similar

    30 of 120 words used.

    """
  expect_report("", input, expected)
}
