import ./brief
import ./reviews { Side }
import ./samples { reviews_of }

// Returns the review that the sentence is found in.
fn source_of(written: Str) -> u32? {
  reviews = reviews_of([
    (0, 3, "Stays hot. Fine for the price."),
    (1, 1, "Stays hot! It\tnever\r\nleaks\u{a0}at  all."),
    (2, 2, "The lid leaks. Stays hot."),
    (3, 5, "Stays hot. It never leaks at all."),
  ])
  all = corpus.of(reviews, 2)
  sentence = try find(all, Set.of([wording(written)])).get(wording(written))
  all.excerpts[sentence].review
}

test "the earliest match is meant, whichever side it's on, and mixed reviews aren't searched" {
  expect source_of("Stays hot.") == 2
  expect source_of("Stays hot!") == 1
  expect source_of("Fine for the price.") is none
}

test "any run of spaces matches any other, and those at the ends are ignored" {
  space = each(" ", "   ", "\t", "\r\n", "\n\n", "\u{a0}", "\u{2028}")
  expect source_of("It never{space}leaks at all.") == 1
  expect source_of("{space}It never leaks at{space}all.{space}") == 1
}

test "only a whole sentence matches, in its own case and punctuation" {
  written = each("", " ", "stays hot.", "Stays hot", "Stays hot .", "Stayshot.", "lid leaks.")
  expect source_of(written) is none
  expect source_of("The lid leaks. Stays hot.") is none
  expect source_of("“Stays hot.”") is none
}

// Returns the sentence, the topic and the side of each pick.
fn picks_of(
  sentences: [Text],
  topics: Str = "",
  budget: Size = 99,
  limit: vectors.Fraction = 0.2,
) -> List<(u32, Size?, Side)> {
  reviews = reviews_of([
    (0, 5, "Stays hot. Fits my cup holder and stays hot. It is. Beats a Yeti."),
    (1, 1, "The lid leaks. Leaking lid! It \u{1b}[2J clears screens. Never hot."),
  ])
  all = corpus.of(reviews, 1)
  asked = if topics.is_empty() { [] } else { brief.topics(topics) }
  mentioned = mentions.of(all, asked, brief.terms("yeti"), 1)
  limits = Limits { budget, max_similarity: vectors.score_of(limit) }
  picks(all, mentioned, sentences, limits)
    .map(pick => (pick.sentence, pick.heading.topic, pick.heading.side))
}

test "sentences go in their own sides' sections, in the order given" {
  expect picks_of(["Never hot.", "Stays hot.", "The lid leaks."])
    == [(7, none, :complaint), (0, none, :praise), (4, none, :complaint)]
  expect picks_of([]).is_empty()
}

test "a sentence goes under the first topic that it mentions" {
  kept: List<Text> = ["Fits my cup holder and stays hot.", "Never hot."]
  expect picks_of(kept, "Lid: lid\nHeat: hot\nCar: cup holder")
    == [(1, 1, :praise), (7, 1, :complaint)]
  expect picks_of(kept, "Car: cup holder\nLid: lid\nHeat: hot")
    == [(1, 0, :praise), (7, 2, :complaint)]
}

test "a sentence that's given twice is kept once, and its words count once" {
  expect picks_of(["Stays hot.", "Never hot.", " Stays  hot."], budget: 4)
    == [(0, none, :praise), (7, none, :complaint)]
}

test "a sentence that can't be quoted is refused, whatever else is kept" {
  (sentence, reason) = each(
    ("Stays cold.", Reason.not_found),
    ("It is.", Reason.no_keyword),
    ("It \u{1b}[2J clears screens.", Reason.not_printable),
    ("Beats a Yeti.", Reason.avoided),
    ("The lid leaks.", Reason.no_topic),
  )
  expect picks_of(
    ["Stays hot.", "{sentence}", "Never hot."],
    "T: hot, beat, screen",
  ) fails Refusal { sentence: refused, reason: why }
    and refused == sentence
    and why == reason
}

test "kept sentences may meet the budget exactly, but not go over it" {
  kept: List<Text> = ["Stays hot.", "The lid leaks.", "Never hot."]
  expect picks_of(kept, budget: 7).size == 3
  expect picks_of(kept, budget: 6) fails Refusal { sentence: "Never hot.", reason: :over_budget(7) }
  expect picks_of(kept, budget: 0) fails Refusal { sentence: "Stays hot.", reason: :over_budget(7) }
}

test "two kept sentences can't be above the similarity limit, and the refusal says what would do" {
  alike: List<Text> = ["Stays hot.", "Never hot.", "Fits my cup holder and stays hot."]
  expect picks_of(alike, limit: 0.51) fails Refusal { reason: :too_similar("Stays hot.", 0.52), .. }
  expect picks_of(alike, limit: 0.52).size == 3

  same: List<Text> = ["The lid leaks.", "Leaking lid!"]
  expect picks_of(same, limit: 0.99) fails Refusal { sentence: "Leaking lid!", .. }
  expect picks_of(same, limit: 1).size == 2
}
