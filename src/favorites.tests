import ./samples { reviews_of }

// Returns the review that the sentence is found in.
fn source_of(written: Str) -> u32? {
  reviews = reviews_of([
    (0, 3, "Stays hot. Fine for the price."),
    (1, 1, "Stays hot! It\tnever\r\nleaks\u{a0}at  all."),
    (2, 2, "The lid leaks. Stays hot."),
    (3, 5, "Stays hot. It never leaks at all."),
  ])
  all = corpus.of(reviews, 2)
  sentence = try find(all, Set.of([wording(written)])).get(wording(written))
  all.excerpts[sentence].review
}

test "the earliest match is meant, whichever side it's on, and mixed reviews aren't searched" {
  expect source_of("Stays hot.") == 2
  expect source_of("Stays hot!") == 1
  expect source_of("Fine for the price.") is none
}

test "any run of spaces matches any other, and those at the ends are ignored" {
  space = each(" ", "   ", "\t", "\r\n", "\n\n", "\u{a0}", "\u{2028}")
  expect source_of("It never{space}leaks at all.") == 1
  expect source_of("{space}It never leaks at{space}all.{space}") == 1
}

test "only a whole sentence matches, in its own case and punctuation" {
  written = each("", " ", "stays hot.", "Stays hot", "Stays hot .", "Stayshot.", "lid leaks.")
  expect source_of(written) is none
  expect source_of("The lid leaks. Stays hot.") is none
  expect source_of("“Stays hot.”") is none
}
