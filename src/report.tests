import ./corpus { Excerpt }
import ./samples { reviews_of }
import ./sentences { Span }

fn quote_of(review: u32, start: Size, end: Size, supporters: Size) -> Quote {
  Quote {
    sentence: 0,
    excerpt: Excerpt { review, words: 2, span: Span { start, end } },
    supporters,
  }
}

test "each quote goes under its own review's side, and cites that review" {
  all = reviews_of([(2, 1.5, "Lid leaks."), (0, 3, "Fine."), (1, 4, "Très bon. Stays hot.")])
  summary = Report.of(all, [quote_of(2, 11, 21, 7), quote_of(0, 0, 10, 0)], 9)
  expect summary.praise.quotes == [
    Entry { text: "Stays hot.", review: "r2", reviewer: "Person 1", rating: 4, other_reviewers: 7 },
  ]
  expect summary.complaints.quotes == [
    Entry {
      text: "Lid leaks.",
      review: "r0",
      reviewer: "Person 2",
      rating: 1.5,
      other_reviewers: 0,
    },
  ]
  expect summary.words == 4 and summary.mixed_reviews == 1
}
