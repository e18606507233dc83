import ./corpus { Excerpt }
import ./samples { reviews_of }
import ./spans { Span }

fn quote_of(review: u32, start: Size, end: Size, supporters: Size) -> Quote {
  Quote {
    sentence: 0,
    excerpt: Excerpt { review, words: 2, span: Span { start, end } },
    supporters,
  }
}

test "each quote goes under its own review's side, and cites that review" {
  all = reviews_of([(2, 1.5, "Lid leaks."), (0, 3, "Fine."), (1, 4, "Très bon. Stays hot.")])
  found = Digest { quotes: [quote_of(2, 11, 21, 7), quote_of(0, 0, 10, 0)], tallies: [] }
  summary = Report.of(all, found, [], 9)
  expect (try summary.praise).quotes == [
    Entry { text: "Stays hot.", review: "r2", reviewer: "Person 1", rating: 4, other_reviewers: 7 },
  ]
  expect (try summary.complaints).quotes == [
    Entry {
      text: "Lid leaks.",
      review: "r0",
      reviewer: "Person 2",
      rating: 1.5,
      other_reviewers: 0,
    },
  ]
  expect summary.words == 4 and summary.mixed_reviews == 1
}

test "a topic's heading shows its name safely, and its counts with commas" {
  all = reviews_of(List.filled_by(1200, at => (Size(at), reviews.Rating(5), "Easy to clean.")))
  topics = [brief.Topic { name: "Easy\t\u{1b}[2Jcare\r\u{202e}x", terms: brief.terms("clean") }]
  found = Digest { quotes: [], tallies: [digest.Tally { praise: 1004, complaints: 0 }] }
  expect Report.of(all, found, topics, 9).text().lines()[0]
    == "Easy \u{fffd}[2Jcare \u{fffd}x: praise (mentioned by 1,004 of 1,200 reviewers)"
}
