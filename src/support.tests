import ./samples { reviews_of }
import ./reviews

// Each of 30 people writes the same 70 sentences twice as praise, and person 0 also as a complaint.
test "a reviewer counts once, across the parts of the sentences and past the first 64 quotes" {
  text = List.filled_by(70, at => "Word{at}.").join(" ")
  rows =
    List.filled_by(61, at => (Size(at % 30), reviews.Rating(if at < 60 { 5 } else { 1 }), text))
  written = reviews_of(rows)
  all = corpus.of(written, 2)
  expect all.excerpts.size > part_size

  quotes = List.filled_by(71, at => u32(if at < 70 { 59 * at } else { 60 * 70 }))
  expect count(all, quotes, vectors.score_of(1)) == List.filled(70, Size(29)) + [0]
}
