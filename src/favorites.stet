// Finds the sentences that a copywriter asks to keep.
import parallel
import unicode
import ./corpus { Corpus }

// Two sentences match if they have the same wording. That's their text with one space between
// words, and none at the ends.
pub fn wording(text: Str) -> Text { unicode.words(text).join(" ") }

fn wording_at(all: Corpus, sentence: Int) -> Text {
  wording(all.excerpts[sentence].text(all.reviews))
}

// Returns the earliest sentence with each of these wordings, if there is one.
fn find(all: Corpus, wanted: Set<Text>) -> Map<Text, u32> {
  var earliest = Map<Text, u32>()
  if wanted.is_empty() { return earliest }
  matches = parallel.filled_by(all.excerpts.size, at => wanted.has(wording_at(all, at)))
  for at, is_match in matches {
    if is_match { _ = earliest.get_or_insert(wording_at(all, at), u32(at)) }
  }

  earliest
}
