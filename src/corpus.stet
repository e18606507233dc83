// Turns reviews into the sentences that can be compared, each with its source.
import parallel
import ./keywords
import ./reviews { Review, Side }
import ./sentences { Span }
import ./vectors { Vector }

pub data Excerpt { review: Size, span: Span, text: Text, words: Size, reviewer: Size, side: Side }
pub data Sentence { excerpt: Excerpt, vector: Vector }

// The excerpt is one of its review's sentences, byte for byte, and is labeled as that review is.
pub spec fn is_faithful(excerpt: Excerpt, all: [Review]) -> Bool {
  review = all.get(excerpt.review) else return false
  span = excerpt.span
  span.start <= span.end <= review.text.size
    and excerpt.text.bytes == review.text.bytes[span.start..span.end]
    and sentences.split(review.text).has(span)
    and excerpt.words == sentences.word_count(excerpt.text)
    and excerpt.reviewer == review.reviewer
    and if excerpt.side is :praise { review.rating >= 4 } else { review.rating <= 2 }
}

// Both sides are weighed together, so that praise can be compared with a complaint.
pub fn of(all: [Review]) -> List<Sentence> {
  claim every sentence in result { is_faithful(sentence.excerpt, all) }

  excerpts = parallel.filled_by(all.size, at => excerpts_of(all, at)).flat_map(each => each)
  weighed = vectors.weigh(parallel.map(excerpts, excerpt => keywords.of(excerpt.text)))
  List.filled_by(excerpts.size, at => Sentence { excerpt: excerpts[at], vector: weighed[at] })
}

fn excerpts_of(all: [Review], at: Size) -> List<Excerpt> {
  claim every excerpt in result { is_faithful(excerpt, all) }

  review = all[at]
  side = review.side() else return []
  sentences.split(review.text).map(span => {
    text = review.text[span.start..span.end]
    words = sentences.word_count(text)
    Excerpt { review: at, span, text, words, reviewer: review.reviewer, side }
  })
}
