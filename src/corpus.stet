// Turns reviews into the sentences that can be compared, each with its source. Other modules know a
// sentence by its number.
part proofs/corpus

import parallel
import ./keywords
import ./reviews { Reviews, Side }
import ./sentences
import ./spans { Span }
import ./vectors { Vectors }
import ./vocabulary { Batch }
import ./words { words_in }

pub data Excerpt { review: u32, words: u32, span: Span }

pub type Corpus {
  pub readonly reviews: read Reviews,
  pub readonly excerpts: List<Excerpt>,
  pub readonly vectors: Vectors,
}
  claim every excerpt in @excerpts {
    excerpt.review < @reviews.sides.size and @reviews.sides[excerpt.review] is not none
  }

pub fn Corpus.words(self, sentence: u32) -> Int { @excerpts[sentence].words }

pub fn Corpus.side(self, sentence: u32) -> Side? { @reviews.sides[@excerpts[sentence].review] }

pub fn Corpus.reviewer(self, sentence: u32) -> u32 {
  @reviews.reviewers[@excerpts[sentence].review]
}

// A sentence with a control character couldn't be shown both exactly and safely.
pub spec fn Corpus.is_safe_to_print(self, sentence: Int) -> Bool {
  @excerpts.get(sentence) is some(excerpt)
    and utf8_chars(excerpt.bytes(@reviews)).all(code => is_safe(code))
}

spec fn is_safe(code: Int) -> Bool {
  0 <= code <= u32.max_value()
    and Char.of(u32(code)) is some(c)
    and (c.is_space() or not c.is_unsafe_to_print())
}

pub fn Corpus.is_printable(self, sentence: u32) -> Bool {
  claim result == @is_safe_to_print(sentence)

  is_all_safe(@excerpts[sentence].text(@reviews))
}

fn is_all_safe(text: Str) -> Bool {
  claim result == utf8_chars(text).all(code => is_safe(code))

  for c in text.chars {
    if c.is_unsafe_to_print() and not c.is_space() { return false }
  }

  true
}

// What claims mean by two sentences' similarity. It shares no arithmetic with the code.
pub spec fn Corpus.score(self, a: Int, b: Int) -> Int {
  min(vectors.dot(@vectors.terms_of(a), @vectors.terms_of(b)), vectors.identical_score)
}

pub fn Corpus.similarity(self, a: u32, b: u32) -> Int {
  claim result == @score(a, b)

  vectors.similarity(@vectors.at(a), @vectors.at(b))
}

// What its review has at that place.
pub spec fn Excerpt.bytes(self, all: Reviews) -> [u8] { @span.bytes_in(all.text_bytes(@review)) }

pub fn Excerpt.text(self, all: Reviews) -> Str {
  from all
  claim result.bytes == @bytes(all)

  all.excerpt(@review, @span)
}

// The excerpt is one of its review's sentences, and has as many words as it says. That review's
// side agrees with its rating.
pub spec fn is_faithful(excerpt: Excerpt, all: Reviews) -> Bool {
  review = excerpt.review
  review < all.count()
    and sentences.split(all.text(review)).sentences.has(excerpt.span)
    and excerpt.span.is_within(all.text_bytes(review))
    and excerpt.words == words_in(excerpt.bytes(all))
    and match all.sides[review] {
      some(:praise) => all.rating(review) >= 4
      some(:complaint) => all.rating(review) <= 2
      none => false
    }
}

// The excerpts include each sentence of this review, unless it takes no side.
pub spec fn covers(excerpts: [Excerpt], all: Reviews, review: Int) -> Bool {
  review < 0
    or review >= all.count()
    or all.sides[review] is none
    or every span in sentences.split(all.text(review)).sentences {
      any excerpt in excerpts { excerpt.review == review and excerpt.span == span }
    }
}

// Both sides are weighed together, so that praise can be compared with a complaint. The reviews are
// read in `parts` at once, which doesn't change the result.
pub fn of(all: Reviews, parts: Size) -> Corpus {
  require parts > 0
  claim identical(result.reviews, all)
  claim every excerpt in result.excerpts { is_faithful(excerpt, all) }
  claim every review in 0..all.count() { covers(result.excerpts, all, review) }

  found = parallel.filled_by(parts, part => {
    scan(
      all,
      all.count() * part / parts,
      all.count() * (part + 1) / parts,
      all.byte_count() / parts,
    )
  })

  var shares = List<List<Excerpt>>(), batches = List<Batch>()
  for (share, batch) in take found {
    shares.push(share)
    batches.push(batch)
  }

  proof parts_cover(shares, all, parts)
  (weighed, excerpts) = parallel.both_complete(() => vectors.weigh(batches), () => shares.flatten())
  Corpus { reviews: all, excerpts, vectors: weighed }
}

fn scan(all: Reviews, first: Int, end: Int, bytes: Size) -> (List<Excerpt>, Batch) {
  claim every excerpt in result.0 { is_faithful(excerpt, all) }
  claim every review in first..end { covers(result.0, all, review) }

  var excerpts = List<Excerpt>(), word_counts = List<Size>()
  var scanner = keywords.Scanner.new(bytes)
  for at in first..end {
    if all.sides[at] is none { continue }
    text = all.text(at)
    split = sentences.split(text)
    word_counts.clear()
    scanner.add(text, split.sentences, edit word_counts, split.list_numbers)
    for position, span in split.sentences {
      excerpts.push(Excerpt { review: u32(at), words: u32(word_counts[position]), span })
    }
  }

  (excerpts, scanner.finish())
}
