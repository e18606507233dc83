// Turns reviews into the sentences that can be compared, each with its source. Other modules know a
// sentence by its number.
import parallel
import ./keywords
import ./reviews { Review, Side }
import ./sentences { Span }
import ./vectors { Vectors }
import ./vocabulary { Batch }

pub data Excerpt { review: u32, words: u32, span: Span }
pub data Corpus { excerpts: List<Excerpt>, vectors: Vectors }

pub fn Corpus.words(self, sentence: u32) -> Int { @excerpts[sentence].words }

pub fn Corpus.similarity(self, a: u32, b: u32) -> Int {
  vectors.similarity(@vectors.at(a), @vectors.at(b))
}

pub fn Excerpt.text(self, all: [Review]) -> Str {
  from all

  all[@review].text[@span.start..@span.end]
}

// The excerpt is one of the sentences of a review that takes a side.
pub spec fn is_faithful(excerpt: Excerpt, all: [Review]) -> Bool {
  review = all.get(excerpt.review) else return false
  sentences.split(review.text).has(excerpt.span)
    and excerpt.words == sentences.word_count(excerpt.text(all))
    and review.side() is not none
}

// Both sides are weighed together, so that praise can be compared with a complaint. The reviews are
// read in `parts` at once, which doesn't change the result.
pub fn of(all: [Review], parts: Size) -> Corpus {
  require parts > 0
  tested claim every excerpt in result.excerpts { is_faithful(excerpt, all) }

  found = parallel.filled_by(parts, part => {
    scan(all, all.size * part / parts, all.size * (part + 1) / parts)
  })

  var excerpts = List<Excerpt>(), batches = List<Batch>()
  for (some_excerpts, batch) in take found {
    excerpts.append(some_excerpts)
    batches.push(batch)
  }

  Corpus { excerpts, vectors: vectors.weigh(batches) }
}

fn scan(all: [Review], first: Int, end: Int) -> (List<Excerpt>, Batch) {
  var excerpts = List<Excerpt>(), spans = List<Span>(), word_counts = List<Size>()
  var scanner = keywords.Scanner.new(all[first..end].sum(review => review.text.size))
  for at in first..end {
    review = all[at]
    if review.side() is none { continue }
    sentences.split_into(review.text, edit spans)
    word_counts.clear()
    scanner.add(review.text, spans, edit word_counts)
    for position, span in spans {
      excerpts.push(Excerpt { review: u32(at), words: u32(word_counts[position]), span })
    }
  }

  (excerpts, scanner.finish())
}
