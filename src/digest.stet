// Puts the steps together: reviews go in, and quotes with their support come out.
import parallel
import ./corpus { Sentence }
import ./matrix { Matrix }
import ./ranking
import ./reviews { Review, Side }
import ./selection { Limits }
import ./vectors

pub data Settings {
  limits: Limits,
  min_words: Size,
  threshold: u32,  // Sentences at least this similar say the same thing.
} where 0 < threshold <= vectors.identical_score

// `supporters` are the reviewers, apart from its author, who said something similar.
pub data Quote { sentence: Sentence, supporters: Set<Size> }

// Each side's quotes are in order of importance.
pub fn quotes(all: [Review], settings: Settings) -> List<Quote> {
  claim every quote in result { corpus.is_faithful(quote.sentence.excerpt, all) }
  claim result.map(quote => quote.sentence).sum(sentence => sentence.excerpt.words)
    <= settings.limits.budget
  claim selection.is_varied(result.map(quote => quote.sentence), settings.limits.max_similarity)
  claim every quote in result {
    is_support(quote.supporters, quote.sentence, corpus.of(all), settings.threshold)
  }

  sentences = corpus.of(all)
  praise = candidates(sentences, :praise, settings)
  complaints = candidates(sentences, :complaint, settings)
  chosen = selection.choose(praise, complaints, settings.limits)
  with_support(chosen, sentences, settings.threshold)
}

// Returns the side's sentences that could be quoted, the most important first.
fn candidates(sentences: [Sentence], side: Side, settings: Settings) -> List<Sentence> {
  claim every sentence in result { sentences.has(sentence) }

  pool = sentences.filter(sentence => sentence.excerpt.side == side)
  weighed = pool.map(sentence => sentence.vector)
  reviewers = pool.map(sentence => sentence.excerpt.reviewer)
  votes = ranking.votes(weighed, reviewers, settings.threshold)
  scores = ranking.importance(Matrix.of(weighed, settings.threshold), votes)
  quotable = List.filled_by(pool.size, at => at).filter(at => is_quotable(pool[at], settings))
  quotable.sorted_by(at => -scores[at]).map(at => pool[at])
}

// A sentence with no keywords resembles nothing, so the similarity limit couldn't stop its repeats.
// One with a control character couldn't be shown both exactly and safely.
fn is_quotable(sentence: Sentence, settings: Settings) -> Bool {
  sentence.excerpt.words >= settings.min_words
    and not sentence.vector.terms.is_empty()
    and sentence.excerpt.text.chars.all(c => c.is_space() or not c.is_unsafe_to_print())
}

// `counted` has just the other reviewers who wrote a similar sentence on the same side.
spec fn is_support(counted: Set<Size>, quoted: Sentence, all: [Sentence], threshold: Int) -> Bool {
  every reviewer: Size {
    counted.has(reviewer) == any other in all {
      other.excerpt.reviewer == reviewer
        and reviewer != quoted.excerpt.reviewer
        and other.excerpt.side == quoted.excerpt.side
        and vectors.similarity(quoted.vector, other.vector) >= threshold
    }
  }
}

fn with_support(chosen: [Sentence], sentences: [Sentence], threshold: u32) -> List<Quote> {
  claim result.map(quote => quote.sentence) == chosen
  claim every quote in result {
    is_support(quote.supporters, quote.sentence, sentences, threshold)
  }

  parallel.map(chosen, sentence => {
    Quote { sentence, supporters: supporters(sentence, sentences, threshold) }
  })
}

fn supporters(quoted: Sentence, sentences: [Sentence], threshold: u32) -> Set<Size> {
  claim is_support(result, quoted, sentences, threshold)

  var found = Set<Size>()
  for other in sentences {
    if other.excerpt.side != quoted.excerpt.side { continue }
    if other.excerpt.reviewer == quoted.excerpt.reviewer { continue }
    if vectors.similarity(quoted.vector, other.vector) >= threshold {
      found.add(other.excerpt.reviewer)
    }
  }

  found
}
