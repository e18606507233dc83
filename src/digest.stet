// Puts the steps together: reviews go in, and quotes with their support come out.
import parallel
import ./corpus { Corpus, Excerpt }
import ./matrix { Matrix }
import ./ranking
import ./reviews { Reviews, Side }
import ./selection { Limits }
import ./vectors

pub data Settings {
  limits: Limits,
  min_words: Size,
  threshold: u32,   // Sentences at least this similar say the same thing.
  cores: Size = 1,  // This only changes how the work is divided.
} where 0 < threshold <= vectors.identical_score and cores > 0

// `supporters` are the reviewers, apart from its author, who said something similar.
pub data Quote { sentence: u32, excerpt: Excerpt, supporters: Set<Size> }

// Each side's quotes are in order of importance.
pub fn quotes(all: Reviews, settings: Settings) -> List<Quote> {
  tested claim every quote in result { corpus.is_faithful(quote.excerpt, all) }
  tested claim result.sum(quote => quote.excerpt.words) <= settings.limits.budget
  tested claim selection.is_varied(
    corpus.of(all, settings.cores),
    result.map(quote => quote.sentence),
    settings.limits.max_similarity,
  )
  tested claim every quote in result {
    is_support(quote, all, corpus.of(all, settings.cores), settings.threshold)
  }

  sentences = corpus.of(all, settings.cores)
  praise = candidates(all, sentences, :praise, settings)
  complaints = candidates(all, sentences, :complaint, settings)
  chosen = selection.choose(sentences, praise, complaints, settings.limits)
  parallel.map(chosen, sentence => quote_of(sentence, all, sentences, settings.threshold))
}

// Returns the side's sentences that could be quoted, the most important first.
fn candidates(all: Reviews, sentences: Corpus, side: Side, settings: Settings) -> List<u32> {
  var pool = List<u32>(), reviewers = List<u32>()
  for at, excerpt in sentences.excerpts {
    if all.sides[excerpt.review] == side {
      pool.push(u32(at))
      reviewers.push(all.reviewers[excerpt.review])
    }
  }

  votes = ranking.votes(sentences.vectors, pool, reviewers, settings.threshold)
  scores = ranking.importance(Matrix.of(sentences.vectors, pool, settings.threshold), votes)
  quotable = List
    .filled_by(pool.size, at => at)
    .filter(at => is_quotable(pool[at], all, sentences, settings))
  quotable.sorted_by(at => -scores[at]).map(at => pool[at])
}

// A sentence with no keywords resembles nothing, so the similarity limit couldn't stop its repeats.
// One with a control character couldn't be shown both exactly and safely.
fn is_quotable(sentence: u32, all: Reviews, sentences: Corpus, settings: Settings) -> Bool {
  excerpt = sentences.excerpts[sentence]
  excerpt.words >= settings.min_words
    and not sentences.vectors.at(sentence).is_empty()
    and excerpt.text(all).chars.all(c => c.is_space() or not c.is_unsafe_to_print())
}

// The supporters are just the other reviewers who wrote a similar sentence on the same side.
spec fn is_support(quote: Quote, all: Reviews, sentences: Corpus, threshold: Int) -> Bool {
  quoted = quote.excerpt.review
  every reviewer: Size {
    quote.supporters.has(reviewer) == any other in 0..sentences.excerpts.size {
      all.reviewers[sentences.excerpts[other].review] == reviewer
        and reviewer != all.reviewers[quoted]
        and all.sides[sentences.excerpts[other].review] == all.sides[quoted]
        and sentences.similarity(quote.sentence, u32(other)) >= threshold
    }
  }
}

fn quote_of(sentence: u32, all: Reviews, sentences: Corpus, threshold: u32) -> Quote {
  excerpt = sentences.excerpts[sentence]
  quoted = excerpt.review
  var supporters = Set<Size>()
  for at, other in sentences.excerpts {
    review = other.review
    if all.sides[review] != all.sides[quoted] or all.reviewers[review] == all.reviewers[quoted] {
      continue
    }

    if sentences.similarity(sentence, u32(at)) >= threshold {
      supporters.add(all.reviewers[review])
    }
  }

  Quote { sentence, excerpt, supporters }
}
