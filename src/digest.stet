// Puts the steps together: reviews go in, and quotes with their support come out.
import parallel
import ./brief { Term }
import ./corpus { Corpus, Excerpt }
import ./matrix { Matrix }
import ./mentions
import ./ranking
import ./reviews { Reviews, Side }
import ./selection { Limits }
import ./support
import ./vectors
import ./words { words_in }

pub data Settings {
  limits: Limits,
  min_words: Size,
  threshold: u32,  // Sentences at least this similar say the same thing.
  avoided: List<Term> = [],
  cores: Size = 1,  // This only changes how the work is divided.
} where 0 < threshold <= vectors.identical_score and cores > 0

// `supporters` is how many reviewers, apart from its author, said something similar.
pub data Quote { sentence: u32, excerpt: Excerpt, supporters: Size }

// Each side's quotes are in order of importance.
pub fn quotes(all: Reviews, settings: Settings) -> List<Quote> {
  spec found = corpus.of(all, settings.cores)
  spec unwanted = mentions.find(found, [settings.avoided], settings.cores)[0]

  // Each quote's excerpt is the sentence that the claims on similarity and support are about.
  claim every quote in result { found.excerpts.get(quote.sentence) == quote.excerpt }
  claim every quote in result { corpus.is_faithful(quote.excerpt, all) }
  claim result.sum(quote => words_in(quote.excerpt.bytes(all))) <= settings.limits.budget
  claim every i, one in result {
    every j, other in result {
      i == j or found.score(one.sentence, other.sentence) <= settings.limits.max_similarity
    }
  }

  claim every quote in result {
    quote.supporters == support.supporters(found, quote.sentence, settings.threshold)
  }

  claim every quote in result { not unwanted.has(quote.sentence) }

  // No sentence that could be quoted is left out, if it would still fit both limits.
  claim every at, excerpt in found.excerpts {
    if is_quotable(found, at, settings) and not unwanted.any(sentence => sentence == at) {
      result.any(quote => quote.sentence == at)
        or result.sum(quote => quote.excerpt.words) + excerpt.words > settings.limits.budget
        or result.any(quote => found.score(quote.sentence, at) > settings.limits.max_similarity)
    }
  }

  sentences = corpus.of(all, settings.cores)
  avoided = Set.of(mentions.find(sentences, [settings.avoided], settings.cores)[0])
  (praise, complaints) = parallel.both_complete(
    () => candidates(sentences, :praise, avoided, settings),
    () => candidates(sentences, :complaint, avoided, settings),
  )
  picks = selection.choose(sentences, [praise, complaints], settings.limits)
  chosen = picks.map(pick => pick.sentence)
  prove every one in chosen {
    every other in chosen { sentences.score(one, other) == sentences.score(other, one) }
  } by {
    vectors.dot_is_symmetric(sentences.vectors.terms_of(one), sentences.vectors.terms_of(other))
  }

  prove every at in 0..sentences.excerpts.size {
    if is_candidate(sentences, at, settings) and not is_in(avoided, at) {
      at <= u32.max_value() and selection.is_settled(sentences, u32(at), picks, settings.limits)
    }
  }

  supporters = support.count(sentences, chosen, settings.threshold)
  listed = List.filled_by(chosen.size, at => {
    Quote {
      sentence: chosen[at],
      excerpt: sentences.excerpts[chosen[at]],
      supporters: supporters[at],
    }
  })

  prove listed.sum(quote => quote.excerpt.words)
    == chosen.sum(sentence => sentences.words(sentence))
  prove every sentence in chosen {
    any quote in listed { quote.sentence == sentence }
  }

  listed
}

spec fn is_quotable(all: Corpus, sentence: Int, settings: Settings) -> Bool {
  is_candidate(all, sentence, settings) and all.is_safe_to_print(sentence)
}

spec fn is_candidate(all: Corpus, sentence: Int, settings: Settings) -> Bool {
  all.excerpts.get(sentence) is some(excerpt)
    and excerpt.words >= settings.min_words
    and all.vectors.terms_of(sentence).size > 0
}

spec fn is_in(sentences: Set<u32>, at: Int) -> Bool {
  0 <= at <= u32.max_value() and sentences.has(u32(at))
}

data Ranked { distance: u32, sentence: u32 }

// Returns the side's sentences that are long enough to quote, the most important first. One with no
// keywords resembles nothing, so the similarity limit couldn't stop its repeats, and it's left out.
// So are the avoided ones, but only after they've counted toward the others' rank.
fn candidates(all: Corpus, side: Side, avoided: Set<u32>, settings: Settings) -> List<u32> {
  claim every at, excerpt in all.excerpts {
    if is_candidate(all, at, settings)
        and not is_in(avoided, at)
        and all.reviews.sides[excerpt.review] == side {
      any sentence in result { sentence == at }
    }
  }

  claim every sentence in result { not avoided.has(sentence) }

  var pool = List<u32>(), reviewers = List<u32>()
  for at in 0..all.excerpts.size {
    invariant every done in 0..at {
      if all.reviews.sides[all.excerpts[done].review] == side {
        any sentence in pool { sentence == done }
      }
    }

    if all.side(u32(at)) == side {
      pool.push(u32(at))
      reviewers.push(all.reviewer(u32(at)))
    }
  }

  votes = ranking.votes(all.vectors, pool, reviewers, settings.threshold)
  scores = ranking.importance(Matrix.of(all.vectors, pool, settings.threshold), votes)
  var ranked = List<Ranked>()
  for at, sentence in pool {
    invariant every done in pool[..at] {
      if is_candidate(all, done, settings) and not avoided.has(done) {
        any each in ranked { each.sentence == done }
      }
    }

    if all.words(sentence) < settings.min_words or all.vectors.at(sentence).is_empty() { continue }
    if avoided.has(sentence) { continue }

    // Scores are positive and at most 1, so they're in the order of their bits.
    ranked.push(Ranked { distance: F32(1).bits() - scores[at].bits(), sentence })
  }

  parallel.sort_by_int(edit ranked, each => each.distance)
  ranked.map(each => each.sentence)
}
