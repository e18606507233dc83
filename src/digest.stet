// Puts the steps together: reviews go in, and quotes with their support come out.
import parallel
import ./brief { Term, Topic }
import ./corpus { Corpus, Excerpt }
import ./favorites
import ./headings { Heading }
import ./matrix { Matrix }
import ./mentions { Mentions }
import ./ranking
import ./reviews { Reviews, Side }
import ./selection { Limits, Offer }
import ./support
import ./vectors
import ./words { wording_of, words_in }

pub data Settings {
  limits: Limits,
  min_words: Size,
  threshold: u32,  // Sentences at least this similar say the same thing.
  topics: List<Topic> = [],
  avoided: List<Term> = [],
  kept: List<Text> = [],  // These sentences have to be quoted.
  cores: Size = 1,        // This only changes how the work is divided.
} where 0 < threshold <= vectors.identical_score and cores > 0

// `supporters` is how many reviewers, apart from its author, said something similar. `topic` is the
// position of the one that it's quoted under, if there are topics.
pub data Quote { sentence: u32, excerpt: Excerpt, supporters: Size, topic: Size? = none }

// How many of each side's reviewers mention a topic.
pub data Tally { praise: Size, complaints: Size }

// Each section's quotes are the kept ones, and then the rest in order of importance. Each topic has
// a tally.
pub data Digest { quotes: List<Quote>, tallies: List<Tally> }

pub fn of(all: Reviews, settings: Settings) -> Digest {
  spec found = corpus.of(all, settings.cores)
  spec named = mentions.of(found, settings.topics, settings.avoided, settings.cores)
  spec quotes = result.quotes

  // Only a kept sentence can make it fail.
  claim if settings.kept.is_empty() { succeeds }

  // Every kept sentence is quoted.
  claim if succeeds {
    every written in settings.kept {
      any quote in quotes { wording_of(quote.excerpt.bytes(all)) == wording_of(written) }
    }
  }

  // Each quote's excerpt is the sentence that the other claims are about.
  claim if succeeds {
    every quote in quotes {
      found.excerpts.get(quote.sentence) == quote.excerpt and corpus.is_faithful(quote.excerpt, all)
    }
  }

  claim if succeeds {
    quotes.sum(quote => words_in(quote.excerpt.bytes(all))) <= settings.limits.budget
  }

  claim if succeeds {
    every i, one in quotes {
      every j, other in quotes {
        i == j or found.score(one.sentence, other.sentence) <= settings.limits.max_similarity
      }
    }
  }

  claim if succeeds {
    every i, one in quotes {
      every j, other in quotes { i == j or one.sentence != other.sentence }
    }
  }

  claim if succeeds {
    every quote in quotes {
      quote.supporters == support.supporters(found, quote.sentence, settings.threshold)
    }
  }

  // A quote mentions its topic, and no avoided term.
  claim if succeeds {
    every quote in quotes {
      match quote.topic {
        some(topic) => topic < settings.topics.size and named.topics[topic].has(quote.sentence)
        none => settings.topics.is_empty()
      }
    }
  }

  claim if succeeds {
    every quote in quotes { not named.avoided.has(quote.sentence) }
  }

  claim if succeeds { result.tallies.size == settings.topics.size }
  claim if succeeds {
    every topic, tally in result.tallies {
      tally.praise == mentions.authors(found, named.topics[topic], :praise)
        and tally.complaints == mentions.authors(found, named.topics[topic], :complaint)
    }
  }

  // No sentence that could be quoted is left out, if it would still fit both limits.
  claim if succeeds {
    every at, excerpt in found.excerpts {
      if is_quotable(found, at, settings) and is_wanted(named, at) {
        quotes.any(quote => quote.sentence == at)
          or quotes.sum(quote => quote.excerpt.words) + excerpt.words > settings.limits.budget
          or quotes.any(quote => found.score(quote.sentence, at) > settings.limits.max_similarity)
      }
    }
  }

  sentences = corpus.of(all, settings.cores)
  mentioned = mentions.of(sentences, settings.topics, settings.avoided, settings.cores)
  kept = favorites.picks(sentences, mentioned, settings.kept, settings.limits)
  offered = sections(sentences, mentioned, settings)
  picks = selection.choose(sentences, kept, offered, settings.limits)
  chosen = picks.map(pick => pick.sentence)
  prove every one in chosen {
    every other in chosen { sentences.score(one, other) == sentences.score(other, one) }
  } by {
    vectors.dot_is_symmetric(sentences.vectors.terms_of(one), sentences.vectors.terms_of(other))
  }

  prove every at in 0..sentences.excerpts.size {
    if is_candidate(sentences, at, settings) and is_wanted(mentioned, at) {
      at <= u32.max_value() and selection.is_settled(sentences, u32(at), picks, settings.limits)
    }
  }

  supporters = support.count(sentences, chosen, settings.threshold)
  listed = List.filled_by(chosen.size, at => {
    Quote {
      sentence: chosen[at],
      excerpt: sentences.excerpts[chosen[at]],
      supporters: supporters[at],
      topic: picks[at].heading.topic,
    }
  })

  prove listed.sum(quote => quote.excerpt.words)
    == chosen.sum(sentence => sentences.words(sentence))
  prove every sentence in chosen {
    any quote in listed { quote.sentence == sentence }
  }

  tallies = parallel.map(mentioned.topics, several => Tally {
    praise: mentions.count_authors(sentences, several, :praise),
    complaints: mentions.count_authors(sentences, several, :complaint),
  })

  Digest { quotes: listed, tallies }
}

// The sentence mentions no avoided term, and if there are topics, it mentions one.
spec fn is_wanted(mentioned: Mentions, sentence: Int) -> Bool {
  not is_in(mentioned.avoided, sentence)
    and (mentioned.topics.is_empty()
      or any several in mentioned.topics { is_in(several, sentence) })
}

spec fn is_quotable(all: Corpus, sentence: Int, settings: Settings) -> Bool {
  is_candidate(all, sentence, settings) and all.is_safe_to_print(sentence)
}

spec fn is_candidate(all: Corpus, sentence: Int, settings: Settings) -> Bool {
  all.excerpts.get(sentence) is some(excerpt)
    and excerpt.words >= settings.min_words
    and all.vectors.terms_of(sentence).size > 0
}

spec fn is_in(sentences: [u32], at: Int) -> Bool {
  any sentence in sentences { sentence == at }
}

// Returns each section's candidates, in the report's order. That's praise and then complaints,
// either once or for each topic.
fn sections(all: Corpus, mentioned: Mentions, settings: Settings) -> List<Offer> {
  claim result.size == 2 * max(mentioned.topics.size, 1)
  claim every offer in result {
    every sentence in offer.candidates { offer.heading.may_take(sentence, mentioned) }
  }

  claim every at in 0..all.excerpts.size {
    if is_candidate(all, at, settings) and is_wanted(mentioned, at) {
      any offer in result { is_in(offer.candidates, at) }
    }
  }

  avoided = Set.of(mentioned.avoided)
  (praise, complaints) = parallel.both_complete(
    () => candidates(all, :praise, avoided, settings),
    () => candidates(all, :complaint, avoided, settings),
  )

  if mentioned.topics.is_empty() {
    return [
      Offer { heading: Heading { topic: none, side: :praise }, candidates: praise },
      Offer { heading: Heading { topic: none, side: :complaint }, candidates: complaints },
    ]
  }

  praise_order = Order.of(praise, all.excerpts.size)
  complaint_order = Order.of(complaints, all.excerpts.size)
  pairs = topic_sides(mentioned.topics.size)
  offers = parallel.map(pairs, ((topic, side)) => {
    order = if side == :praise { praise_order } else { complaint_order }
    Offer { heading: Heading { topic, side }, candidates: order.among(mentioned.topics[topic]) }
  })

  prove every topic, several in mentioned.topics {
    every sentence in several {
      if praise_order.ranked.has(sentence) or complaint_order.ranked.has(sentence) {
        any offer in offers { offer.candidates.has(sentence) }
      }
    }
  } by {
    prove pairs.has((topic, :praise)) and pairs.has((topic, :complaint))
  }

  offers
}

// Pairs each topic with praise, and then with complaints.
fn topic_sides(topic_count: Size) -> List<(Size, Side)> {
  claim result.size == 2 * topic_count
  claim every topic in 0..topic_count {
    result.has((topic, :praise)) and result.has((topic, :complaint))
  }

  var pairs = List<(Size, Side)>()
  for topic in 0..topic_count {
    pairs.push((topic, :praise))
    pairs.push((topic, :complaint))
  }

  pairs
}

// A side's candidates, best first, and the place of each sentence that's one of them.
type Order { ranked: List<u32>, places: List<u32?> }
  claim every sentence, place in @places {
    if place is some(at) { at < @ranked.size and @ranked[at] == sentence }
  }

  claim every sentence in @ranked { sentence < @places.size and @places[sentence] is not none }

fn Order.of(take ranked: List<u32>, sentence_count: Size) -> Order {
  claim result.ranked == old ranked

  var places = List.filled<u32?>(sentence_count, none)
  for place, sentence in ranked { places[sentence] = u32(place) }
  Order { ranked, places }
}

// Returns those of the sentences that are candidates, best first.
fn Order.among(self, sentences: [u32]) -> List<u32> {
  claim every sentence: u32 {
    result.has(sentence) == (sentences.has(sentence) and @ranked.has(sentence))
  }

  var places = sentences.filter_map(sentence => @places[sentence])
  places.sort_by_int(place => place)
  places.map(place => @ranked[place])
}

// Returns the side's sentences that may be quoted, the most important first. The others are left
// out only after they've counted toward the rank of these.
fn candidates(all: Corpus, side: Side, avoided: Set<u32>, settings: Settings) -> List<u32> {
  claim every at, excerpt in all.excerpts {
    if is_candidate(all, at, settings)
        and not is_in(avoided.keys(), at)
        and all.reviews.sides[excerpt.review] == side {
      any sentence in result { sentence == at }
    }
  }

  claim every sentence in result { not avoided.has(sentence) }

  var scored = with_scores(all, sentences_on(all, side), settings.threshold)
  scored.retain(each => may_offer(all, each.sentence, avoided, settings))
  best_first(scored)
}

fn sentences_on(all: Corpus, side: Side) -> List<u32> {
  claim every at, excerpt in all.excerpts {
    if all.reviews.sides[excerpt.review] == side { is_in(result, at) }
  }

  var pool = List<u32>()
  for at in 0..all.excerpts.size {
    if all.side(u32(at)) == side { pool.push(u32(at)) }
  }

  pool
}

data Scored { sentence: u32, importance: F32 }

// Returns each sentence with its importance among these.
fn with_scores(all: Corpus, pool: [u32], threshold: u32) -> List<Scored> {
  claim result.size == pool.size and every at, each in result { each.sentence == pool[at] }

  reviewers = pool.map(sentence => all.reviewer(sentence))
  votes = ranking.votes(all.vectors, pool, reviewers, threshold)
  scores = ranking.importance(Matrix.of(all.vectors, pool, threshold), votes)
  List.filled_by(pool.size, at => Scored { sentence: pool[at], importance: scores[at] })
}

// A sentence with no keywords resembles nothing, so the similarity limit couldn't stop its repeats.
fn may_offer(all: Corpus, sentence: u32, avoided: Set<u32>, settings: Settings) -> Bool {
  all.words(sentence) >= settings.min_words
    and not all.vectors.at(sentence).is_empty()
    and not avoided.has(sentence)
}

// Of two that rank alike, the earlier stays first.
fn best_first(take scored: List<Scored>) -> List<u32> {
  claim every sentence: u32 {
    result.has(sentence) == any each in old scored { each.sentence == sentence }
  }

  // Scores are positive and at most 1, so they're in the order of their bits.
  parallel.sort_by_int(edit scored, each => F32(1).bits() - each.importance.bits())
  scored.map(each => each.sentence)
}
