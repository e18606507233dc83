// The whole selection, written plainly: one sentence and one pair at a time. The program has to
// give exactly these answers, down to the last bit of each score, since that bit can decide a
// quote.
import ./brief { Term, Topic }
import ./digest { Settings }
import ./plain_keywords
import ./plain_sentences
import ./reviews { Review, Side, side_of }

// A sentence's words, numbered and ordered by their first use in any sentence, with their weights.
pub type Weights = List<(Size, Int)>

pub fn weigh(sentences: [List<Text>]) -> List<Weights> {
  var numbers = Map<Text, Size>(), counts = Map<Size, Int>()
  var numbered = List<List<Size>>()
  for keywords in sentences {
    var words = List<Size>()
    for keyword in keywords {
      words.push_unique(numbers.get_or_insert(keyword, numbers.size))
    }

    for word in words { counts.increment(word) }
    numbered.push(words.sorted())
  }

  rarities = counts.map((_, count) => (1.0 + F64(sentences.size) / F64(count)).ln())
  numbered.map(words => {
    length = words.sum(word => rarities[word] * rarities[word]).sqrt()
    words.map(
      word => (word, (rarities[word] / length * 30_000.0).ceil().to_int() else panic("NaN"))
    )
  })
}

pub fn similarity(a: Weights, b: Weights) -> Int {
  var total = 0
  for (word, weight) in a {
    for (other_word, other_weight) in b {
      if word == other_word { total += weight * other_weight }
    }
  }

  min(total, 900_000_000)
}

pub fn importance(all: [Weights], reviewers: [Size], threshold: Int) -> List<F32> {
  positions = List.filled_by(all.size, at => at)
  neighbors = all.map(one => positions.filter(at => similarity(one, all[at]) >= threshold))
  repeats = positions.map(at => neighbors[at].count(other => reviewers[other] == reviewers[at]))
  var scores = List.filled(all.size, 0.5)
  for _ in 0..20 {
    received = neighbors.map(similar => similar.sum(at => scores[at] / F64(repeats[at])))
    most = received.max() else break
    if most == 0.0 { break }
    scores = received.map(amount => 0.5 + 0.5 * amount / most)
  }

  scores.map(score => F32(score))
}

pub fn mentions(sentence: Str, terms: [Term]) -> Bool {
  stems = plain_keywords.stems(sentence)
  terms.any(term => term.keywords.all(keyword => stems.has(keyword)))
}

data Sentence {
  review: Int,
  start: Size,
  text: Text,
  words: Size,
  reviewer: Size,
  side: Side,
  weights: Weights,
}

fn sentences_of(all: [Review]) -> List<Sentence> {
  var found = List<Sentence>(), keywords = List<List<Text>>()
  for at, review in all {
    side = side_of(review.rating) else continue
    for span in plain_sentences.split(review.text) {
      text = review.text[span.start..span.end]
      words = plain_sentences.word_count(text)
      keywords.push(plain_keywords.of(plain_sentences.said_in(review.text, span)))
      found.push(Sentence {
        review: at,
        start: span.start,
        text,
        words,
        reviewer: review.reviewer,
        side,
        weights: [],
      })
    }
  }

  for at, weights in weigh(keywords) { found[at].weights = weights }

  found
}

fn is_quotable(sentence: Sentence, settings: Settings) -> Bool {
  not sentence.weights.is_empty()
    and not mentions(sentence.text, settings.avoided)
    and sentence.text.chars.all(c => c.is_space() or not c.is_unsafe_to_print())
}

fn candidates(all: [Sentence], side: Side, settings: Settings) -> List<Sentence> {
  pool = all.filter(sentence => sentence.side == side)
  weights = pool.map(sentence => sentence.weights)
  scores = importance(weights, pool.map(sentence => sentence.reviewer), settings.threshold)
  ranked = List.filled_by(pool.size, at => at).sorted_by(at => -scores[at]).map(at => pool[at])
  ranked.filter(
    sentence => sentence.words >= settings.min_words and is_quotable(sentence, settings)
  )
}

data Section { topic: Size?, side: Side, waiting: List<Sentence>, words: Int = 0 }

fn sections_of(all: [Sentence], settings: Settings) -> List<Section> {
  sides = Side.all.map(side => (side, candidates(all, side, settings)))
  if settings.topics.is_empty() {
    return sides.map(((side, waiting)) => Section { topic: none, side, waiting })
  }

  var sections = List<Section>()
  for at, topic in settings.topics {
    for (side, ranked) in sides {
      waiting = ranked.filter(sentence => mentions(sentence.text, topic.terms))
      sections.push(Section { topic: at, side, waiting })
    }
  }

  sections
}

fn is_allowed(sentence: Sentence, chosen: [Sentence], settings: Settings) -> Bool {
  chosen.sum(other => other.words) + sentence.words <= settings.limits.budget
    and chosen.all(other => {
      (other.review, other.start) != (sentence.review, sentence.start)
        and similarity(other.weights, sentence.weights) <= settings.limits.max_similarity
    })
}

// Turns each run of spaces into one, and puts one at each end.
fn evenly_spaced(text: Str) -> Text {
  var out = " "
  for c in "{text} ".chars {
    if not c.is_space() { out.push_char(c) } else if not out.ends_with(" ") { out.push(' ') }
  }

  out
}

// Returns each kept sentence and its topic, or none if there can be no report.
fn kept_picks(all: [Sentence], settings: Settings) -> List<(Sentence, Size?)>? {
  var chosen = List<(Sentence, Size?)>()
  for written in settings.kept {
    sentence = try all.first_where(each => evenly_spaced(each.text) == evenly_spaced(written))
    quoted = chosen.map(pick => pick.0)
    if quoted.has(sentence) { continue }
    topic = settings.topics.find_where(each => mentions(sentence.text, each.terms))
    if topic is none and not settings.topics.is_empty() { return none }
    if not is_quotable(sentence, settings) or not is_allowed(sentence, quoted, settings) {
      return none
    }

    chosen.push((sentence, topic))
  }

  chosen
}

pub fn is_refused(reviews: [Review], settings: Settings) -> Bool {
  kept_picks(sentences_of(reviews), settings) is none
}

// Returns each quote and its topic, in the order picked.
fn picks(all: [Sentence], settings: Settings) -> List<(Sentence, Size?)> {
  var sections = sections_of(all, settings)
  var chosen = kept_picks(all, settings) else panic("there's no report")
  for edit section in sections {
    own = chosen.filter(
      ((sentence, topic)) => (sentence.side, topic) == (section.side, section.topic)
    )
    section.words = own.sum(pick => pick.0.words)
  }

  loop {
    quoted = chosen.map(pick => pick.0)
    for edit section in sections {
      while section.waiting.first() is some(best) and not is_allowed(best, quoted, settings) {
        _ = section.waiting.remove(0)
      }
    }

    turn = sections.find_min_by(section => (section.waiting.is_empty(), section.words)) else break
    best = sections[turn].waiting.first() else break
    chosen.push((best, sections[turn].topic))
    sections[turn].words += best.words
  }

  chosen
}

pub fn topics_of_quotes(reviews: [Review], settings: Settings) -> List<Size?> {
  picks(sentences_of(reviews), settings).map(((_, topic)) => topic)
}

pub fn mentioned_by(reviews: [Review], topic: Topic, side: Side) -> Size {
  found =
    sentences_of(reviews).filter(each => each.side == side and mentions(each.text, topic.terms))
  Set.of(found.map(sentence => sentence.reviewer)).size
}

// Returns the review, the text and the number of supporters of each quote, in the order picked.
pub fn quotes(reviews: [Review], settings: Settings) -> List<(Int, Text, Int)> {
  all = sentences_of(reviews)
  picks(all, settings).map(((quoted, _)) => {
    agreeing = all.filter(other => {
      other.side == quoted.side
        and other.reviewer != quoted.reviewer
        and similarity(quoted.weights, other.weights) >= settings.threshold
    })

    (Int(quoted.review), quoted.text, Int(Set.of(agreeing.map(other => other.reviewer)).size))
  })
}
