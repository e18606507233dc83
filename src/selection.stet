// Selects a varied set of sentences within a word budget.
import ./corpus { Corpus }
import ./headings { Heading }
import ./lanes
import ./panel { Panel }
import ./vectors

pub data Limits { budget: Size, max_similarity: u32 }

// The sentences that a section could quote, best first.
pub data Offer { heading: Heading, candidates: List<u32> }

pub data Pick { sentence: u32, heading: Heading }

// No sentence is there twice, and no two are too alike.
pub spec fn is_varied(all: Corpus, picks: [Pick], max_similarity: Int) -> Bool {
  every later in 0..picks.size {
    every earlier in 0..later {
      picks[earlier].sentence != picks[later].sentence
        and all.score(picks[earlier].sentence, picks[later].sentence) <= max_similarity
    }
  }
}

pub spec fn words_of(all: Corpus, picks: [Pick]) -> Int {
  picks.sum(pick => all.words(pick.sentence))
}

// How many candidates a section has, how many it has tried, and how many words it has used. That's
// all that `next_turn` reads, which matters when there are thousands of topics.
data Progress { offered: Size, tried: Size = 0, words: Size = 0 }

// Takes the sections in the report's order. The one that has used the fewest words goes next, so
// they share the budget about evenly, and one that runs out of candidates leaves the rest to the
// others. It starts as though the sections had just picked the `kept` sentences.
pub simd fn choose(all: Corpus, kept: [Pick], sections: [Offer], limits: Limits) -> List<Pick> {
  proved require words_of(all, kept) <= limits.budget
  proved require is_varied(all, kept, limits.max_similarity)
  claim result.size >= kept.size and result[..kept.size] == kept
  claim words_of(all, result) <= limits.budget
  claim is_varied(all, result, limits.max_similarity)
  claim every pick in result[kept.size..] {
    any offer in sections {
      offer.heading == pick.heading and offer.candidates.has(pick.sentence)
    }
  }

  // Nothing is left out that could have been added.
  claim every offer in sections {
    every sentence in offer.candidates { is_settled(all, sentence, result, limits) }
  }

  var picks = copy kept, total_words = 0
  var earliest = Panel.new(all.vectors.words.size)  // These rule out most candidates quickly.
  var progress = sections.map(offer => Progress { offered: offer.candidates.size })

  // The limits only get tighter, so a sentence needs just one try, however many sections have it.
  var was_tried = List.filled(all.excerpts.size, false)
  for at, pick in kept {
    invariant total_words == words_of(all, kept[..at])
    invariant every sentence: u32 {
      is_set(was_tried, sentence) == any done in kept[..at] { done.sentence == sentence }
    }

    invariant earliest.size == min(at, lanes.width)

    if at < lanes.width { earliest.add(all.vectors.at(pick.sentence)) }
    was_tried[pick.sentence] = true
    progress[position_of(pick.heading, sections)].words += all.words(pick.sentence)
    total_words += all.words(pick.sentence)
  }

  var turn = next_turn(progress)
  while turn is some(section) {
    invariant total_words == words_of(all, picks)
    invariant if turn is none { all_tried(progress) }
    invariant every k, own in progress {
      own.tried <= own.offered == sections[k].candidates.size
        and every at in 0..own.tried { is_set(was_tried, sections[k].candidates[at]) }
    }

    invariant every pick in picks { is_set(was_tried, pick.sentence) }
    invariant every sentence: u32 {
      if is_set(was_tried, sentence) { is_settled(all, sentence, picks, limits) }
    }

    invariant earliest.size == min(picks.size, lanes.width)
    invariant every k in 0..earliest.size {
      earliest.members[k] == all.vectors.terms_of(picks[k].sentence)
    }

    waiting = sections[section].candidates[progress[section].tried..]
    if waiting.is_empty() {
      turn = next_turn(progress)
      continue
    }

    candidate = waiting[0]
    prefetch(all, waiting)
    progress[section].tried += 1
    if was_tried[candidate] { continue }
    was_tried[candidate] = true

    words = all.words(candidate)
    if words > limits.budget - total_words { continue }
    if limits.max_similarity < vectors.identical_score {
      if earliest.has_match(all.vectors.at(candidate), limits.max_similarity + 1) { continue }
      if repeats_any(all, candidate, picks, limits.max_similarity) { continue }
    }

    if not all.is_printable(candidate) { continue }
    if picks.size < lanes.width { earliest.add(all.vectors.at(candidate)) }
    picks.push(Pick { sentence: candidate, heading: sections[section].heading })
    progress[section].words += words
    total_words += words
    turn = next_turn(progress)
  }

  picks
}

fn position_of(heading: Heading, sections: [Offer]) -> Size {
  sections.find_where(offer => offer.heading == heading) else panic("every section has an offer")
}

spec fn is_set(flags: [Bool], at: Int) -> Bool { 0 <= at < flags.size and flags[at] }

spec fn all_tried(progress: [Progress]) -> Bool {
  every own in progress { own.tried == own.offered }
}

// Of the sections that have candidates left, returns the earliest that has used the fewest words.
fn next_turn(progress: [Progress]) -> Size? {
  claim (result is none) == all_tried(progress)

  var next: Size? = none
  for section, own in progress {
    if own.tried == own.offered { continue }
    if next is some(earlier) and progress[earlier].words <= own.words { continue }
    next = section
  }

  next
}

inline fn prefetch(all: Corpus, waiting: [u32]) {
  if waiting.get(16) is some(later) {
    all.excerpts.prefetch(later)
    all.vectors.prefetch_bounds(later)
    all.vectors.at(waiting[8]).prefetch(0)
  }
}

fn repeats_any(all: Corpus, candidate: u32, picks: [Pick], max_similarity: u32) -> Bool {
  claim result == any pick in picks { all.score(pick.sentence, candidate) > max_similarity }

  picks.any(pick => all.similarity(pick.sentence, candidate) > max_similarity)
}

// The candidate has been picked, or else can't be printed, is too long or is too like a sentence
// that has.
pub spec fn is_settled(all: Corpus, candidate: u32, picks: [Pick], limits: Limits) -> Bool {
  (any pick in picks { pick.sentence == candidate })
    or not all.is_safe_to_print(candidate)
    or words_of(all, picks) + all.words(candidate) > limits.budget
    or any pick in picks { all.score(pick.sentence, candidate) > limits.max_similarity }
}
