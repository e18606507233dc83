// Selects a varied set of sentences within a word budget.
import ./corpus { Corpus }
import ./lanes
import ./panel { Panel }
import ./vectors

pub data Limits { budget: Size, max_similarity: u32 }

pub spec fn is_varied(all: Corpus, chosen: [u32], max_similarity: Int) -> Bool {
  every later in 0..chosen.size {
    every earlier in 0..later { all.score(chosen[earlier], chosen[later]) <= max_similarity }
  }
}

// Takes each side's candidates, best first. The side that has used fewer words goes next, so they
// share the budget about evenly, and one that runs out of candidates leaves the rest to the other.
pub simd fn choose(all: Corpus, praise: [u32], complaints: [u32], limits: Limits) -> List<u32> {
  claim result.sum(sentence => all.words(sentence)) <= limits.budget
  claim is_varied(all, result, limits.max_similarity)
  claim every sentence in result { praise.has(sentence) or complaints.has(sentence) }

  // Nothing is left out that could have been added.
  claim every sentence in praise { is_settled(all, sentence, result, limits) }
  claim every sentence in complaints { is_settled(all, sentence, result, limits) }

  var chosen = List<u32>()
  var earliest = Panel.new(all.vectors.words.size)  // These rule out most candidates quickly.
  var praise_tried = 0, praise_words = 0, complaints_tried = 0, complaint_words = 0
  while praise_tried < praise.size or complaints_tried < complaints.size {
    invariant praise_words + complaint_words == chosen.sum(sentence => all.words(sentence))
    invariant every at in 0..praise_tried { is_settled(all, praise[at], chosen, limits) }
    invariant every at in 0..complaints_tried { is_settled(all, complaints[at], chosen, limits) }
    invariant earliest.size == min(chosen.size, lanes.width)
    invariant every k in 0..earliest.size { earliest.members[k] == all.vectors.terms_of(chosen[k]) }

    is_praise = complaints_tried == complaints.size
      or (praise_tried < praise.size and praise_words <= complaint_words)
    waiting = if is_praise { praise[praise_tried..] } else { complaints[complaints_tried..] }
    candidate = waiting[0]
    prefetch(all, waiting)
    if is_praise { praise_tried += 1 } else { complaints_tried += 1 }

    words = all.words(candidate)
    if words > limits.budget - praise_words - complaint_words { continue }
    if limits.max_similarity < vectors.identical_score {
      if earliest.has_match(all.vectors.at(candidate), limits.max_similarity + 1) { continue }
      if repeats_any(all, candidate, chosen, limits.max_similarity) { continue }
    }

    if not all.is_printable(candidate) { continue }
    if chosen.size < lanes.width { earliest.add(all.vectors.at(candidate)) }
    chosen.push(candidate)
    if is_praise { praise_words += words } else { complaint_words += words }
  }

  chosen
}

inline fn prefetch(all: Corpus, waiting: [u32]) {
  if waiting.get(16) is some(later) {
    all.excerpts.prefetch(later)
    all.vectors.prefetch_bounds(later)
    all.vectors.at(waiting[8]).prefetch(0)
  }
}

fn repeats_any(all: Corpus, candidate: u32, chosen: [u32], max_similarity: u32) -> Bool {
  claim result == any other in chosen { all.score(other, candidate) > max_similarity }

  chosen.any(other => all.similarity(other, candidate) > max_similarity)
}

// The candidate has been chosen, or else can't be printed, is too long or is too like a sentence
// that has.
pub spec fn is_settled(all: Corpus, candidate: u32, chosen: [u32], limits: Limits) -> Bool {
  chosen.has(candidate)
    or not all.is_safe_to_print(candidate)
    or chosen.sum(sentence => all.words(sentence)) + all.words(candidate) > limits.budget
    or any other in chosen { all.score(other, candidate) > limits.max_similarity }
}
