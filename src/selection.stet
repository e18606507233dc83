// Selects a varied set of sentences within a word budget.
import ./corpus { Sentence }
import ./vectors

pub data Limits { budget: Size, max_similarity: u32 }

pub spec fn is_varied(chosen: [Sentence], max_similarity: Int) -> Bool {
  every later in 0..chosen.size {
    every earlier in 0..later {
      vectors.similarity(chosen[earlier].vector, chosen[later].vector) <= max_similarity
    }
  }
}

// Takes each side's candidates, best first. The side that has used fewer words goes next, so they
// share the budget about evenly, and one that runs out of candidates leaves the rest to the other.
pub fn choose(praise: [Sentence], complaints: [Sentence], limits: Limits) -> List<Sentence> {
  claim result.sum(sentence => sentence.excerpt.words) <= limits.budget
  claim is_varied(result, limits.max_similarity)
  claim every sentence in result { praise.has(sentence) or complaints.has(sentence) }

  // Nothing is left out that could have been added.
  claim every sentence in praise { is_settled(sentence, result, limits) }
  claim every sentence in complaints { is_settled(sentence, result, limits) }

  var chosen = List<Sentence>()
  var praise_tried = 0, praise_words = 0, complaints_tried = 0, complaint_words = 0
  while praise_tried < praise.size or complaints_tried < complaints.size {
    invariant praise_words + complaint_words == chosen.sum(sentence => sentence.excerpt.words)
    invariant 0 <= praise_tried <= praise.size and 0 <= complaints_tried <= complaints.size
    invariant every at in 0..praise_tried { is_settled(praise[at], chosen, limits) }
    invariant every at in 0..complaints_tried { is_settled(complaints[at], chosen, limits) }

    is_praise = complaints_tried == complaints.size
      or (praise_tried < praise.size and praise_words <= complaint_words)
    candidate = if is_praise { praise[praise_tried] } else { complaints[complaints_tried] }
    if is_praise { praise_tried += 1 } else { complaints_tried += 1 }

    words = candidate.excerpt.words
    if words > limits.budget - praise_words - complaint_words { continue }
    if repeats_any(candidate, chosen, limits.max_similarity) { continue }
    chosen.push(candidate)
    if is_praise { praise_words += words } else { complaint_words += words }
  }

  chosen
}

fn repeats_any(candidate: Sentence, chosen: [Sentence], max_similarity: u32) -> Bool {
  chosen.any(other => vectors.similarity(other.vector, candidate.vector) > max_similarity)
}

// The candidate has been chosen, or else is too long or too like a sentence that has.
spec fn is_settled(candidate: Sentence, chosen: [Sentence], limits: Limits) -> Bool {
  chosen.has(candidate)
    or chosen.sum(sentence => sentence.excerpt.words) + candidate.excerpt.words > limits.budget
    or any other in chosen {
      vectors.similarity(other.vector, candidate.vector) > limits.max_similarity
    }
}
