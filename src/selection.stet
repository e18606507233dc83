// Selects a varied set of sentences within a word budget.
import ./corpus { Corpus }

pub data Limits { budget: Size, max_similarity: u32 }

pub spec fn is_varied(all: Corpus, chosen: [u32], max_similarity: Int) -> Bool {
  every later in 0..chosen.size {
    every earlier in 0..later {
      all.similarity(chosen[earlier], chosen[later]) <= max_similarity
    }
  }
}

// Takes each side's candidates, best first. The side that has used fewer words goes next, so they
// share the budget about evenly, and one that runs out of candidates leaves the rest to the other.
pub fn choose(all: Corpus, praise: [u32], complaints: [u32], limits: Limits) -> List<u32> {
  tested claim result.sum(sentence => all.words(sentence)) <= limits.budget
  tested claim is_varied(all, result, limits.max_similarity)
  tested claim every sentence in result { praise.has(sentence) or complaints.has(sentence) }

  // Nothing is left out that could have been added.
  tested claim every sentence in praise { is_settled(all, sentence, result, limits) }
  tested claim every sentence in complaints { is_settled(all, sentence, result, limits) }

  var chosen = List<u32>()
  var praise_tried = 0, praise_words = 0, complaints_tried = 0, complaint_words = 0
  while praise_tried < praise.size or complaints_tried < complaints.size {
    invariant praise_words + complaint_words == chosen.sum(sentence => all.words(sentence))
    invariant 0 <= praise_tried <= praise.size and 0 <= complaints_tried <= complaints.size
    invariant every at in 0..praise_tried { is_settled(all, praise[at], chosen, limits) }
    invariant every at in 0..complaints_tried { is_settled(all, complaints[at], chosen, limits) }

    is_praise = complaints_tried == complaints.size
      or (praise_tried < praise.size and praise_words <= complaint_words)
    candidate = if is_praise { praise[praise_tried] } else { complaints[complaints_tried] }
    if is_praise { praise_tried += 1 } else { complaints_tried += 1 }

    words = all.words(candidate)
    if words > limits.budget - praise_words - complaint_words { continue }
    if repeats_any(all, candidate, chosen, limits.max_similarity) { continue }
    chosen.push(candidate)
    if is_praise { praise_words += words } else { complaint_words += words }
  }

  chosen
}

fn repeats_any(all: Corpus, candidate: u32, chosen: [u32], max_similarity: u32) -> Bool {
  chosen.any(other => all.similarity(other, candidate) > max_similarity)
}

// The candidate has been chosen, or else is too long or too like a sentence that has.
spec fn is_settled(all: Corpus, candidate: u32, chosen: [u32], limits: Limits) -> Bool {
  chosen.has(candidate)
    or chosen.sum(sentence => all.words(sentence)) + all.words(candidate) > limits.budget
    or any other in chosen { all.similarity(other, candidate) > limits.max_similarity }
}
