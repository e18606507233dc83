// Inputs that several modules' tests share.
import random
import ./reviews { Rating, Review }
import ./vectors { Vector }

// Takes each word as a keyword.
pub fn vectors_of(sentences: [Str]) -> List<Vector> {
  vectors.weigh(sentences.map(sentence => sentence.words().map(word => "{word}")))
}

// Some words are much more frequent than others, and some sentences are empty or repeated.
pub fn random_vectors(seed: u64, count: Size) -> List<Vector> {
  var rng = random.new(seed)
  sentences = List.filled_by(count, _ => {
    List.filled_by(rng.below(7), _ => {
      rarest = rng.below(60)
      "w{rng.below(rarest + 1)}"
    })
  })

  vectors.weigh(sentences)
}

// Takes the reviewer, the rating and the text of each review.
pub fn reviews_of(rows: [(Size, Rating, Text)]) -> List<Review> {
  List.filled_by(rows.size, at => {
    (reviewer, rating, text) = rows[at]
    Review { id: "r{at}", name: "Person {reviewer}", reviewer, rating, text }
  })
}
