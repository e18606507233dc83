// Inputs that several modules' tests share.
import random
import ./reviews { Rating, Review, Reviews }
import ./vectors { Vectors }
import ./vocabulary { Batch }

// Takes the keywords of each sentence.
pub fn batch_of(sentences: [List<Text>]) -> Batch {
  var batch = Batch.new()
  for keywords in sentences {
    for keyword in keywords { batch.add(batch.number(keyword)) }
    batch.end_sentence()
  }

  batch
}

pub fn weigh(sentences: [List<Text>]) -> Vectors {
  half = sentences.size / 2
  vectors.weigh([batch_of(sentences[..half]), batch_of(sentences[half..])])
}

pub fn every_sentence(all: Vectors) -> List<u32> { List.filled_by(all.count(), at => u32(at)) }

// Takes each word as a keyword.
pub fn vectors_of(sentences: [Str]) -> Vectors {
  weigh(sentences.map(sentence => sentence.words().map(word => "{word}")))
}

// Some words are much more frequent than others, and some sentences are empty or repeated.
pub fn random_keywords(seed: u64, count: Size) -> List<List<Text>> {
  var rng = random.new(seed)
  List.filled_by(count, _ => {
    List.filled_by(rng.below(7), _ => {
      rarest = rng.below(60)
      "w{rng.below(rarest + 1)}"
    })
  })
}

// Most sentences have some of the words of one of two themes, which share a word, and a few others.
pub fn themed_keywords(seed: u64, count: Size) -> List<List<Text>> {
  var rng = random.new(seed)
  random_keywords(seed + 1, count).map(others => {
    theme = [["lid", "leak", "bag"], ["lid", "stay", "hot"], ["", "", ""]][rng.below(5) / 2]
    theme.filter(word => word != "" and rng.below(6) > 0).map(word => "{word}") + others
  })
}

pub fn random_vectors(seed: u64, count: Size) -> Vectors { weigh(random_keywords(seed, count)) }

const pieces = [
  "the",
  "it",
  "not",
  "doesn't",
  "but",
  "and",
  "that",
  "no",
  "leaks",
  "leaked",
  "Lid",
  "lid's",
  "hot,",
  "16 oz.",
  "café",
  "won’t",
  "(really)",
  "\"great\"",
  "\n-",
  "\n\n",
  "1.",
  "2)",
  "\u{1b}",
  "dishwasherproofing",
  "😍",
  "—",
]

// Reviews by a few people, which mix common words, rare ones and awkward punctuation.
pub fn random_reviews(seed: u64, count: Size) -> List<Review> {
  var rng = random.new(seed)
  review_list(List.filled_by(count, _ => {
    var text = ""
    for _ in 0..rng.below(24) {
      rarest = rng.below(40)
      if rng.below(3) == 0 {
        text += pieces[rng.below(pieces.size)]
      } else {
        text += "W{rng.below(rarest + 1)}"
      }

      text += if rng.below(5) == 0 { ". " } else { " " }
    }

    (Size(rng.below(count)), Rating(reviews.Stars.units(100 + 100 * rng.below(5))), text)
  }))
}

// A list of one to three terms, of words that `random_reviews` has, or one that it doesn't.
pub fn random_terms(edit rng: random.Rng) -> Text {
  words = ["leaking", "the LID", "not hot", "café", "great", "16", "W0", "W1", "W2", "W3", "unused"]
  List
    .filled_by(1 + rng.below(3), _ => {
      List.filled_by(1 + rng.below(3) / 2, _ => words[rng.below(words.size)]).join(" ")
    })
    .join(", ")
}

// Takes the reviewer, the rating and the text of each review.
pub fn reviews_of(rows: [(Size, Rating, Text)]) -> Reviews { Reviews.of(review_list(rows)) }

fn review_list(rows: [(Size, Rating, Text)]) -> List<Review> {
  List.filled_by(rows.size, at => {
    (reviewer, rating, text) = rows[at]
    Review { id: "r{at}", name: "Person {reviewer}", reviewer, rating, text }
  })
}
