// Weights words by their rarity, and compares sentences by the cosine of their weights.
//
// Weights are integers, so the matrix's vector code gets exactly the same answers as `similarity`.
// They're rounded up, so rounding can't slip two sentences under the similarity limit.

const unit_length = 30_000

// The similarity of a sentence to itself.
pub const identical_score = unit_length * unit_length

pub type Hundredths = Decimal(2)

// A similarity as a person writes it, from 0 for no word in common to 1 for the same words.
pub type Fraction = Hundredths where 0 <= it <= 1

pub fn score_of(fraction: Fraction) -> u32 { u32(fraction.units * (identical_score / 100)) }

pub data Term { word: u32, weight: u16 }

// A sentence's terms, in order of their words. Unless there are none, their weights have a
// Euclidean length of `unit_length` before rounding, so a dot product fits well within a u32.
pub type Vector { pub readonly terms: List<Term> }

// Takes the keywords of each sentence. A word that's repeated in a sentence counts once.
pub fn weigh(sentences: [List<Text>]) -> List<Vector> {
  claim result.size == sentences.size

  var numbers = Map<Text, u32>()
  numbered = sentences.map(keywords => number_words(keywords, edit numbers))
  var counts = List.filled(numbers.size, 0)
  for words in numbered {
    for word in words { counts[word] += 1 }
  }

  rarities = counts.map(count => (1.0 + F64(sentences.size) / F64(count)).ln())
  numbered.map(words => Vector.of(words, rarities))
}

fn number_words(keywords: [Text], edit numbers: Map<Text, u32>) -> List<u32> {
  var words = List<u32>()
  for keyword in keywords {
    words.push(numbers.get_or_insert(keyword, u32(numbers.size)))
  }

  words.sort()
  words.dedup()
  words
}

fn Vector.of(words: [u32], rarities: [F64]) -> Vector {
  length = words.sum(word => rarities[word] * rarities[word]).sqrt()
  terms = words.map(word => {
    weight = (rarities[word] / length * F64(unit_length)).ceil().to_int(1, unit_length)
      else panic("a word's rarity is positive, and at most its vector's length")
    Term { word, weight: u16(weight) }
  })

  Vector { terms }
}

// Returns a score from 0 to `identical_score`.
pub fn similarity(a: Vector, b: Vector) -> Int {
  var total = 0, i = 0, j = 0
  while i < a.terms.size and j < b.terms.size {
    left = a.terms[i]
    right = b.terms[j]
    if left.word == right.word { total += Int(left.weight) * right.weight }
    i += Int(left.word <= right.word)
    j += Int(right.word <= left.word)
  }

  min(total, identical_score)  // Rounding up takes identical sentences a little past it.
}
