// Weights words by their rarity, and compares sentences by the cosine of their weights.
//
// Weights are integers, so the matrix's vector code gets exactly the same answers as `similarity`.
// They're rounded up, so rounding can't slip two sentences under the similarity limit.
import masks
import parallel
import ./vocabulary { Batch, Vocabulary, Word }

pub const unit_length = 30_000

// The similarity of a sentence to itself.
pub const identical_score = unit_length * unit_length

pub type Hundredths = Decimal(2)

// A similarity as a person writes it, from 0 for no word in common to 1 for the same words.
pub type Fraction = Hundredths where 0 <= it <= 1

pub fn score_of(fraction: Fraction) -> u32 { u32(fraction.units * (identical_score / 100)) }

pub data Term { word: u32, weight: u16 }

// Each sentence's vector, which is its terms in order of their words, and so from the commonest to
// the rarest. Unless there are none, their weights have a Euclidean length of `unit_length` before
// rounding, so a dot product fits well within a u32.
pub type Vectors { terms: List<Term>, starts: List<Size>, pub readonly words: List<Word> }

pub fn Vectors.count(self) -> Int { @starts.size - 1 }

pub inline fn Vectors.at(self, sentence: Int) -> [Term] {
  @terms[@starts[sentence]..@starts[sentence + 1]]
}

pub inline fn Vectors.prefetch_bounds(self, sentence: Int) { @starts.prefetch(sentence) }

// Starts loading one of these vectors into the cache, if there is one at that position.
pub inline fn prefetch(all: [[Term]], at: Int) {
  if all.get(at) is some(terms) {
    terms.prefetch(0)
    terms.prefetch(terms.size - 1)
  }
}

// Weighs the batches' sentences together.
pub fn weigh(batches: [Batch]) -> Vectors {
  vocabulary = Vocabulary.of(batches)
  var bounds: List<Int> = [0], starts: List<Size> = [0]
  for batch in batches {
    first = starts[starts.size - 1]
    for end in batch.starts[1..] { starts.push(first + end) }
    bounds.push(first + batch.words.size)
  }

  count = F64(starts.size - 1)
  rarities = vocabulary.words.map(word => (1.0 + count / F64(word.sentences)).ln())
  var terms = List.filled(bounds[batches.size], Term { word: 0, weight: 0 })
  parallel.parts(edit terms, bounds, (at, edit part) => {
    weigh_batch(batches[at], vocabulary.numbers[at], vocabulary.words, rarities, edit part)
  })

  Vectors { terms, starts, words: vocabulary.words }
}

// Most sentences have few enough keywords to be sorted in vector registers.
const short = 32

simd fn weigh_batch(
  batch: Batch,
  numbers: [u32],
  words: [Word],
  rarities: [F64],
  edit all: [Term],
) {
  entries = numbers.map(word => Entry { word, debut: words[word].debut, rarity: rarities[word] })
  var squares = [0.0; short]
  for sentence in 0..batch.sentence_count() {
    own = batch.words[batch.starts[sentence]..batch.starts[sentence + 1]]
    edit terms = all[batch.starts[sentence]..batch.starts[sentence + 1]]
    if own.size > short {
      weigh_long(own.map(word => entries[word]), edit terms)
      continue
    }

    // A word's place in an order is the number of words that come before it.
    var by_word = [u32.max_value(); short], by_debut = [u32.max_value(); short]
    for at, word in own {
      entry = entries[word]
      for k in 0..short {
        by_word[k] = if k == at { entry.word } else { by_word[k] }
      }

      for k in 0..short {
        by_debut[k] = if k == at { entry.debut } else { by_debut[k] }
      }
    }

    for word in own {
      entry = entries[word]
      squares[masks.bitmask_x32(k => by_debut[k] < entry.debut).count_ones()] =
        entry.rarity * entry.rarity
    }

    length = squares[..own.size].sum().sqrt()
    for word in own {
      entry = entries[word]
      terms[masks.bitmask_x32(k => by_word[k] < entry.word).count_ones()] = entry.term(length)
    }
  }
}

data Entry { word: u32, debut: u32, rarity: F64 }

// A length's last bit can change a weight, so squares are always added in order of their debuts.
fn weigh_long(take entries: List<Entry>, edit terms: [Term]) {
  entries.sort_by(entry => entry.debut)
  length = entries.sum(entry => entry.rarity * entry.rarity).sqrt()
  entries.sort_by(entry => entry.word)
  for at, entry in entries { terms[at] = entry.term(length) }
}

inline fn Entry.term(self, length: F64) -> Term {
  weight = (@rarity / length * F64(unit_length)).ceil().to_int(1, unit_length)
    else panic("a word's rarity is positive, and at most its vector's length")
  Term { word: @word, weight: u16(weight) }
}

// Returns a score from 0 to `identical_score`.
pub fn similarity(a: [Term], b: [Term]) -> Int {
  var total = 0, i = 0, j = 0
  while i < a.size and j < b.size {
    left = a[i]
    right = b[j]
    if left.word == right.word { total += Int(left.weight) * right.weight }
    i += Int(left.word <= right.word)
    j += Int(right.word <= left.word)
  }

  min(total, identical_score)  // Rounding up takes identical sentences a little past it.
}
