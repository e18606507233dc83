// Weights words by their rarity, and compares sentences by the cosine of their weights.
//
// Weights are integers, so the matrix's vector code gets exactly the same answers as `similarity`.
// They're rounded up, so rounding can't slip two sentences under the similarity limit.
part proofs/vectors

import masks
import parallel
import ./vocabulary { Batch, Vocabulary, Word }

pub const unit_length = 30_000

// The similarity of a sentence to itself.
pub const identical_score = unit_length * unit_length

pub type Hundredths = Decimal(2)

// A similarity as a person writes it, from 0 for no word in common to 1 for the same words.
pub type Fraction = Hundredths where 0 <= it <= 1

pub fn score_of(fraction: Fraction) -> u32 { u32(fraction.units * (identical_score / 100)) }

pub data Term { word: u32, weight: u16 }

// Each sentence's vector, which is its terms in order of their words, and so from the commonest to
// the rarest. Unless there are none, their weights have a Euclidean length of `unit_length` before
// rounding.
pub type Vectors { terms: List<Term>, starts: List<Size>, pub readonly words: List<Word> }
  claim every at in 1..@starts.size {
    @starts[at - 1] <= @starts[at] <= @terms.size
      and is_ordered(@terms[@starts[at - 1]..@starts[at]])
  }

pub fn Vectors.count(self) -> Int { @starts.size - 1 }

// Like `at`, but it can't panic, which suits claims.
pub spec fn Vectors.terms_of(self, sentence: Int) -> [Term] {
  if 0 <= sentence < @starts.size - 1 {
    @terms[@starts[sentence]..@starts[sentence + 1]]
  } else {
    []
  }
}

pub inline fn Vectors.at(self, sentence: Int) -> [Term] {
  claim result == @terms_of(sentence) and is_ordered(result)

  @terms[@starts[sentence]..@starts[sentence + 1]]
}

pub inline fn Vectors.prefetch_bounds(self, sentence: Int) { @starts.prefetch(sentence) }

// Starts loading one of these vectors into the cache, if there is one at that position.
pub inline fn prefetch(all: [[Term]], at: Int) {
  if all.get(at) is some(terms) {
    terms.prefetch(0)
    terms.prefetch(terms.size - 1)
  }
}

// Weighs the batches' sentences together.
pub fn weigh(batches: [Batch]) -> Vectors {
  vocabulary = Vocabulary.of(batches)
  var bounds: List<Int> = [0], starts: List<Size> = [0]
  for batch in batches {
    first = starts[starts.size - 1]
    for end in batch.starts[1..] { starts.push(first + end) }
    bounds.push(first + batch.words.size)
  }

  count = F64(starts.size - 1)
  rarities = vocabulary.words.map(word => (1.0 + count / F64(word.sentences)).ln())
  var terms = List.filled(bounds[batches.size], Term { word: 0, weight: 0 })
  parallel.parts(edit terms, bounds, (at, edit part) => {
    weigh_batch(batches[at], vocabulary.numbers[at], vocabulary.words, rarities, edit part)
  })

  // Every proof about similarity needs this order, which the sorting isn't proved to give.
  checks = parallel.filled_by(starts.size - 1, at => ascends(terms[starts[at]..starts[at + 1]]))
  if checks.has(false) { panic("a vector has each word once, in order") }
  Vectors { terms, starts, words: vocabulary.words }
}

inline fn ascends(terms: [Term]) -> Bool {
  claim result == is_ordered(terms)

  for at in 1..terms.size {
    if terms[at - 1].word >= terms[at].word { return false }
  }

  true
}

// Most sentences have few enough keywords to be sorted in vector registers.
const short = 32

simd fn weigh_batch(
  batch: Batch,
  numbers: [u32],
  words: [Word],
  rarities: [F64],
  edit all: [Term],
) {
  entries = numbers.map(word => Entry { word, debut: words[word].debut, rarity: rarities[word] })
  var squares = [0.0; short]
  for sentence in 0..batch.sentence_count() {
    own = batch.words[batch.starts[sentence]..batch.starts[sentence + 1]]
    edit terms = all[batch.starts[sentence]..batch.starts[sentence + 1]]
    if own.size > short {
      weigh_long(own.map(word => entries[word]), edit terms)
      continue
    }

    // A word's place in an order is the number of words that come before it.
    var by_word = [u32.max_value(); short], by_debut = [u32.max_value(); short]
    for at, word in own {
      entry = entries[word]
      for k in 0..short {
        by_word[k] = if k == at { entry.word } else { by_word[k] }
      }

      for k in 0..short {
        by_debut[k] = if k == at { entry.debut } else { by_debut[k] }
      }
    }

    for word in own {
      entry = entries[word]
      squares[masks.bitmask_x32(k => by_debut[k] < entry.debut).count_ones()] =
        entry.rarity * entry.rarity
    }

    length = squares[..own.size].sum().sqrt()
    for word in own {
      entry = entries[word]
      terms[masks.bitmask_x32(k => by_word[k] < entry.word).count_ones()] = entry.term(length)
    }
  }
}

data Entry { word: u32, debut: u32, rarity: F64 }

// A length's last bit can change a weight, so squares are always added in order of their debuts.
fn weigh_long(take entries: List<Entry>, edit terms: [Term]) {
  entries.sort_by(entry => entry.debut)
  length = entries.sum(entry => entry.rarity * entry.rarity).sqrt()
  entries.sort_by(entry => entry.word)
  for at, entry in entries { terms[at] = entry.term(length) }
}

inline fn Entry.term(self, length: F64) -> Term {
  weight = (@rarity / length * F64(unit_length)).ceil().to_int(1, unit_length)
    else panic("a word's rarity is positive, and at most its vector's length")
  Term { word: @word, weight: u16(weight) }
}

// No word is there twice.
pub spec fn is_ordered(terms: [Term]) -> Bool {
  every later in 0..terms.size {
    every earlier in 0..later { terms[earlier].word < terms[later].word }
  }
}

// It's 0 for a word that isn't there.
pub spec fn weight_in(terms: [Term], word: Int) -> Int {
  claim result >= 0

  terms.sum(term => if term.word == word { Int(term.weight) } else { 0 })
}

// The dot product, which multiplies the two weights of each word, and adds those up.
pub spec fn dot(a: [Term], b: [Term]) -> Int {
  claim result >= 0

  b.sum(term => weight_in(a, term.word) * term.weight)
}

// Returns a score from 0 to `identical_score`.
pub fn similarity(a: [Term], b: [Term]) -> Int {
  claim if is_ordered(a) and is_ordered(b) { result == min(dot(a, b), identical_score) }

  var total = 0, i = 0, j = 0
  while i < a.size and j < b.size {
    invariant if is_ordered(a) and is_ordered(b) { total + dot(a[i..], b[j..]) == dot(a, b) }

    proof merge_step(a[i..], b[j..])
    left = a[i]
    right = b[j]
    if left.word == right.word { total += Int(left.weight) * right.weight }
    i += Int(left.word <= right.word)
    j += Int(right.word <= left.word)
  }

  min(total, identical_score)  // Rounding up takes identical sentences a little past it.
}

// It doesn't matter which of two sentences comes first.
pub proof fn dot_is_symmetric(a: [Term], b: [Term]) {
  claim dot(a, b) == dot(b, a)

  if a.size > 0 {
    dot_is_symmetric(a[1..], b)
    first_term_apart(a, b)
  }
}

// Sentences with no keyword in common aren't similar at all.
pub proof fn nothing_in_common(a: [Term], b: [Term]) {
  claim if every left in a {
    every right in b { left.word != right.word }
  } {
    dot(a, b) == 0
  }
}

pub spec fn squared_length(terms: [Term]) -> Int {
  claim result >= 0

  terms.sum(term => term.weight * term.weight)
}

// Cauchy-Schwarz: if two vectors are at most `p` and `q` long, their dot product is at most
// `p * q`.
pub proof fn dot_is_bounded(a: [Term], b: [Term], p: Int, q: Int) {
  require is_ordered(a), is_ordered(b), p > 0, q > 0
  require squared_length(a) <= p * p, squared_length(b) <= q * q
  claim dot(a, b) <= p * q

  scaled_bound(a, b, p, q)
  cancel_scales(dot(a, b), squared_length(a), squared_length(b), p, q)
}
