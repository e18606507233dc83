// The similarity matrix, which has a bit for each pair of sentences: whether they're similar.
//
// Ten thousand reviews make billions of pairs, so it's kept small in three ways. Sentences with the
// same vector share one row and column. Rows are stored in stripes of 64, which leave out the
// columns where no bit is set. And rows are ordered by topic, so that most columns are left out.
import masks
import parallel
import ./vectors { Term, Vectors }

const lanes = 64

// Bit k of `bits[i]` is set if the stripe's row k is similar to `columns[i]`.
type Stripe { columns: List<u32> = [], bits: List<u64> = [] }

pub type Matrix {
  row_of: List<Size>,  // Each sentence's row, which is also its column.
  sentences_of: List<List<Size>>,
  stripes: List<Stripe>,
}

// Compares these sentences, which it knows by their positions in the list. Two are similar if their
// similarity is at least `threshold`.
pub fn Matrix.of(all: Vectors, sentences: [u32], threshold: u32) -> Matrix {
  require 0 < threshold <= vectors.identical_score

  var groups = Map<List<Term>, List<Size>>()
  for at, sentence in sentences {
    groups.get_or_insert(all.at(sentence).sorted_by(term => all.words[term.word].debut), [])
      .push(at)
  }

  var rows = groups.map((terms, members) => Row { terms, sentences: members })
  vocabulary = renumber_words(edit rows)
  sort_by_topic(edit rows, vocabulary)

  var row_of = List.filled(sentences.size, Size(0))
  for position, row in rows {
    for sentence in row.sentences { row_of[sentence] = position }
  }

  packed = Packed.of(rows, vocabulary)
  Matrix {
    row_of,
    sentences_of: rows.map(row => row.sentences),
    stripes: parallel.filled_by(rows.size.ceil_div(lanes), at => {
      build_stripe(packed, at * lanes, threshold)
    }),
  }
}

// Takes a value for each sentence. Returns, for each, the total over those that are similar to it.
pub fn Matrix.times(self, values: [F32]) -> List<F32> {
  require values.size == @row_of.size

  column_values = @sentences_of.map(sentences => sentences.sum(sentence => values[sentence]))
  totals = parallel.map(@stripes, stripe => stripe_times(stripe, column_values))
  @row_of.map(row => totals[row / lanes][row % lanes])
}

simd fn stripe_times(stripe: Stripe, column_values: [F32]) -> [F32; lanes] {
  // The bits are tested in two halves, which are as wide as the floats that they select.
  var low = [F32(0); 32], high = [F32(0); 32]
  for at, bits in stripe.bits {
    value = column_values[stripe.columns[at]]
    add_where(edit low, u32.wrap(bits), value)
    add_where(edit high, u32(bits >> 32), value)
  }

  var totals = [F32(0); lanes]
  totals[..32].copy_from(low)
  totals[32..].copy_from(high)
  totals
}

inline fn add_where(edit totals: [F32; 32], bits: u32, value: F32) {
  for k in 0..32 {
    totals[k] += if (bits & (u32(1) << k)) != 0 { value } else { 0.0 }
  }
}

data Row { terms: List<Term>, sentences: List<Size> }

// Numbers the words from 0, so that a small matrix needs only small tables. Returns their count.
fn renumber_words(edit rows: [Row]) -> Size {
  var numbers = Map<u32, u32>()
  for edit row in rows {
    for edit term in row.terms {
      term.word = numbers.get_or_insert(term.word, u32(numbers.size))
    }
  }

  numbers.size
}

// A row's topic is the word that adds most to its similarity with all the rows.
fn sort_by_topic(edit rows: [Row], vocabulary: Size) {
  var totals = List.filled(vocabulary, 0)
  for row in rows {
    for term in row.terms { totals[term.word] += term.weight }
  }

  rows.sort_by_int(row => {
    topic = row.terms.max_by(term => totals[term.word] * term.weight) else return -1
    Int(topic.word)
  })
}

// All the rows' terms, end to end, so that a pass over the columns reads memory in order.
type Packed { terms: List<Term>, starts: List<Size>, vocabulary: Size }

fn Packed.of(rows: [Row], vocabulary: Size) -> Packed {
  var terms = List<Term>(), starts: List<Size> = [0]
  for row in rows {
    terms.extend(row.terms)
    starts.push(terms.size)
  }

  Packed { terms, starts, vocabulary }
}

fn Packed.row_count(self) -> Int { @starts.size - 1 }

inline fn Packed.row(self, at: Int) -> [Term] { @terms[@starts[at]..@starts[at + 1]] }

// Compares the 64 rows from `first` with every column, one row in each lane.
simd fn build_stripe(packed: Packed, first: Int, threshold: u32) -> Stripe {
  // `weights[slots[word]]` is that word's weight in each row. Slot 0 is for words that no row has.
  var slots = List.filled(packed.vocabulary, u32(0))
  var weights: List<[u32; lanes]> = [[0; lanes]]
  for lane in 0..min(lanes, packed.row_count() - first) {
    for term in packed.row(first + lane) {
      if slots[term.word] == 0 {
        slots[term.word] = u32(weights.size)
        weights.push([0; lanes])
      }

      weights[slots[term.word]][lane] = term.weight
    }
  }

  var stripe = Stripe {}
  for column in 0..packed.row_count() {
    var sums = [u32(0); lanes]
    for term in packed.row(column) {
      word_weights = weights[slots[term.word]]

      // This never wraps, given a Vector's length. The operators only spare it the guards.
      for k in 0..lanes { sums[k] = sums[k] +% word_weights[k] *% u32(term.weight) }
    }

    bits = masks.bitmask_x64(k => sums[k] >= threshold)
    if bits != 0 {
      stripe.columns.push(u32(column))
      stripe.bits.push(bits)
    }
  }

  stripe
}
