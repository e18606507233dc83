// The similarity matrix, which has a bit for each pair of sentences: whether they're similar.
//
// Ten thousand reviews make billions of pairs, so it's kept small in three ways. Sentences with the
// same vector share one row and column. Rows are stored in stripes of 64, which leave out the
// columns where no bit is set. And rows that are alike share a stripe, so most columns are left
// out.
import masks
import parallel
import ./blocks { Blocks, block_size, stripes_per_block }
import ./columns { Columns }
import ./lanes { Lanes }
import ./numbering { Groups }
import ./pairs { Pair, Pairs }
import ./reach { Reach }
import ./vectors { Term, Vectors }

// Bit k of `bits[i]` is set if the stripe's row k is similar to `columns[i]`.
type Stripe { columns: List<u32> = [], bits: List<[u16; 4]> = [] }

pub type Matrix {
  pub readonly members: Groups,  // Each column's sentences.
  pub readonly rows: List<u32>,  // The row that has each column's vector.
  stripes: List<Stripe>,
}

// A word that fewer sentences have is too rare to be worth ordering rows by.
const least_common = 200

// Compares these sentences, which it knows by their positions in the list. Two are similar if their
// similarity is at least `threshold`.
pub fn Matrix.of(all: Vectors, sentences: [u32], threshold: u32) -> Matrix {
  require 0 < threshold <= vectors.identical_score

  Columns { vectors: distinct, members } = take Columns.of(all, sentences)
  reach =
    Reach.of(distinct, all.words.partition_point(word => word.sentences >= least_common), threshold)
  layout = Blocks.of(distinct, reach)
  found = Pairs.of(distinct, all.words.size, reach, layout)

  block_count = layout.themes.size
  share_count = min(block_count.ceil_div(4), 32)
  var shares = parallel.filled_by(share_count, first => {
    var builder = Builder {
      lanes: Lanes.new<stripes_per_block>(all.words.size),
      marks: List.filled(distinct.size.ceil_div(64), u64(0)),
    }

    List.filled_by((block_count - first).ceil_div(share_count), at => {
      builder.build(first + at * share_count, distinct, reach, layout, found)
    })
  })

  var stripes = List<Stripe>()
  for block in 0..block_count {
    stripes.append(shares[block % share_count][block / share_count].take())
  }

  Matrix { members, rows: layout.rows, stripes }
}

pub fn Matrix.row_count(self) -> Int { @stripes.size * lanes.width }

// Takes a value for each column. Gives each row the total over those that are similar to it.
pub fn Matrix.multiply(self, values: [F32], edit totals: [F32]) {
  require values.size == @rows.size, totals.size == @row_count()

  totals.parallel_chunks(lanes.width, (first, edit part) => {
    multiply_stripe(@stripes[first / lanes.width], values, edit part)
  })
}

simd fn multiply_stripe(stripe: Stripe, values: [F32], edit totals: [F32]) {
  require totals.size == lanes.width, stripe.columns.size == stripe.bits.size

  var sums = [[F32(0); 16]; 4]
  for at, bits in stripe.bits {
    value = values[stripe.columns[at]]
    for quarter in 0..4 {
      for k in 0..16 {
        if (bits[quarter] & (u16(1) << k)) != 0 { sums[quarter][k] += value }
      }
    }
  }

  for quarter in 0..4 {
    for k in 0..16 { totals[16 * quarter + k] = sums[quarter][k] }
  }
}

type Builder {
  lanes: Lanes<stripes_per_block>,
  marks: List<u64>,  // A bit for each column, which is clear between blocks.
  candidates: List<u32> = [],
  bits: List<[u64; stripes_per_block]> = [],
  pairs: List<Pair> = [],
  columns: List<u32> = [],
  merged: List<[u64; stripes_per_block]> = [],
  stripe: Stripe = Stripe {},
}

fn Builder.build(
  edit self,
  block: Int,
  all: [[Term]],
  reach: Reach,
  layout: Blocks,
  found: Pairs,
) -> List<Stripe> {
  own = layout.columns.chunk_up_to(block, block_size)
  @candidates.clear()
  @bits.clear()
  @mark_candidates(block, reach, layout, found)
  for at, edit marked in @marks {
    while marked != 0 {
      @candidates.push(u32(at * 64 + masks.first_set_bit(marked)))
      marked = masks.clear_first_set_bit(marked)
    }
  }

  // A pair that needs a word beyond the themes to be similar is among those already found.
  rarest = if layout.first_long < all.size {
    u32.max_value()
  } else {
    layout.themes[block].last()?.word else 0
  }

  if not @candidates.is_empty() { @compare(own, all, rarest, reach.threshold) }

  @pairs.clear()
  found.add_block_to(block, edit @pairs)
  for lane, column in own {
    // A sentence with no keywords resembles nothing, not even itself.
    if not all[column].is_empty() { @pairs.push(Pair { row: u32(lane), column }) }
  }

  @pairs.sort_by_int(pair => pair.column)
  @merge()
  List.filled_by(own.size.ceil_div(lanes.width), set => @stripe_of(set))
}

fn Builder.mark_candidates(edit self, block: Int, reach: Reach, layout: Blocks, found: Pairs) {
  for theme in layout.themes[block] {
    @mark(found.columns_with(theme.word, reach.partner(theme.level)))
  }

  has_long_row = layout.first_long < min((block + 1) * block_size, layout.columns.size)
  @mark(if has_long_row { layout.columns[..] } else { layout.columns[layout.first_long..] })
}

fn Builder.mark(edit self, columns: [u32]) {
  for column in columns { @marks[column / 64] |= u64(1) << (column % 64) }
}

simd fn Builder.compare(edit self, own: [u32], all: [[Term]], rarest: u32, threshold: u32) {
  for lane, column in own {
    terms = all[column]
    @lanes.put(lane, terms[..terms.partition_point(term => term.word <= rarest)])
  }

  for at, column in @candidates {
    if @candidates.get(at + 8) is some(ahead) { all.prefetch(ahead) }
    if @candidates.get(at + 4) is some(ahead) { vectors.prefetch(all, ahead) }
    @bits.push(@lanes.matches(all[column], threshold, rarest))
  }

  @lanes.clear()
}

fn Builder.merge(edit self) {
  @columns.clear()
  @merged.clear()
  var next = 0
  for pair in @pairs {
    while next < @candidates.size and @candidates[next] <= pair.column {
      @columns.push(@candidates[next])
      @merged.push(@bits[next])
      next += 1
    }

    if @columns.last() != pair.column {
      @columns.push(pair.column)
      @merged.push([0; stripes_per_block])
    }

    lane = pair.row % block_size
    @merged[@merged.size - 1][lane / 64] |= u64(1) << (lane % 64)
  }

  @columns.extend(@candidates[next..])
  @merged.extend(@bits[next..])
}

fn Builder.stripe_of(edit self, set: Int) -> Stripe {
  @stripe.columns.grow_to(@columns.size, 0)
  @stripe.bits.grow_to(@columns.size, [0; 4])
  var size = 0
  for at, column in @columns {
    bits = @merged[at][set]
    @stripe.columns[size] = column
    @stripe.bits[size] = [
      u16.wrap(bits),
      u16.wrap(bits >> 16),
      u16.wrap(bits >> 32),
      u16(bits >> 48),
    ]
    size += Int(bits != 0)
  }

  Stripe { columns: copy @stripe.columns[..size], bits: copy @stripe.bits[..size] }
}
