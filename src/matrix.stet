// The similarity matrix, which has a bit for each pair of sentences: whether they're similar.
//
// Ten thousand reviews make billions of pairs, so it's kept small in three ways. Sentences with the
// same vector share one row and column. Rows are stored in stripes of 64, which leave out the
// columns where no bit is set. And rows that are alike share a stripe, so most columns are left
// out.
import parallel
import ./blocks { Blocks, block_size, stripes_per_block }
import ./columns { Columns }
import ./lanes { Lanes }
import ./pairs { Pair, Pairs }
import ./reach { Reach }
import ./stripes { Column, Stripe }
import ./vectors { Term, Vectors }

pub type Matrix {
  pub readonly rows: List<u32>,  // Each sentence's.
  stripes: List<Stripe>,
}

// A word that fewer sentences have is too rare to be worth ordering rows by.
const least_common = 200

// Compares these sentences, which it knows by their positions in the list. Two are similar if their
// similarity is at least `threshold`.
pub fn Matrix.of(all: Vectors, sentences: [u32], threshold: u32) -> Matrix {
  require 0 < threshold <= vectors.identical_score

  Columns { vectors: distinct, of_sentences } = take Columns.of(all, sentences)
  common_words = all.words.partition_point(word => word.sentences >= least_common)
  reach = Reach.of(distinct, common_words, threshold)
  layout = Blocks.of(distinct, reach)
  found = Pairs.of(layout, all.words.size, reach)

  block_count = layout.themes.size
  share_size = max(block_count.ceil_div(64), 4)
  shares = parallel.filled_by(block_count.ceil_div(share_size), at => {
    var builder = Builder.new(all.words.size, layout.columns.size)
    var built = List<Stripe>()
    for block in at * share_size..min((at + 1) * share_size, block_count) {
      built.append(builder.build(block, reach, layout, found))
    }

    built
  })

  var stripes = List<Stripe>()
  for built in take shares { stripes.append(built) }
  stripes.push(:dense([], []))  // So there's a spare row, even if the last stripe is full.
  var row_of = List.filled(layout.columns.size, u32(0))
  for row, column in layout.columns { row_of[column] = u32(row) }
  Matrix { rows: parallel.map(of_sentences, column => row_of[column]), stripes }
}

// There are some spare rows at the end, which no sentence has.
pub fn Matrix.row_count(self) -> Int { @stripes.size * lanes.width }

// Takes a value for each row, which is 0 for the spare ones. Gives each the total over those that
// are similar to it.
pub fn Matrix.multiply(self, values: [F64], edit totals: [F64]) {
  require values.size == @row_count(), totals.size == @row_count()

  totals.parallel_chunks(lanes.width, (first, edit part) => {
    if @stripes.get(first / lanes.width + 1) is some(next) { next.prefetch() }
    @stripes[first / lanes.width].multiply(values, edit part)
  })
}

// A set of columns, which can tell each one's place among them without sorting. Each is known by
// the row that has its vector. That puts alike columns side by side, where a stripe shares their
// bits.
type Marks { bits: List<u64>, before: List<u32> }

// Returns true if it's new.
inline fn Marks.add(edit self, column: u32) -> Bool {
  edit bits = @bits[column / 64]
  is_new = ((bits >> (column % 64)) & 1) == 0
  bits |= u64(1) << (column % 64)
  is_new
}

// Call this between the last `add` and the first `place`.
inline fn Marks.count(edit self) -> Size {
  var total = 0
  for at, bits in @bits {
    @before[at] = u32(total)
    total += bits.count_ones()
  }

  total
}

inline fn Marks.place(self, column: u32) -> Int {
  @before[column / 64] + (@bits[column / 64] & ((u64(1) << (column % 64)) - 1)).count_ones()
}

type Builder {
  lanes: Lanes<stripes_per_block>,
  marks: Marks,
  candidates: List<u32> = [],
  pairs: List<Pair> = [],

  // For each marked column, in order, its row and its bits in each stripe.
  rows: List<u32> = [],
  bits: List<[u64; stripes_per_block]> = [],
  columns: List<Column> = [],
}

fn Builder.new(vocabulary: Size, column_count: Size) -> Builder {
  size = column_count.ceil_div(64)
  Builder {
    lanes: Lanes.new<stripes_per_block>(vocabulary),
    marks: Marks { bits: List.filled(size, u64(0)), before: List.filled(size, u32(0)) },
  }
}

simd fn Builder.build(
  edit self,
  block: Int,
  reach: Reach,
  layout: Blocks,
  found: Pairs,
) -> List<Stripe> {
  first = block * block_size
  own = layout.vectors.chunk_up_to(block, block_size)
  @marks.bits.fill(0)
  @candidates.clear()
  for theme in layout.themes[block] {
    @add_candidates(found.rows_with(theme.word, reach.partner(theme.level)))
  }

  has_long_row = layout.first_long < first + own.size
  start = if has_long_row { 0 } else { layout.first_long }
  @add_candidates(List.filled_by(layout.columns.size - start, at => u32(start + at)))

  @pairs.clear()
  found.add_block_to(block, edit @pairs)
  for lane, terms in own {
    // A sentence with no keywords resembles nothing, not even itself.
    if not terms.is_empty() {
      @pairs.push(Pair { other: u32(first + lane), lane: u8(lane) })
    }
  }

  for pair in @pairs { _ = @marks.add(pair.other) }
  count = @marks.count()
  @rows.grow_to(count, 0)
  @bits.clear()
  @bits.grow_to(count, [0; stripes_per_block])
  if not @candidates.is_empty() { @compare(block, layout, reach.threshold) }
  for pair in @pairs {
    place = @marks.place(pair.other)
    @rows[place] = pair.other
    @bits[place][pair.lane / 64] |= u64(1) << (pair.lane % 64)
  }

  List.filled_by(own.size.ceil_div(lanes.width), set => @stripe_of(set, u32(layout.columns.size)))
}

simd fn Builder.add_candidates(edit self, rows: [u32]) {
  var size = @candidates.size
  @candidates.grow_by(rows.size, 0)
  for row in rows {
    @candidates[size] = row
    size += Int(@marks.add(row))
  }

  @candidates.truncate(size)
}

simd fn Builder.compare(edit self, block: Int, layout: Blocks, threshold: u32) {
  all = layout.vectors

  // A pair that needs a word beyond the themes to be similar is among those already found.
  rarest = if layout.first_long < all.size {
    u32.max_value()
  } else {
    layout.themes[block].last()?.word else 0
  }

  own = all.chunk_up_to(block, block_size)
  for lane, terms in own {
    vectors.prefetch(own, lane + 8)
    @lanes.put(lane, terms[..terms.partition_point(term => term.word <= rarest)])
  }

  for at, row in @candidates {
    if @candidates.get(at + 16) is some(ahead) { all.prefetch(ahead) }
    if @candidates.get(at + 8) is some(ahead) { vectors.prefetch(all, ahead) }
    place = @marks.place(row)
    @rows[place] = row
    @bits[place] = @lanes.matches(all[row], threshold, rarest)
  }

  @lanes.clear()
}

simd fn Builder.stripe_of(edit self, set: Int, spare_row: u32) -> Stripe {
  @columns.grow_to(@bits.size, Column.of(0, 0))
  rows = @rows[..@bits.size]
  edit columns = @columns[..@bits.size]
  var size = 0
  for at, bits in @bits {
    columns[size] = Column.of(rows[at], bits[set])
    size += Int(bits[set] != 0)
  }

  Stripe.of(@columns[..size], spare_row)
}
