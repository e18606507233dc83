// Goes through the words, and finds the similar pairs that no block's themes would lead to.
import masks
import parallel
import ./blocks { Blocks, block_size }
import ./lanes { Lanes }
import ./reach { Level, Reach, each_level, levels }
import ./vectors { Term }

// A row, by its lane in its block, and another that's similar to it.
pub data Pair { other: u32, lane: u8 }

// The rows that have a word, from the highest level there to the lowest.
type Listing {
  rows: List<u32>,
  ends: [u32; levels + 1],  // How many have each level or a higher one.
}

// What was found for some of the words. The pairs are in order of their blocks.
type Share { pairs: List<Pair>, starts: List<Size>, listings: List<(u32, Listing)> }

pub type Pairs { shares: List<Share>, listings: Map<u32, Listing> }

// A few may be listed twice, and a row isn't paired with itself.
pub fn Pairs.of(layout: Blocks, vocabulary: Size, reach: Reach) -> Pairs {
  block_count = layout.themes.size
  indexes = parallel.filled_by(4, part => {
    Index.of(layout, block_count * part / 4, block_count * (part + 1) / 4, vocabulary, reach)
  })

  bounds = share_bounds(indexes, vocabulary)
  var shares = parallel.filled_by(bounds.size - 1, at => {
    Share.of(bounds[at], bounds[at + 1], indexes, layout, vocabulary, reach)
  })

  var listings = Map<u32, Listing>()
  for edit share in shares {
    for (word, listing) in take share.listings.take() { listings[word] = listing }
  }

  Pairs { shares, listings }
}

// Cuts the words into runs that have about the same number of postings.
fn share_bounds(indexes: [Index], vocabulary: Size) -> List<Size> {
  total = indexes.sum(index => index.postings.size)
  var bounds: List<Size> = [0], done = 0
  for word in 1..vocabulary {
    before = indexes.sum(index => index.starts[word])
    if before - done > max(total / 48, 4096) {
      bounds.push(word)
      done = before
    }
  }

  bounds.push(vocabulary)
  bounds
}

pub fn Pairs.add_block_to(self, block: Int, edit found: List<Pair>) {
  for share in @shares {
    found.extend(share.pairs[share.starts[block]..share.starts[block + 1]])
  }
}

// Returns the rows that have a theme's word, and at least this level there.
pub fn Pairs.rows_with(self, word: u32, level: Int) -> [u32] {
  listing = @listings.get(word) else panic("each theme's word has a listing")
  listing.rows[..listing.ends[level]]
}

// A row that has a word as the last of its first `size` terms. It's *covered* if its block has the
// word as a theme. Ranks put the covered last, and otherwise go from the highest level to the
// lowest.
data Posting { row: u32, size: u8, rank: u8 }

inline fn rank_of(level: Level, is_covered: Bool) -> u8 {
  u8(Int(is_covered) * levels + levels - 1 - level)
}

inline fn Posting.level(self) -> Level { levels - 1 - @rank % levels }

// For each word, the rows of some blocks that have it, at a level that can be similar to any.
type Index { starts: List<Size>, postings: List<Posting> }

fn Index.of(
  layout: Blocks,
  first_block: Int,
  end_block: Int,
  vocabulary: Size,
  reach: Reach,
) -> Index {
  all = layout.vectors
  lowest = reach.partner(levels - 1)
  var starts = List.filled(vocabulary + 2, Size(0))
  for row in first_block * block_size..min(end_block * block_size, all.size) {
    vectors.prefetch(all, row + 8)
    each_level(all[row], vocabulary, (term, level) => {
      starts[Int(term.word) + 2] += Int(level >= lowest)
    })
  }

  for at in 2..starts.size { starts[at] += starts[at - 1] }

  // What's too low goes to a spare place at the end, which saves a branch.
  spare = starts[vocabulary + 1]
  var postings = List.filled(spare + 1, Posting { row: 0, size: 0, rank: 0 })
  var is_theme = List.filled(vocabulary, false)
  for block in first_block..end_block {
    for theme in layout.themes[block] { is_theme[theme.word] = true }
    for row in block * block_size..min((block + 1) * block_size, all.size) {
      vectors.prefetch(all, row + 8)
      var size: u8 = 0
      each_level(all[row], vocabulary, (term, level) => {
        size += 1
        edit next = starts[Int(term.word) + 1]
        is_listed = Int(level >= lowest)
        rank = rank_of(level, is_theme[term.word])
        postings[spare - (spare - next) * is_listed] = Posting { row: u32(row), size, rank }
        next += is_listed
      })
    }

    for theme in layout.themes[block] { is_theme[theme.word] = false }
  }

  Index { starts, postings }
}

inline fn Index.at(self, word: Int) -> [Posting] { @postings[@starts[word]..@starts[word + 1]] }

fn Listing.of(ranked: [Posting]) -> Listing {
  var ends = [u32(0); levels + 1]
  for posting in ranked { ends[posting.level()] += 1 }
  for level in reverse 0..levels { ends[level] += ends[level + 1] }

  var rows = List.filled(ranked.size, u32(0)), next = copy ends
  for posting in ranked {
    edit place = next[Int(posting.level()) + 1]
    rows[place] = posting.row
    place += 1
  }

  Listing { rows, ends }
}

data Match { row: u32, other: u32 }

// A word's postings are `start..end` of a list, in order of rank, and are covered from `covered`
// on.
data Run { start: Size, covered: Size, end: Size }

fn Share.of(
  first_word: Size,
  end_word: Size,
  indexes: [Index],
  layout: Blocks,
  vocabulary: Size,
  reach: Reach,
) -> Share {
  count = indexes.sum(index => index.starts[end_word] - index.starts[first_word])
  var ranked = List.filled(count, Posting { row: 0, size: 0, rank: 0 })
  var runs = List<Run>(), listings = List<(u32, Listing)>()
  for word in first_word..end_word {
    run = rank_postings(word, indexes, runs.last()?.end else 0, edit ranked)
    if run.covered < run.end {
      listings.push((u32(word), Listing.of(ranked[run.start..run.end])))
    }

    runs.push(run)
  }

  var search = Search { lanes: Lanes.new<1>(vocabulary) }
  for run in runs { search.compare(run, ranked, layout.vectors, reach) }

  var starts = List.filled(layout.themes.size + 2, Size(0))
  for found in search.matches { starts[found.row / block_size + 2] += 1 }
  for at in 2..starts.size { starts[at] += starts[at - 1] }

  var pairs = List.filled(search.matches.size, Pair { other: 0, lane: 0 })
  for found in search.matches {
    edit next = starts[found.row / block_size + 1]
    pairs[next] = Pair { other: found.other, lane: u8(found.row % block_size) }
    next += 1
  }

  Share { pairs, starts, listings }
}

// Sorts the word's postings into `ranked`, from `start` on.
fn rank_postings(word: Int, indexes: [Index], start: Size, edit ranked: [Posting]) -> Run {
  var places = [u32(0); 2 * levels + 1]
  for index in indexes {
    for posting in index.at(word) { places[Int(posting.rank) + 1] += 1 }
  }

  var total: u32 = 0
  for edit place in places {
    total += place
    place = total
  }

  run = Run { start, covered: start + places[levels], end: start + total }
  for index in indexes {
    for posting in index.at(word) {
      edit place = places[posting.rank]
      ranked[start + place] = posting
      place += 1
    }
  }

  run
}

type Search { lanes: Lanes<1>, matches: List<Match> = [] }

// Compares the uncovered rows, 64 at a time, with those that are high enough to be similar. A pair
// that's similar without this word is left to the commoner word that made it so.
simd fn Search.compare(edit self, run: Run, ranked: [Posting], all: [[Term]], reach: Reach) {
  for first in run.start..run.covered by lanes.width {
    own = ranked[first..min(first + lanes.width, run.covered)]
    lowest = reach.partner(own[0].level())
    has_covered = run.covered < run.end and ranked[run.covered].level() >= lowest
    if (own.size == 1 or own[0].level() < lowest) and not has_covered { break }
    for lane, posting in own {
      prefetch(ranked, first + lane, all)
      @lanes.put(lane, all[posting.row][..posting.size])
    }

    // Two uncovered rows are compared once, and that pairs each with the other.
    for at in first + 1..run.covered {
      other = ranked[at]
      if other.level() < lowest { break }
      if first == run.start and at >= first + lanes.width { prefetch(ranked, at, all) }
      var bits = @lanes.new_matches(all[other.row][..other.size], reach.threshold)[0]
      if at - first < lanes.width { bits &= (u64(1) << (at - first)) - 1 }
      while bits != 0 {
        row = own[masks.first_set_bit(bits)].row
        @matches.push(Match { row, other: other.row })
        @matches.push(Match { row: other.row, other: row })
        bits = masks.clear_first_set_bit(bits)
      }
    }

    for at in run.covered..run.end {
      other = ranked[at]
      if other.level() < lowest { break }
      if first == run.start { prefetch(ranked, at, all) }
      var bits = @lanes.new_matches(all[other.row][..other.size], reach.threshold)[0]
      while bits != 0 {
        @matches.push(Match { row: own[masks.first_set_bit(bits)].row, other: other.row })
        bits = masks.clear_first_set_bit(bits)
      }
    }

    @lanes.clear()
  }
}

inline fn prefetch(ranked: [Posting], at: Int, all: [[Term]]) {
  if at + 24 < ranked.size {
    all.prefetch(ranked[at + 24].row)
    vectors.prefetch(all, ranked[at + 12].row)
  }
}
