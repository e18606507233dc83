// Goes through the words, and finds the similar pairs that no block's themes would lead to.
import masks
import parallel
import ./blocks { Blocks, block_size }
import ./lanes { Lanes }
import ./reach { Level, Reach, each_level, levels }
import ./vectors { Term }

// A row, by its lane in its block, and another that's similar to it.
pub data Pair { other: u32, lane: u8 }

// The rows that have a word, from the highest level there to the lowest.
type Listing {
  rows: List<u32>,
  ends: [u32; levels + 1],  // How many have each level or a higher one.
}

// What was found for some of the words. The pairs are in order of their blocks.
type Share { pairs: List<Pair>, starts: List<Size>, listings: List<(u32, Listing)> }

pub type Pairs { shares: List<Share>, listings: Map<u32, Listing> }

// Some may be listed twice, and a row isn't paired with itself.
pub fn Pairs.of(layout: Blocks, vocabulary: Size, reach: Reach) -> Pairs {
  block_count = layout.themes.size
  indexes = parallel.filled_by(4, part => {
    Index.of(layout, block_count * part / 4, block_count * (part + 1) / 4, vocabulary, reach)
  })

  share_count = min(block_count.ceil_div(4), 32)
  var shares = parallel.filled_by(share_count, first => {
    var search = Search { lanes: Lanes.new<1>(vocabulary) }, word = first
    while word < vocabulary {
      search.add_word(u32(word), indexes, layout.vectors, reach)
      word += share_count
    }

    search.finish(block_count)
  })

  var listings = Map<u32, Listing>()
  for edit share in shares {
    for (word, listing) in take share.listings.take() { listings[word] = listing }
  }

  Pairs { shares, listings }
}

pub fn Pairs.add_block_to(self, block: Int, edit found: List<Pair>) {
  for share in @shares {
    found.extend(share.pairs[share.starts[block]..share.starts[block + 1]])
  }
}

// Returns the rows that have a theme's word, and at least this level there.
pub fn Pairs.rows_with(self, word: u32, level: Int) -> [u32] {
  listing = @listings.get(word) else panic("each theme's word has a listing")
  listing.rows[..listing.ends[level]]
}

// A row that has a word as the last of its first `size` terms. It's *covered* if its block has the
// word as a theme. Ranks put the covered last, and otherwise go from the highest level to the
// lowest.
data Posting { row: u32, size: u8, rank: u8 }

inline fn rank_of(level: Level, is_covered: Bool) -> u8 {
  u8(Int(is_covered) * levels + levels - 1 - level)
}

inline fn Posting.level(self) -> Level { levels - 1 - @rank % levels }

// For each word, the rows of some blocks that have it, at a level that can be similar to any.
type Index { starts: List<Size>, postings: List<Posting> }

fn Index.of(
  layout: Blocks,
  first_block: Int,
  end_block: Int,
  vocabulary: Size,
  reach: Reach,
) -> Index {
  all = layout.vectors
  lowest = reach.partner(levels - 1)
  var starts = List.filled(vocabulary + 2, Size(0))
  for row in first_block * block_size..min(end_block * block_size, all.size) {
    vectors.prefetch(all, row + 8)
    each_level(all[row], vocabulary, (term, level) => {
      starts[Int(term.word) + 2] += Int(level >= lowest)
    })
  }

  for at in 2..starts.size { starts[at] += starts[at - 1] }

  // What's too low goes to a spare place at the end, which saves a branch.
  spare = starts[vocabulary + 1]
  var postings = List.filled(spare + 1, Posting { row: 0, size: 0, rank: 0 })
  var is_theme = List.filled(vocabulary, false)
  for block in first_block..end_block {
    for theme in layout.themes[block] { is_theme[theme.word] = true }
    for row in block * block_size..min((block + 1) * block_size, all.size) {
      vectors.prefetch(all, row + 8)
      var size: u8 = 0
      each_level(all[row], vocabulary, (term, level) => {
        size += 1
        edit next = starts[Int(term.word) + 1]
        is_listed = Int(level >= lowest)
        rank = rank_of(level, is_theme[term.word])
        postings[spare - (spare - next) * is_listed] = Posting { row: u32(row), size, rank }
        next += is_listed
      })
    }

    for theme in layout.themes[block] { is_theme[theme.word] = false }
  }

  Index { starts, postings }
}

inline fn Index.at(self, word: u32) -> [Posting] {
  @postings[@starts[word]..@starts[Int(word) + 1]]
}

fn Listing.of(ranked: [Posting]) -> Listing {
  var ends = [u32(0); levels + 1]
  for posting in ranked { ends[posting.level()] += 1 }
  for level in reverse 0..levels { ends[level] += ends[level + 1] }

  var rows = List.filled(ranked.size, u32(0)), next = copy ends
  for posting in ranked {
    edit place = next[Int(posting.level()) + 1]
    rows[place] = posting.row
    place += 1
  }

  Listing { rows, ends }
}

data Match { row: u32, other: u32 }

type Search {
  lanes: Lanes<1>,
  ranked: List<Posting> = [],  // Those of the word in hand.
  matches: List<Match> = [],
  listings: List<(u32, Listing)> = [],
}

simd fn Search.add_word(edit self, word: u32, indexes: [Index], all: [[Term]], reach: Reach) {
  var places = [u32(0); 2 * levels + 1]
  for index in indexes {
    for posting in index.at(word) {
      places[Int(posting.rank) + 1] += 1
      all.prefetch(posting.row)
    }
  }

  for at in 1..places.size { places[at] += places[at - 1] }
  (uncovered, count) = (Int(places[levels]), Int(places[2 * levels]))
  if count < 2 { return }
  @ranked.grow_to(count, Posting { row: 0, size: 0, rank: 0 })
  @ranked.truncate(count)
  for index in indexes {
    for posting in index.at(word) {
      edit place = places[posting.rank]
      @ranked[place] = posting
      place += 1
    }
  }

  if uncovered < count { @listings.push((word, Listing.of(@ranked))) }
  prefixes = @ranked.map(posting => {
    terms = all[posting.row][..posting.size]
    terms.prefetch(0)
    terms.prefetch(terms.size - 1)
    terms
  })

  // Compares the uncovered, 64 at a time, with those that are high enough to be similar.
  for first in 0..uncovered by lanes.width {
    own = @ranked[first..min(first + lanes.width, uncovered)]
    lowest = reach.partner(own[0].level())
    has_covered = @ranked.get(uncovered) is some(highest) and highest.level() >= lowest
    if own[0].level() < lowest and not has_covered { break }
    for lane in 0..own.size { @lanes.put(lane, prefixes[first + lane]) }

    // Two uncovered rows are compared once, and that pairs each with the other.
    for at in first + 1..uncovered {
      other = @ranked[at]
      if other.level() < lowest { break }
      var bits = @lanes.matches(prefixes[at], reach.threshold)[0]
      if at - first < lanes.width { bits &= (u64(1) << (at - first)) - 1 }
      while bits != 0 {
        row = own[masks.first_set_bit(bits)].row
        @matches.push(Match { row, other: other.row })
        @matches.push(Match { row: other.row, other: row })
        bits = masks.clear_first_set_bit(bits)
      }
    }

    for at in uncovered..count {
      other = @ranked[at]
      if other.level() < lowest { break }
      var bits = @lanes.matches(prefixes[at], reach.threshold)[0]
      while bits != 0 {
        @matches.push(Match { row: own[masks.first_set_bit(bits)].row, other: other.row })
        bits = masks.clear_first_set_bit(bits)
      }
    }

    @lanes.clear()
  }
}

fn Search.finish(take self, block_count: Size) -> Share {
  var starts = List.filled(block_count + 2, Size(0))
  for found in @matches { starts[found.row / block_size + 2] += 1 }
  for at in 2..starts.size { starts[at] += starts[at - 1] }

  var pairs = List.filled(@matches.size, Pair { other: 0, lane: 0 })
  for found in @matches {
    edit next = starts[found.row / block_size + 1]
    pairs[next] = Pair { other: found.other, lane: u8(found.row % block_size) }
    next += 1
  }

  Share { pairs, starts, listings: take @listings }
}
