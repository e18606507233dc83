// Goes through the words, and finds the similar pairs that no block's themes would lead to.
import masks
import parallel
import ./blocks { Blocks, block_size }
import ./lanes { Lanes }
import ./reach { Level, Reach, each_level, level_at, levels }
import ./vectors { Term }

pub data Pair { row: u32, column: u32 }

// The columns that have a word, from the highest level there to the lowest.
pub data Listing {
  columns: List<u32> = [],
  ends: [u32; levels + 1] = [0; levels + 1],  // How many have each level or a higher one.
}

// What was found for a range of words. The pairs are in order of their rows' blocks.
type Share { pairs: List<Pair>, starts: List<u32>, listings: List<(u32, Listing)> }

pub type Pairs { shares: List<Share>, listings: Map<u32, Listing> }

// Some may be listed twice, and a row isn't paired with its own column.
pub fn Pairs.of(all: [[Term]], vocabulary: Size, reach: Reach, layout: Blocks) -> Pairs {
  part_size = all.size.ceil_div(4)
  indexes = parallel.filled_by(4, part => {
    Index.of(
      all,
      min(part * part_size, all.size),
      min((part + 1) * part_size, all.size),
      vocabulary,
      reach,
    )
  })

  var is_theme = List.filled(reach.common_words(), false)
  for themes in layout.themes {
    for theme in themes { is_theme[theme.word] = true }
  }

  share_count = min(all.size.ceil_div(1024), 32)
  var shares = parallel.filled_by(share_count, first => {
    var search = Search { lanes: Lanes.new<1>(vocabulary) }
    var word = first
    while word < vocabulary {
      search.gather(u32(word), indexes, all, layout, is_theme.get(word) else false)
      search.compare(reach)
      word += share_count
    }

    search.finish(layout.themes.size)
  })

  var listings = Map<u32, Listing>()
  for edit share in shares {
    for (word, listing) in take share.listings.take() { listings[word] = listing }
  }

  Pairs { shares, listings }
}

pub fn Pairs.add_block_to(self, block: Int, edit found: List<Pair>) {
  for share in @shares {
    found.extend(share.pairs[share.starts[block]..share.starts[block + 1]])
  }
}

// Returns the columns that have a theme's word, and at least this level there.
pub fn Pairs.columns_with(self, word: u32, level: Int) -> [u32] {
  listing = @listings.get(word) else panic("each theme's word has a listing")
  listing.columns[..listing.ends[level]]
}

// For each word, the columns of a range that have it, at a level that can be similar to any.
type Index { starts: List<Size>, columns: List<u32> }

fn Index.of(all: [[Term]], first: Int, end: Int, vocabulary: Size, reach: Reach) -> Index {
  lowest = reach.partner(levels - 1)
  var starts = List.filled(vocabulary + 2, Size(0))
  for column in first..end {
    vectors.prefetch(all, column + 8)
    each_level(all[column], vocabulary, (term, level) => {
      starts[Int(term.word) + 2] += Int(level >= lowest)
    })
  }

  for at in 2..starts.size { starts[at] += starts[at - 1] }

  // What's too low goes to a spare place at the end, which saves a branch.
  spare = starts[vocabulary + 1]
  var columns = List.filled(spare + 1, u32(0))
  for column in first..end {
    vectors.prefetch(all, column + 8)
    each_level(all[column], vocabulary, (term, level) => {
      edit next = starts[Int(term.word) + 1]
      is_listed = Int(level >= lowest)
      columns[spare - (spare - next) * is_listed] = u32(column)
      next += is_listed
    })
  }

  Index { starts, columns }
}

// A vector that has the word in hand. Its terms up to that word are `start..end` of the search's.
data Entry { column: u32, row: u32, start: Size, end: Size, level: Level, is_covered: Bool }

type Search {
  lanes: Lanes<1>,
  columns: List<u32> = [],
  terms: List<Term> = [],
  unsorted: List<Entry> = [],

  // First come the entries whose blocks don't have the word as a theme, and then the covered ones,
  // each from the highest level to the lowest.
  entries: List<Entry> = [],
  uncovered: Size = 0,
  pairs: List<Pair> = [],
  listings: List<(u32, Listing)> = [],
}

fn Search.gather(
  edit self,
  word: u32,
  indexes: [Index],
  all: [[Term]],
  layout: Blocks,
  is_theme: Bool,
) {
  @columns.clear()
  for index in indexes {
    @columns.extend(index.columns[index.starts[word]..index.starts[Int(word) + 1]])
  }

  @uncovered = 0
  if @columns.size < 2 and not is_theme { return }
  for column in @columns.first_items(16) { all.prefetch(column) }
  for column in @columns.first_items(8) { vectors.prefetch(all, column) }

  @terms.clear()
  @unsorted.clear()
  var places = [u32(0); 2 * levels + 1]
  for at, column in @columns {
    if @columns.get(at + 16) is some(ahead) { all.prefetch(ahead) }
    if @columns.get(at + 8) is some(ahead) { vectors.prefetch(all, ahead) }
    start = @terms.size
    var squared_length = 0
    for term in all[column] {
      @terms.push(term)
      squared_length += Int(term.weight) * term.weight
      if term.word == word { break }
    }

    row = layout.rows[column]
    is_covered = is_theme and layout.themes[row / block_size].any(theme => theme.word == word)
    entry = Entry {
      column,
      row,
      start,
      end: @terms.size,
      level: level_at(squared_length),
      is_covered,
    }

    @unsorted.push(entry)
    places[entry.rank() + 1] += 1
  }

  for at in 1..places.size { places[at] += places[at - 1] }
  @uncovered = places[levels]
  @entries.grow_to(@unsorted.size, @unsorted.first() else return)
  @entries.truncate(@unsorted.size)
  for entry in @unsorted {
    edit place = places[entry.rank()]
    @entries[place] = entry
    place += 1
  }

  if is_theme { @listings.push((word, Listing.of(@unsorted))) }
}

inline fn Entry.rank(self) -> Int { Int(@is_covered) * levels + levels - 1 - @level }

fn Listing.of(entries: [Entry]) -> Listing {
  var ends = [u32(0); levels + 1]
  for entry in entries { ends[entry.level] += 1 }
  for level in reverse 0..levels { ends[level] += ends[level + 1] }

  var columns = List.filled(entries.size, u32(0)), next = copy ends
  for entry in entries {
    edit place = next[Int(entry.level) + 1]
    columns[place] = entry.column
    place += 1
  }

  Listing { columns, ends }
}

// Compares the uncovered entries, 64 at a time, with those that are high enough to be similar.
simd fn Search.compare(edit self, reach: Reach) {
  for first in 0..@uncovered by lanes.width {
    own = @entries[first..min(first + lanes.width, @uncovered)]
    lowest = reach.partner(own[0].level)
    has_covered = @entries.get(@uncovered) is some(highest) and highest.level >= lowest
    if own[0].level < lowest and not has_covered { break }
    for lane, entry in own { @lanes.put(lane, @terms[entry.start..entry.end]) }

    // Two uncovered entries are compared once, and that pairs each with the other.
    for at in first + 1..@uncovered {
      other = @entries[at]
      if other.level < lowest { break }
      var bits = @lanes.matches(@terms[other.start..other.end], reach.threshold)[0]
      if at - first < lanes.width { bits &= (u64(1) << (at - first)) - 1 }
      while bits != 0 {
        entry = own[masks.first_set_bit(bits)]
        @pairs.push(Pair { row: entry.row, column: other.column })
        @pairs.push(Pair { row: other.row, column: entry.column })
        bits = masks.clear_first_set_bit(bits)
      }
    }

    for other in @entries[@uncovered..] {
      if other.level < lowest { break }
      var bits = @lanes.matches(@terms[other.start..other.end], reach.threshold)[0]
      while bits != 0 {
        @pairs.push(Pair { row: own[masks.first_set_bit(bits)].row, column: other.column })
        bits = masks.clear_first_set_bit(bits)
      }
    }

    @lanes.clear()
  }
}

fn Search.finish(take self, block_count: Size) -> Share {
  var starts = List.filled(block_count + 2, u32(0))
  for pair in @pairs { starts[pair.row / block_size + 2] += 1 }
  for at in 2..starts.size { starts[at] += starts[at - 1] }

  var pairs = List.filled(@pairs.size, Pair { row: 0, column: 0 })
  for pair in @pairs {
    edit next = starts[pair.row / block_size + 1]
    pairs[next] = pair
    next += 1
  }

  Share { pairs, starts, listings: take @listings }
}
