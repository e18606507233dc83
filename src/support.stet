// Counts the reviewers who said something similar to each quote.
part proofs/support

import parallel
import ./corpus { Corpus }
import ./lanes
import ./panel { Panel }
import ./vectors

// A reviewer is known by a u32.
pub const possible_reviewers = 1 << 32

// How many other reviewers wrote a similar sentence on the same side. This asks once about each
// reviewer, so none can count twice.
pub spec fn supporters(all: Corpus, quoted: Int, threshold: Int) -> Int {
  range_list(0, possible_reviewers).count(reviewer => supports(all, reviewer, quoted, threshold))
}

spec fn supports(all: Corpus, reviewer: Int, quoted: Int, threshold: Int) -> Bool {
  0 <= quoted < all.excerpts.size
    and reviewer != all.reviews.reviewers[all.excerpts[quoted].review]
    and has_echoed(all, reviewer, quoted, threshold, 0, all.excerpts.size)
}

// The reviewer wrote one of the sentences `first..end` that echoes the quote.
spec fn has_echoed(
  all: Corpus,
  reviewer: Int,
  quoted: Int,
  threshold: Int,
  first: Int,
  end: Int,
) -> Bool {
  any other in first..end {
    is_echo(all, other, quoted, threshold)
      and all.reviews.reviewers[all.excerpts[other].review] == reviewer
  }
}

// The other sentence is on the quote's side, and is similar to it.
spec fn is_echo(all: Corpus, other: Int, quoted: Int, threshold: Int) -> Bool {
  0 <= other < all.excerpts.size
    and 0 <= quoted < all.excerpts.size
    and all.reviews.sides[all.excerpts[other].review]
      == all.reviews.sides[all.excerpts[quoted].review]
    and all.score(quoted, other) >= threshold
}

pub fn count(all: Corpus, quotes: [u32], threshold: u32) -> List<Size> {
  require 0 < threshold <= vectors.identical_score
  claim result.size == quotes.size
  claim every at, quoted in quotes { result[at] == supporters(all, quoted, threshold) }

  var counts = List<Size>()
  while counts.size < quotes.size {
    counts.append(count_together(all, quotes[counts.size..].first_items(lanes.width), threshold))
  }

  counts
}

// Gives each quote a lane, and so a bit in every mask here.
fn count_together(all: Corpus, quotes: [u32], threshold: u32) -> List<Size> {
  proved require 0 < threshold <= vectors.identical_score and quotes.size <= lanes.width
  claim result.size == quotes.size
  claim every lane, quoted in quotes { result[lane] == supporters(all, quoted, threshold) }

  var supported = echoes_by_reviewer(all, quotes, threshold)
  spec echoed = supported
  for lane, quoted in quotes {
    invariant every k, each in quotes {
      every reviewer, bits in supported {
        has_bit(bits, k)
          == (has_bit(echoed[reviewer], k)
            and not (k < lane and reviewer == all.reviews.reviewers[all.excerpts[each].review]))
      }
    }

    supported[all.reviewer(quoted)] &= ~(u64(1) << lane)
  }

  prove every lane, quoted in quotes {
    supporters(all, quoted, threshold) == supported.count(bits => has_bit(bits, lane))
  } by {
    counts_agree(all, quoted, threshold, supported, lane)
  }

  List.filled_by(quotes.size, lane => count_bit(supported, lane))
}

const part_size = 4096

// `praise` has a bit for each of the quotes that's praise.
data Group { quotes: [u32], held: Panel, praise: u64 }

// Returns a mask for each reviewer, of the quotes that they've echoed or written.
fn echoes_by_reviewer(all: Corpus, quotes: [u32], threshold: u32) -> List<u64> {
  proved require 0 < threshold <= vectors.identical_score and quotes.size <= lanes.width
  claim result.size <= possible_reviewers
  claim every quoted in quotes { quoted < all.excerpts.size }
  claim marks_echoes(result, all, quotes, threshold, all.excerpts.size)

  var held = Panel.new(all.vectors.words.size), praise: u64 = 0
  for lane, quoted in quotes {
    invariant has_quotes(held, praise, all, quotes[..lane])
    invariant every k in lane..lanes.width { not has_bit(praise, k) }

    held.add(all.vectors.at(quoted))
    if all.side(quoted) == :praise { praise |= u64(1) << lane }
  }

  group = Group { quotes, held, praise }
  echoes = parallel.filled_by(all.excerpts.size.ceil_div(part_size), at => {
    end = min(part_size * (at + 1), all.excerpts.size)
    find_echoes(all, part_size * at, end, group, threshold)
  })

  var echoed = List.filled(Int(all.reviews.reviewers.max() else 0) + 1, u64(0))
  for at, several in echoes {
    invariant marks_echoes(echoed, all, quotes, threshold, min(part_size * at, all.excerpts.size))

    mark(edit echoed, several)
  }

  echoed
}

data Echo { reviewer: u32, quotes: u64 }

inline fn mark(edit echoed: [u64], echoes: [Echo]) {
  claim every lane in 0..lanes.width {
    every reviewer in 0..possible_reviewers {
      is_marked(echoed, reviewer, lane)
        == (is_marked(old echoed, reviewer, lane) or is_listed(echoes, reviewer, lane))
    }
  }

  for at, echo in echoes {
    invariant every lane in 0..lanes.width {
      every reviewer in 0..possible_reviewers {
        is_marked(echoed, reviewer, lane)
          == (is_marked(old echoed, reviewer, lane) or is_listed(echoes[..at], reviewer, lane))
      }
    }

    echoed[echo.reviewer] |= echo.quotes
  }
}

simd fn find_echoes(all: Corpus, first: Int, end: Int, group: Group, threshold: u32) -> List<Echo> {
  proved require has_quotes(group.held, group.praise, all, group.quotes)
  claim lists_echoes(result, all, group.quotes, threshold, first, end)

  var echoes = List.filled(end - first, Echo { reviewer: 0, quotes: 0 }), size = 0
  for at in first..end {
    // What's kept is the echoes so far. An empty one is written too, and then written over.
    invariant lists_echoes(echoes[..size], all, group.quotes, threshold, first, at)

    own_side = if all.side(u32(at)) == :praise { group.praise } else { ~group.praise }
    quotes = own_side & group.held.matches(all.vectors.at(at), threshold)
    echo = Echo { reviewer: all.reviewer(u32(at)), quotes }

    proof one_more_sentence(echoes[..size], echo, all, group.quotes, threshold, first, at)
    echoes[size] = echo
    size += Int(quotes != 0)
  }

  copy echoes[..size]
}

simd fn count_bit(all: [u64], lane: Int) -> Size {
  require 0 <= lane < 64
  claim result == all.count(bits => has_bit(bits, lane))

  var total: u64 = 0
  for bits in all { total = total +% ((bits >> lane) & 1) }
  Size(total)
}
