// Counts the reviewers who said something similar to each quote.

import parallel
import ./corpus { Corpus }
import ./lanes { Lanes }
import ./vectors

// The other reviewers who wrote a similar sentence on the same side.
pub spec fn supporters(all: Corpus, quoted: u32, threshold: u32) -> Set<u32> {
  var found = Set<u32>()
  for at in 0..all.excerpts.size {
    other = u32(at)
    if all.side(other) != all.side(quoted) or all.reviewer(other) == all.reviewer(quoted) {
      continue
    }

    if all.score(quoted, other) >= threshold { found.add(all.reviewer(other)) }
  }

  found
}

pub fn count(all: Corpus, quotes: [u32], threshold: u32) -> List<Size> {
  require 0 < threshold <= vectors.identical_score
  tested claim result == quotes.map(quoted => supporters(all, quoted, threshold).size)

  quotes.chunks(lanes.width).list().flat_map(several => count_together(all, several, threshold))
}

// Gives each quote a lane, and so a bit in every mask here.
fn count_together(all: Corpus, quotes: [u32], threshold: u32) -> List<Size> {
  var held = Lanes.new<1>(all.vectors.words.size), praise: u64 = 0
  for lane, quoted in quotes {
    held.put(lane, all.vectors.at(quoted))
    if all.side(quoted) == :praise { praise |= u64(1) << lane }
  }

  echoes = parallel.filled_by(all.excerpts.size.ceil_div(4096), at => {
    find_echoes(all, 4096 * at, min(4096 * (at + 1), all.excerpts.size), held, praise, threshold)
  })

  var supported = List.filled(Int(all.reviews.reviewers.max() else 0) + 1, u64(0))
  for several in echoes {
    for echo in several { supported[echo.reviewer] |= echo.quotes }
  }

  for lane, quoted in quotes { supported[all.reviewer(quoted)] &= ~(u64(1) << lane) }
  List.filled_by(quotes.size, lane => count_bit(supported, lane))
}

data Echo { reviewer: u32, quotes: u64 }

simd fn find_echoes(
  all: Corpus,
  first: Int,
  end: Int,
  held: Lanes<1>,
  praise: u64,
  threshold: u32,
) -> List<Echo> {
  var echoes = List.filled(end - first, Echo { reviewer: 0, quotes: 0 }), size = 0
  for at in first..end {
    own_side = if all.side(u32(at)) == :praise { praise } else { ~praise }
    quotes = own_side & held.matches(all.vectors.at(at), threshold)[0]
    echoes[size] = Echo { reviewer: all.reviewer(u32(at)), quotes }
    size += Int(quotes != 0)
  }

  copy echoes[..size]
}

simd fn count_bit(all: [u64], lane: Int) -> Size {
  require 0 <= lane < 64

  var total: u64 = 0
  for bits in all { total = total +% ((bits >> lane) & 1) }
  Size(total)
}
