// Bounds which sentences can be similar, so that most pairs needn't be compared.
//
// Add up two similar vectors' products from the commonest word to the rarest, and the sum reaches
// the threshold at some word that both have. By Cauchy-Schwarz, their lengths up to and including
// that word multiply to the threshold or more. So it's enough to compare, for each word, the
// vectors that have it and are that long by then. Such a length is rounded up to a *level*.
import parallel
import ./vectors { Term, dot, is_ordered, unit_length }

pub const levels = 32
pub type Level = u8 where it < levels

// The table of levels has an entry for each 2^20 of a squared length.
const coarseness = 20

const most_terms = 128

// Rounding adds less than 1 to each weight, so no vector that has levels is longer than this.
const longest = unit_length + most_terms.isqrt() + 1
const step = longest.ceil_div(levels)

const level_of = List.filled_by(((longest * longest) >> coarseness) + 1, at => {
  Level(u8(min(((at + 1) << coarseness).isqrt() / step, levels - 1)))
})

// Two very long vectors have many words in common, and would be compared again at each. So they
// have no levels, and are simply compared with all the others.
pub inline fn is_long(terms: [Term]) -> Bool { terms.size > most_terms }

pub type Reach { pub readonly threshold: u32, partners: [u8; levels], rivals: List<[u32; levels]> }
  claim every level, partner in @partners { partner * (level + 1) * step * step < @threshold }

// `common_words` is how many words, from the commonest, to count rivals for.
pub fn Reach.of(all: [[Term]], common_words: Size, threshold: u32) -> Reach {
  require threshold > 0
  claim result.threshold == threshold

  var partners = [u8(0); levels]
  for level, edit partner in partners {
    partner = u8(min(Int(threshold).ceil_div((level + 1) * step * step) - 1, levels))
  }

  var reach = Reach { threshold, partners, rivals: [] }
  reach.rivals = reach.count_rivals(all, common_words)
  reach
}

pub inline fn level_at(squared_length: Int) -> Level {
  claim squared_length <= top_of(result) * top_of(result)

  prove every at, level in level_of { (at + 1) << coarseness <= top_of(level) * top_of(level) }
  level_of[squared_length >> coarseness]
}

// The greatest length that a level stands for.
spec fn top_of(level: Int) -> Int { (level + 1) * step }

// The bound never rules out a similar pair. `a` and `b` are two vectors up to some word, at which
// their products have reached the threshold.
pub proof fn keeps_similar_pairs(reach: Reach, a: [Term], b: [Term]) {
  require is_ordered(a), is_ordered(b), dot(a, b) >= reach.threshold
  require vectors.squared_length(a) <= Int.max_value(), vectors.squared_length(b) <= Int.max_value()
  claim if level_at(vectors.squared_length(a)) returns own
      and level_at(vectors.squared_length(b)) returns other {
    other >= reach.partner(own)
  }

  if level_at(vectors.squared_length(a)) returns own
      and level_at(vectors.squared_length(b)) returns other {
    vectors.dot_is_bounded(a, b, top_of(own), top_of(other))
  }
}

// Returns the lowest level that can be similar to this one, or `levels` if none can.
pub inline fn Reach.partner(self, level: Level) -> Int { @partners[level] }

pub fn Reach.common_words(self) -> Size { @rivals.size }

// Returns about how many *rivals* a vector has at a common word: those that it's compared with
// there.
pub inline fn Reach.rivals_at(self, word: u32, level: Level) -> u32 { @rivals[word][level] }

// Calls `visit` with each of the vector's words below `end`, and its level there.
pub inline fn each_level(terms: [Term], end: Int, visit: fn(Term, Level)) {
  if is_long(terms) { return }
  var squared_length = 0
  for term in terms {
    if term.word >= end { break }
    squared_length += Int(term.weight) * term.weight
    visit(term, level_at(squared_length))
  }
}

fn Reach.count_rivals(self, all: [[Term]], common_words: Size) -> List<[u32; levels]> {
  // These counts only guide the layout, so a sample of a long list will do.
  spacing = 1 + all.size / 50_000
  counts = parallel.fold(
    all.size / spacing,
    4,
    List.filled(common_words, [u32(0); levels]),
    (edit found, at) => {
      vectors.prefetch(all, (at + 8) * spacing)
      each_level(all[at * spacing], common_words, (term, level) => {
        found[term.word][level] += u32(spacing)
      })
    },
    (edit found, take later) => {
      for word, edit row in found {
        for level in 0..levels { row[level] += later[word][level] }
      }
    },
  )

  counts.map(row => {
    var at_least = [u32(0); levels + 1]
    for level in reverse 0..levels { at_least[level] = at_least[level + 1] + row[level] }
    var rivals = [u32(0); levels]
    for level, partner in @partners { rivals[level] = at_least[partner] }
    rivals
  })
}
