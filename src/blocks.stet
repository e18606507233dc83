// Orders the matrix's rows so that those side by side are alike, and cuts them into blocks.
//
// Any order gives the same answers. A good one makes the matrix small and quick to build.
import parallel
import ./lanes
import ./numbering { Groups }
import ./reach { Level, Reach, each_level, is_long }
import ./vectors { Term }

pub const stripes_per_block = 4
pub const block_size = stripes_per_block * lanes.width

// A word is worth comparing a whole block by, if it keeps about this many of its lanes busy.
const least_lanes = 16

// A word with fewer rivals makes too few pairs for that, unless the block's rows resemble each
// other.
const many_rivals = 1200

// A word that many of a block's rows have, and the highest level that one of them has there.
pub data Theme { word: u32, level: Level }

pub data Blocks {
  vectors: List<[Term]>,
  columns: List<u32>,  // The column that has each row's vector.
  themes: List<List<Theme>>,
  first_long: Size,  // The rows from here on have long vectors.
}

pub fn Blocks.of(take all: List<[Term]>, reach: Reach) -> Blocks {
  leads = parallel.filled_by(all.size, at => {
    vectors.prefetch(all, at + 8)
    lead_word(all[at], reach)
  })

  by_lead = Groups.of(leads, reach.common_words() + 2)
  var columns = by_lead.members
  bounds = by_lead.starts[..=reach.common_words()].map(start => Int(start))
  parallel.parts(edit columns, bounds, (lead, edit run) => {
    if run.size > block_size { sort_run(edit run, all, lead, reach) }
  })

  ordered = parallel.map(columns, column => all[column])
  themes = parallel.filled_by(columns.size.ceil_div(block_size), at => {
    themes_of(ordered.chunk_up_to(at, block_size), reach)
  })

  Blocks { vectors: ordered, columns, themes, first_long: by_lead.starts[reach.common_words() + 1] }
}

// Returns the common word at which the vector has most rivals, or else the number after the last.
// A long vector gets the number after that.
inline fn lead_word(terms: [Term], reach: Reach) -> u32 {
  if is_long(terms) { return u32(reach.common_words() + 1) }
  var best = u64(reach.common_words())
  each_level(terms, reach.common_words(), (term, level) => {
    best = max(best, (u64(reach.rivals_at(term.word, level)) << 32) | u64(term.word))
  })

  u32.wrap(best)
}

// Sorts vectors that have the same lead word by which of its usual companions they have, and then
// by its weight, which tells how much of them is other words.
fn sort_run(edit run: [u32], all: [[Term]], lead: Int, reach: Reach) {
  var shares = List.filled(reach.common_words(), 0)
  sample = run.first_items(256)
  for column in sample {
    for term in all[column] {
      if edit shares.get(term.word) is some(share) { share += Int(term.weight) * term.weight }
    }
  }

  var companions = List<Int>()
  for word, share in shares {
    if share * 40 > sample.size * vectors.identical_score { companions.push(word) }
  }

  companions.sort_by(word => shares[word])
  var bits = List.filled(shares.size + 1, u16(0))
  for at, word in companions.last_items(16) { bits[word] = u16(1 << at) }

  var keys = List.filled(run.size, u64(0))
  for at, column in run {
    if run.get(at + 16) is some(ahead) { all.prefetch(ahead) }
    if run.get(at + 8) is some(ahead) { vectors.prefetch(all, ahead) }
    var has: u16 = 0, weight: u16 = 0
    for term in all[column] {
      has |= bits[min(Int(term.word), shares.size)]
      weight |= term.weight * u16(Int(term.word == lead))
    }

    keys[at] = (u64(has) << 47) | (u64(weight) << 32) | u64(column)
  }

  keys.sort_by_int(key => Int(key >> 38))
  for at, key in keys { run[at] = u32.wrap(key) }
}

data Demand { rivals: Int = 0, level: Level = 0 }

fn themes_of(all: [[Term]], reach: Reach) -> List<Theme> {
  var demands = List.filled(reach.common_words(), Demand {})
  for at, terms in all {
    vectors.prefetch(all, at + 8)
    each_level(terms, demands.size, (term, level) => {
      edit demand = demands[term.word]
      demand = Demand {
        rivals: demand.rivals + reach.rivals_at(term.word, level),
        level: max(demand.level, level),
      }
    })
  }

  is_alike = are_alike(all, reach.threshold)
  var themes = List<Theme>()
  for word, demand in demands {
    rivals = reach.rivals_at(u32(word), demand.level)
    if demand.rivals > least_lanes * Int(rivals) and (is_alike or rivals >= many_rivals) {
      themes.push(Theme { word: u32(word), level: demand.level })
    }
  }

  themes
}

// Tries a sample of the pairs.
fn are_alike(all: [[Term]], threshold: u32) -> Bool {
  var similar = 0
  for at in 8..all.size by 8 {
    similar += Int(vectors.similarity(all[at - 8], all[at]) >= threshold)
  }

  similar >= 8
}
