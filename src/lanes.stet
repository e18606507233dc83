// Compares one vector with many at once, by holding each of those in a SIMD lane.
//
// Lanes have 16 bits, so they add up only the top half of each product. That decides nearly every
// pair, and the few that it leaves in doubt are added up again in full.
import masks
import ./vectors { Term }

pub const width = 64

// Weights are doubled to fill 16 bits, so the top half of a product counts in these units.
const unit = (1 << 16) / 4

// Holds `n` sets of 64 vectors. `weights[slots[word]]` has that word's doubled weight in each of
// them, and slot 0 is for the words that none of them has.
pub type Lanes<n> {
  slots: List<u32>,
  words: List<u32>,
  weights: List<[[u16; width]; n]>,
  used: u32,
}

pub fn Lanes.new<n>(vocabulary: Size) -> Lanes<n> {
  Lanes { slots: List.filled(vocabulary, u32(0)), words: [0], weights: [[[0; width]; n]], used: 1 }
}

pub inline fn Lanes.put<n>(edit self, lane: Int, terms: [Term]) {
  require 0 <= lane < n * width

  if @used + terms.size > @words.size {
    @words.grow_to(@used + terms.size, 0)
    @weights.grow_to(@used + terms.size, [[0; width]; n])
  }

  // Whether a word is new can't be predicted, so this has no branch.
  var used = @used
  for term in terms {
    known = @slots[term.word]
    is_new = u32(Int(known == 0))
    slot = known | (used * is_new)
    @words[used] = term.word
    used += is_new
    @slots[term.word] = slot
    @weights[slot][lane / width][lane % width] = 2 * term.weight
  }

  @used = used
}

pub inline fn Lanes.clear<n>(edit self) {
  for word in @words[1..@used] { @slots[word] = 0 }
  for edit sets in @weights[1..@used] {
    for set in 0..n {
      for k in 0..width { sets[set][k] = 0 }
    }
  }

  @used = 1
}

// Returns a bit for each lane: whether its dot product with `terms` is at least `least`. Words
// after `rarest` are left out.
pub inline fn Lanes.matches<n>(
  self,
  terms: [Term],
  least: u32,
  rarest: u32 = u32.max_value(),
) -> [u64; n] {
  var sums = [[u16(0); width]; n]
  for term in terms {
    if term.word > rarest { break }
    @add_products(term, edit sums)
  }

  @decide(sums, terms, least, rarest)
}

// Like `matches`, but leaves out the lanes that clearly match even without the last term.
pub inline fn Lanes.new_matches<n>(self, terms: [Term], least: u32) -> [u64; n] {
  var sums = [[u16(0); width]; n], already = [u64(0); n]
  for term in terms[..terms.size - 1] { @add_products(term, edit sums) }
  enough = units(least)
  for set in 0..n {
    already[set] = masks.bitmask_x64(k => sums[set][k] >= enough)
  }

  @add_products(terms[terms.size - 1], edit sums)
  var bits = @decide(sums, terms, least, u32.max_value())
  for set in 0..n { bits[set] &= ~already[set] }
  bits
}

inline fn units(score: u32) -> u16 { u16(Int(score).ceil_div(unit)) }

inline fn Lanes.add_products<n>(self, term: Term, edit sums: [[u16; width]; n]) {
  weights = @weights[@slots[term.word]]
  weight = u32(2 * term.weight)
  for set in 0..n {
    // It takes millions of terms to wrap, and with so many, every lane is in doubt.
    for k in 0..width {
      sums[set][k] = sums[set][k] +% u16((u32(weights[set][k]) * weight) >> 16)
    }
  }
}

inline fn Lanes.decide<n>(
  self,
  sums: [[u16; width]; n],
  terms: [Term],
  least: u32,
  rarest: u32,
) -> [u64; n] {
  require 0 < least <= vectors.identical_score

  // Each term has lost less than a unit.
  enough = units(least)
  nearly = u16(max(enough - terms.size, 0))
  var bits = [u64(0); n], doubts = [u64(0); n], any_doubt: u64 = 0
  for set in 0..n {
    bits[set] = masks.bitmask_x64(k => sums[set][k] >= enough)
    doubts[set] = masks.bitmask_x64(k => sums[set][k] >= nearly) ^ bits[set]
    any_doubt |= doubts[set]
  }

  if any_doubt != 0 {
    for set in 0..n {
      if doubts[set] != 0 {
        bits[set] |= @exact_matches(set, doubts[set], terms, least, rarest)
      }
    }
  }

  bits
}

fn Lanes.exact_matches<n>(
  self,
  set: Int,
  doubts: u64,
  terms: [Term],
  least: u32,
  rarest: u32,
) -> u64 {
  var bits: u64 = 0, rest = doubts
  while rest != 0 {
    lane = masks.first_set_bit(rest)
    rest = masks.clear_first_set_bit(rest)
    var doubled = 0
    for term in terms {
      if term.word > rarest { break }
      doubled += Int(@weights[@slots[term.word]][set][lane]) * term.weight
    }

    bits |= u64(Int(doubled >= 2 * Int(least))) << lane
  }

  bits
}
