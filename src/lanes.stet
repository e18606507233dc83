// Compares one vector with many at once, by holding each of those in a SIMD lane.
//
// Lanes have 16 bits, so they add up only the top half of each product. That decides nearly every
// pair, and the few that it leaves in doubt are added up again in full.
part proofs/lanes

import masks
import ./vectors { Term, dot, is_ordered, weight_in }

pub const width = 64

// Weights are doubled to fill 16 bits, so the top half of a product counts in these units.
const unit = (1 << 16) / 4

// Holds `n` sets of 64 vectors. `weights[slots[word]]` has that word's doubled weight in each of
// them, and slot 0 is for the words that none of them has.
pub type Lanes<n> {
  slots: List<u32>,
  words: List<u32>,
  weights: List<[[u16; width]; n]>,
  used: u32,
}
  claim is_tidy(@slots, @words, @weights, @used)

// Each word that's held has a slot of its own, and the other slots have no weights.
spec fn is_tidy<n>(slots: [u32], words: [u32], weights: [[[u16; width]; n]], used: Int) -> Bool {
  1 <= used <= words.size
    and words.size == weights.size
    and (every word, slot in slots { slot < used and (slot == 0 or words[slot] == word) })
    and every slot in 0..weights.size {
      if slot == 0 or slot >= used {
        every set in 0..n {
          every k in 0..width { weights[slot][set][k] == 0 }
        }
      }
    }
}

// What lane `k` of a set has for a word.
pub spec fn Lanes.doubled<n>(self, set: Int, k: Int, word: Int) -> Int {
  claim result >= 0

  if 0 <= set < n and 0 <= k < width and 0 <= word < @slots.size {
    @weights[@slots[word]][set][k]
  } else {
    0
  }
}

// Lane `k` of the set has just this vector.
pub spec fn Lanes.holds<n>(self, set: Int, k: Int, terms: [Term]) -> Bool {
  every word: u32 { @doubled(set, k, word) == 2 * weight_in(terms, word) }
}

pub spec fn Lanes.is_empty<n>(self) -> Bool {
  every set in 0..n {
    every k in 0..width { @holds(set, k, []) }
  }
}

pub fn Lanes.new<n>(vocabulary: Size) -> Lanes<n> {
  claim result.is_empty()

  Lanes { slots: List.filled(vocabulary, u32(0)), words: [0], weights: [[[0; width]; n]], used: 1 }
}

pub inline fn Lanes.put<n>(edit self, lane: Int, terms: [Term]) {
  require 0 <= lane < n * width
  claim if (old self).holds(lane / width, lane % width, []) and is_ordered(terms) {
    @holds(lane / width, lane % width, terms)
  }

  // The other lanes are left alone.
  claim every set in 0..n {
    every k in 0..width {
      set * width + k == lane
        or every word: u32 { @doubled(set, k, word) == (old self).doubled(set, k, word) }
    }
  }

  if @used + terms.size > @words.size {
    @words.grow_to(@used + terms.size, 0)
    @weights.grow_to(@used + terms.size, [[0; width]; n])
  }

  // Whether a word is new can't be predicted, so this has no branch.
  var used = @used
  for at, term in terms {
    invariant is_tidy(@slots, @words, @weights, used)
    invariant if (old self).holds(lane / width, lane % width, []) and is_ordered(terms) {
      every word: u32 {
        2 * weight_in(terms[..at], word)
          == if word < @slots.size { @weights[@slots[word]][lane / width][lane % width] } else { 0 }
      }
    }

    known = @slots[term.word]
    is_new = u32(Int(known == 0))
    slot = known | (used * is_new)
    @words[used] = term.word
    used += is_new
    @slots[term.word] = slot
    @weights[slot][lane / width][lane % width] = 2 * term.weight
  }

  @used = used
}

pub inline fn Lanes.clear<n>(edit self) {
  claim @is_empty()

  for word in @words[1..@used] { @slots[word] = 0 }
  for edit sets in @weights[1..@used] {
    for set in 0..n {
      for k in 0..width { sets[set][k] = 0 }
    }
  }

  @used = 1
}

// Twice the dot product of what a lane holds with these terms.
pub spec fn Lanes.product<n>(self, set: Int, k: Int, terms: [Term]) -> Int {
  terms.sum(term => @doubled(set, k, term.word) * term.weight)
}

pub spec fn up_to(terms: [Term], rarest: Int) -> [Term] {
  claim if rarest == u32.max_value() { result == terms }

  terms[..terms.find_where(term => term.word > rarest) else terms.size]
}

// Returns a bit for each lane: whether its dot product with `terms` is at least `least`. Words
// after `rarest` are left out.
pub inline fn Lanes.matches<n>(
  self,
  terms: [Term],
  least: u32,
  rarest: u32 = u32.max_value(),
) -> [u64; n] {
  claim every set in 0..n {
    every k in 0..width {
      has_bit(result[set], k) == (@product(set, k, up_to(terms, rarest)) >= 2 * least)
    }
  }

  var sums = [[u16(0); width]; n]
  for at, term in terms {
    invariant @are_sums_of(sums, terms[..at])

    if term.word > rarest { break }
    @add_products(term, edit sums)
  }

  @decide(sums, terms, least, rarest)
}

// Like `matches`, but leaves out the lanes that clearly match even without the last term.
pub inline fn Lanes.new_matches<n>(self, terms: [Term], least: u32) -> [u64; n] {
  // Each lane that it returns matches, and none is left out that needs the last term.
  claim every set in 0..n {
    every k in 0..width {
      if has_bit(result[set], k) {
        @product(set, k, terms) >= 2 * least
      } else {
        @product(set, k, terms) < 2 * least
          or @product(set, k, terms[..terms.size - 1]) >= 2 * least
      }
    }
  }

  var sums = [[u16(0); width]; n], already = [u64(0); n]
  for at, term in terms[..terms.size - 1] {
    invariant @are_sums_of(sums, terms[..at])

    @add_products(term, edit sums)
  }

  enough = units(least)
  for set in 0..n {
    already[set] = masks.bitmask_x64(k => sums[set][k] >= enough)
  }

  @add_products(terms[terms.size - 1], edit sums)
  var bits = @decide(sums, terms, least, u32.max_value())
  for set in 0..n { bits[set] &= ~already[set] }
  bits
}

inline fn units(score: u32) -> u16 { u16(Int(score).ceil_div(unit)) }

inline fn Lanes.add_products<n>(self, term: Term, edit sums: [[u16; width]; n]) {
  claim every set in 0..n {
    every k in 0..width {
      sums[set][k] == min((old sums)[set][k] + @top_half(set, k, term), u16.max_value())
    }
  }

  weights = @weights[@slots[term.word]]
  weight = u32(2 * term.weight)
  for set in 0..n {
    // A sum that's too large for its lane is above every threshold, and stays so.
    for k in 0..width {
      sums[set][k] = sums[set][k].saturating_add(u16((u32(weights[set][k]) * weight) >> 16))
    }
  }
}

inline fn Lanes.decide<n>(
  self,
  sums: [[u16; width]; n],
  terms: [Term],
  least: u32,
  rarest: u32,
) -> [u64; n] {
  require 0 < least <= vectors.identical_score
  proved require @are_sums_of(sums, up_to(terms, rarest))
  claim every set in 0..n {
    every k in 0..width {
      has_bit(result[set], k) == (@product(set, k, up_to(terms, rarest)) >= 2 * least)
    }
  }

  // Each term has lost less than a unit.
  proof halving_loses_little(self, up_to(terms, rarest))
  enough = units(least)
  nearly = u16(max(enough - terms.size, 0))
  var bits = [u64(0); n], doubts = [u64(0); n], any_doubt: u64 = 0
  for set in 0..n {
    bits[set] = masks.bitmask_x64(k => sums[set][k] >= enough)
    doubts[set] = masks.bitmask_x64(k => sums[set][k] >= nearly) ^ bits[set]
    any_doubt |= doubts[set]
  }

  if any_doubt != 0 {
    for set in 0..n {
      if doubts[set] != 0 {
        bits[set] |= @exact_matches(set, doubts[set], terms, least, rarest)
      }
    }
  }

  bits
}

fn Lanes.exact_matches<n>(
  self,
  set: Int,
  doubts: u64,
  terms: [Term],
  least: u32,
  rarest: u32,
) -> u64 {
  claim every k in 0..width {
    has_bit(result, k)
      == (has_bit(doubts, k) and @product(set, k, up_to(terms, rarest)) >= 2 * least)
  }

  var bits: u64 = 0, rest = doubts
  while rest != 0 {
    invariant every k in 0..width {
      (if has_bit(rest, k) { has_bit(doubts, k) })
        and has_bit(bits, k)
          == (has_bit(doubts, k)
            and not has_bit(rest, k)
            and @product(set, k, up_to(terms, rarest)) >= 2 * least)
    }

    lane = masks.first_set_bit(rest)
    rest = masks.clear_first_set_bit(rest)
    var doubled = 0
    for at, term in terms {
      invariant every i in 0..at { terms[i].word <= rarest }
      invariant doubled == @product(set, lane, terms[..at])

      if term.word > rarest { break }
      doubled += Int(@weights[@slots[term.word]][set][lane]) * term.weight
    }

    bits |= u64(Int(doubled >= 2 * Int(least))) << lane
  }

  bits
}
