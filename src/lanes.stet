// Compares one vector with many at once, by holding each of those in a SIMD lane.
import masks
import ./vectors { Term }

pub const width = 64

// Holds `n` sets of 64 vectors. `weights[slots[word]]` has that word's weight in each of them, and
// slot 0 is for the words that none of them has.
pub type Lanes<n> {
  slots: List<u32>,
  words: List<u32>,
  weights: List<[[u32; width]; n]>,
  used: Size,
}

pub fn Lanes.new<n>(vocabulary: Size) -> Lanes<n> {
  Lanes { slots: List.filled(vocabulary, u32(0)), words: [0], weights: [[[0; width]; n]], used: 1 }
}

pub inline fn Lanes.put<n>(edit self, lane: Int, terms: [Term]) {
  if @used + terms.size > @words.size {
    @words.grow_to(@used + terms.size, 0)
    @weights.grow_to(@used + terms.size, [[0; width]; n])
  }

  // Whether a word is new can't be predicted, so this has no branch.
  var used = @used
  for term in terms {
    known = @slots[term.word]
    slot = known | (u32(used) * u32(Int(known == 0)))
    @words[used] = term.word
    used += Int(known == 0)
    @slots[term.word] = slot
    @weights[slot][lane / width][lane % width] = term.weight
  }

  @used = used
}

pub inline fn Lanes.clear<n>(edit self) {
  for slot in 1..@used {
    @slots[@words[slot]] = 0
    @weights[slot] = [[0; width]; n]
  }

  @used = 1
}

// Returns a bit for each lane: whether its dot product with `terms` is at least `least`.
pub inline fn Lanes.matches<n>(
  self,
  terms: [Term],
  least: u32,
  rarest: u32 = u32.max_value(),
) -> [u64; n] {
  var sums = [[u32(0); width]; n]
  for term in terms {
    if term.word > rarest { break }
    weights = @weights[@slots[term.word]]
    for set in 0..n {
      // This never wraps, given a vector's length. The operators only spare it the guards.
      for k in 0..width {
        sums[set][k] = sums[set][k] +% weights[set][k] *% u32(term.weight)
      }
    }
  }

  var bits = [u64(0); n]
  for set in 0..n { bits[set] = masks.bitmask_x64(k => sums[set][k] >= least) }
  bits
}
