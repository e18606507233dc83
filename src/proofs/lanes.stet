// Lemmas about the sums in lanes.
part of lanes

spec fn Lanes.top_half<n>(self, set: Int, k: Int, term: Term) -> Int {
  claim result >= 0

  @doubled(set, k, term.word) * term.weight / (2 * unit)
}

spec fn Lanes.top_halves<n>(self, set: Int, k: Int, terms: [Term]) -> Int {
  claim result >= 0

  terms.sum(term => @top_half(set, k, term))
}

spec fn Lanes.are_sums_of<n>(self, sums: [[u16; width]; n], terms: [Term]) -> Bool {
  every set in 0..n {
    every k in 0..width {
      sums[set][k] == min(@top_halves(set, k, terms), u16.max_value())
    }
  }
}

proof fn halving_loses_little<n>(held: Lanes<n>, terms: [Term]) {
  claim every set in 0..n {
    every k in 0..width {
      0
        <= held.product(set, k, terms) - 2 * unit * held.top_halves(set, k, terms)
        <= (2 * unit - 1) * terms.size
    }
  }

  if terms.size > 0 { halving_loses_little(held, terms[..terms.size - 1]) }
}
