import ./samples

// The lengths at which a level or an entry of its table ends, and those next to them.
fn edges() -> List<Int> {
  ends = List.filled_by(levels, level => (level + 1) * step)
    + [longest]
    + List.filled_by(levels, level => (((level * step).pow(2) >> coarseness) << coarseness).isqrt())
  ends.flat_map(end => [end - 1, end, end + 1]).filter(length => 0 < length <= longest)
}

// Two vectors that point the same way have a similarity of just their lengths' product.
test "the bound keeps a pair that's exactly at the threshold, at the edge of every level" {
  lengths = edges()
  for a in lengths {
    for b in lengths.filter(length => a * length <= vectors.identical_score) {
      expect level_at(b * b) >= Reach.of([], 0, u32(a * b)).partner(level_at(a * a))
    }
  }
}

test "the bound does rule out a pair that's well below the threshold" {
  reach = Reach.of([], 0, vectors.score_of(0.35))
  expect level_at(15_000 * 15_000) < reach.partner(level_at(15_000 * 15_000))
  expect reach.partner(level_at(5000 * 5000)) == levels
}

test "a vector's rounded weights stay within the levels, up to the most terms" {
  size = each(1..=most_terms)
  all = samples.weigh([List.filled_by(size, at => "w{at}")])
  var found = List<Level>()
  each_level(all.at(0), size, (_, level) => found.push(level))
  expect found.size == size and found.is_sorted() and found.last() == levels - 1
}
