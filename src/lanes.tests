import ./samples { random_vectors }

test "a lane matches at exactly its similarity, and not just above" (seed: u64, lane: u8) {
  all = random_vectors(seed, 12)
  var held = Lanes.new<4>(all.words.size)
  for one in 0..all.count() {
    held.put(lane, all.at(one))
    for other in 0..all.count() {
      score = u32(vectors.similarity(all.at(one), all.at(other)))
      var only = [u64(0); 4]
      if score < vectors.identical_score { expect held.matches(all.at(other), score + 1) == only }
      only[lane / 64] = u64(1) << (lane % 64)
      if score > 0 { expect held.matches(all.at(other), score) == only }
    }

    held.clear()
  }
}

test "a match that doesn't need the last word isn't new" {
  all = samples.vectors_of(["lid leak bag", "lid leak", "lid bag"])
  var held = Lanes.new<1>(all.words.size)
  for lane in 0..3 { held.put(lane, all.at(lane)) }
  least = vectors.score_of(0.5)
  expect held.matches(all.at(0), least) == [0b111]
  expect held.new_matches(all.at(0), least) == [0b100]
}

fn vector_of(size: Size, weight: u16) -> List<Term> {
  List.filled_by(size, word => Term { word: u32(word), weight })
}

// Puts `a` in the last lane, and tries `b` at exactly their similarity and just above it.
fn is_decided_exactly(a: [Term], b: [Term]) -> Bool {
  var held = Lanes.new<1>(max(a.size, b.size))
  held.put(63, a)
  score = u32(vectors.similarity(a, b))
  held.matches(b, score) == [1 << 63]
    and (score == vectors.identical_score or held.matches(b, score + 1) == [0])
}

// 127 * 129 is 1 short of a unit, so each term loses all that it can. 128 * 128 loses nothing.
test "halving loses no pair at the threshold, however much each term loses" {
  size = each(1, 2, 128, 129, 5000, 54_931, 54_932, 54_933, 54_936, 70_000)
  (a, b) = each((127, 129), (128, 128), (1, 1))
  expect is_decided_exactly(vector_of(size, u16(a)), vector_of(size, u16(b)))
}

test "nor does it among sentences of any length" (size: u16, left_out: u8) {
  words = List.filled_by(1 + size % 3000, at => "w{at}")
  all = samples.weigh([words, copy words[left_out % words.size..]])
  expect is_decided_exactly(all.at(0), all.at(1)) and is_decided_exactly(all.at(1), all.at(0))
}

test "a match that needs the last word is new, even by the least amount" {
  size = each(2, 128, 129)
  (a, b) = each((127, 129), (128, 128), (2651, 2651))
  var held = Lanes.new<1>(size)
  held.put(0, vector_of(size, u16(a)))
  without_last = u32((size - 1) * a * b)
  expect held.new_matches(vector_of(size, u16(b)), without_last + 1) == [1]
}

// No two sentences have weights like these, but the lanes don't rely on that.
test "a sum that's too large for its lane still matches" {
  heavy = vector_of(each(2, 3, 6), u16(vectors.unit_length))
  expect is_decided_exactly(heavy, heavy)
}
