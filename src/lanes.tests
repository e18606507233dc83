import ./samples { random_vectors }

test "a lane matches at exactly its similarity, and not just above" (seed: u64, lane: u8) {
  all = random_vectors(seed, 12)
  var held = Lanes.new<4>(all.words.size)
  for one in 0..all.count() {
    held.put(lane, all.at(one))
    for other in 0..all.count() {
      score = u32(vectors.similarity(all.at(one), all.at(other)))
      var only = [u64(0); 4]
      if score < vectors.identical_score { expect held.matches(all.at(other), score + 1) == only }
      only[lane / 64] = u64(1) << (lane % 64)
      if score > 0 { expect held.matches(all.at(other), score) == only }
    }

    held.clear()
  }
}

test "a match that doesn't need the last word isn't new" {
  all = samples.vectors_of(["lid leak bag", "lid leak", "lid bag"])
  var held = Lanes.new<1>(all.words.size)
  for lane in 0..3 { held.put(lane, all.at(lane)) }
  least = vectors.score_of(0.5)
  expect held.matches(all.at(0), least) == [0b111]
  expect held.new_matches(all.at(0), least) == [0b100]
}
