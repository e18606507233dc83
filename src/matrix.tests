import ./samples { every_sentence, random_vectors, vectors_of }

// Returns the sentences that are similar to this one, in no particular order.
fn Matrix.similar_to(self, sentence: Size) -> List<Size> {
  row = @row_of[sentence]
  stripe = @stripes[row / lanes]
  var found = List<Size>()
  for at, bits in stripe.bits {
    if ((bits >> (row % lanes)) & 1) == 1 { found.extend(@sentences_of[stripe.columns[at]]) }
  }

  found
}

// The plain version, which compares one pair at a time.
fn plain_similar_to(all: Vectors, sentence: Size, threshold: u32) -> List<Size> {
  var found = List<Size>()
  for other in 0..all.count() {
    if vectors.similarity(all.at(sentence), all.at(other)) >= threshold { found.push(other) }
  }

  found
}

fn agrees_with_plain_version(all: Vectors, threshold: u32) -> Bool {
  matrix = Matrix.of(all, every_sentence(all), threshold)
  values = List.filled_by(all.count(), at => F32(at + 1))  // Whole numbers add up in any order.
  totals = matrix.times(values)
  for sentence in 0..all.count() {
    expected = plain_similar_to(all, sentence, threshold)
    if matrix.similar_to(sentence).sorted() != expected { return false }
    if totals[sentence] != expected.sum(other => values[other]) { return false }
  }

  true
}

test "the matrix agrees with the plain version" (seed: u64, count: u8, least: vectors.Fraction) {
  threshold = max(vectors.score_of(least), 1)
  expect agrees_with_plain_version(random_vectors(seed, count % 32), threshold)
}

test "they agree at the edges of stripes" {
  all = random_vectors(7, each(0, 1, 63, 64, 65, 128, 129, 400))
  threshold = each(1, vectors.score_of(0.4), vectors.score_of(1))
  expect agrees_with_plain_version(all, threshold)

  // No two of these share a row.
  chain = List.filled_by(all.count(), at => ["w{at}", "w{at + 1}"].map(word => word))
  expect agrees_with_plain_version(samples.weigh(chain), threshold)
}

test "a pair that's exactly at the threshold is similar" {
  all = vectors_of(["lid leak", "lid crack"])
  score = u32(vectors.similarity(all.at(0), all.at(1)))
  expect Matrix.of(all, every_sentence(all), score).similar_to(0).sorted() == [0, 1]
  expect Matrix.of(all, every_sentence(all), score + 1).similar_to(0) == [0]
}

test "a very long sentence doesn't overflow a lane" {
  long = List.filled_by(100_000, at => "w{at}")
  expect agrees_with_plain_version(samples.weigh([long, copy long[1..]]), vectors.score_of(0.99))
}
