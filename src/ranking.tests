import ./plain
import ./samples { every_sentence, random_keywords, random_vectors, vectors_of }

const threshold = vectors.score_of(0.3)

// Ranks the sentences in the order given. Each has the reviewer at its own position.
fn scores_in_order(all: Vectors, order: [u32], reviewers: [u32], least: u32) -> List<F32> {
  importance(Matrix.of(all, order, least), votes(all, order, reviewers, least))
}

fn scores_of(all: Vectors, reviewers: [u32], least: u32 = threshold) -> List<F32> {
  scores_in_order(all, every_sentence(all), reviewers, least)
}

fn rank(sentences: [Str], reviewers: [u32]) -> List<F32> {
  scores_of(vectors_of(sentences), reviewers)
}

expect rank([], []).is_empty()
expect rank(["", ""], [0, 1]) == [0.5, 0.5]

test "what more people say ranks higher" {
  scores = rank(["green", "leak", "leak", "hot", "hot", "hot"], [0, 1, 2, 3, 4, 5])
  expect scores[0] < scores[1] < scores[3]
}

test "of two sentences with one neighbor each, the one with the important neighbor wins" {
  scores = rank(["tea", "tea hot", "hot", "hot", "hot", "lid", "lid"], [0, 1, 2, 3, 4, 5, 6])
  expect scores[0] > scores[5]
}

test "one person who repeats a thing doesn't outrank two who agree" {
  scores = rank(["hot", "hot", "scam", "scam", "scam", "total scam"], [0, 1, 2, 2, 2, 2])
  expect scores[2..].all(score => score < scores[0])
}

test "what one person says ranks alike, however often and in however many wordings" {
  (times, wordings) = (each(2, 3, 6, 7, 10, 11, 49, 100, 333), each(1, 3, 333))
  repeated = List.filled_by(
    times,
    at => ["a", "b", "c", "d", "e", "f", "g", "h", "w{at % wordings}"].map(word => "{word}"),
  )
  others: List<List<Text>> = [["hot"], ["lid"], ["lid"], ["lid"]]
  all = samples.weigh(others + repeated)
  reviewers = List.filled_by(all.count(), at => u32(min(at, others.size)))
  scores = scores_of(all, reviewers, vectors.score_of(0.01))
  expect scores[others.size..].all(score => score == scores[0])
}

// So two sentences that are alike in all but their place have a tie.
test "no score depends on the order of the sentences" (seed: u64, count: u8) {
  all = random_vectors(seed, count % 64)
  [forward, backward] = [every_sentence(all), every_sentence(all).reversed()].map(order => {
    scores_in_order(all, order, order.map(sentence => sentence % 3), threshold)
  }) else panic("there are two orders")

  expect forward == backward.reversed()
}

test "the scores settle where the definition says" (seed: u64, count: u8) {
  all = random_vectors(seed, count % 24)
  positions = List.filled_by(all.count(), at => at)
  reviewers = positions.map(at => u32(at % 5))
  scores = scores_of(all, reviewers)
  neighbors = positions.map(one => {
    positions.filter(at => vectors.similarity(all.at(one), all.at(at)) >= threshold)
  })

  received = neighbors.map(others => others.sum(other => {
    scores[other] / F32(neighbors[other].count(at => reviewers[at] == reviewers[other]))
  }))

  for at, amount in received {
    expected = if amount == 0.0 { 0.5 } else { 0.5 + 0.5 * amount / (try received.max()) }
    expect (scores[at] - expected).abs() < 0.0001
  }
}

fn matches_plain_version(keywords: [List<Text>], people: Int, least: u32) -> Bool {
  all = samples.weigh(keywords)
  reviewers = List.filled_by(keywords.size, at => u32(at % people))
  scores_of(all, reviewers, least)
    == plain.importance(plain.weigh(keywords), reviewers.map(reviewer => Size(reviewer)), least)
}

test "the scores are exactly the plain version's" (seed: u64, count: u8, least: vectors.Fraction) {
  expect matches_plain_version(
    random_keywords(seed, count % 32),
    5,
    max(vectors.score_of(least), 1),
  )
}

test "they are when there are several stripes, and one reviewer or many" {
  expect matches_plain_version(random_keywords(3, 300), each(1, 3, 100), threshold)
}

test "they are where whole blocks reword a theme" {
  set_time_limit(120s)
  expect matches_plain_version(samples.themed_keywords(5, 700), 200, threshold)
}

test "a prolific reviewer's votes are the same by a matrix as pair by pair" {
  all = random_vectors(9, 300)
  reviewers = List.filled_by(300, at => u32(at.trailing_zeros() % 7))
  expect votes(all, every_sentence(all), reviewers, threshold, most: each(0, 40))
    == votes(all, every_sentence(all), reviewers, threshold)
}
