import ./samples { every_sentence, random_vectors, vectors_of }

// Returns the sentences that are similar to this one, in order.
fn Matrix.similar_to(self, sentence: Size) -> List<Size> {
  row = @rows[sentence]
  lane = row % 64
  var others = Set<u32>()
  match @stripes[row / 64] {
    :dense(entries, patterns) => {
      var next = 0
      for entry in entries {
        if ((patterns[next - entry.back][lane / 32] >> (lane % 32)) & 1) == 1 {
          others.add(entry.row)
        }

        if entry.back == 0 { next += 1 }
      }
    }
    :sparse(teams, steps) => {
      var done = 0
      for team in teams {
        if team.lanes.find(u8(lane)) is some(place) {
          others.extend(steps[done..done + team.steps].map(rows => rows[place]))
        }

        done += team.steps
      }
    }
  }

  List.filled_by(@rows.size, at => Size(at)).filter(at => others.has(@rows[at]))
}

// The plain version, which compares one pair at a time.
fn plain_similar_to(all: Vectors, sentence: Size, threshold: u32) -> List<Size> {
  var found = List<Size>()
  for other in 0..all.count() {
    if vectors.similarity(all.at(sentence), all.at(other)) >= threshold { found.push(other) }
  }

  found
}

fn agrees_with_plain_version(all: Vectors, threshold: u32) -> Bool {
  matrix = Matrix.of(all, every_sentence(all), threshold)
  values = List.filled_by(all.count(), at => F64(at + 1))  // Whole numbers add up in any order.
  var by_row = List.filled(matrix.row_count(), 0.0)
  var totals = List.filled(matrix.row_count(), 0.0)
  for at, row in matrix.rows { by_row[row] += values[at] }
  matrix.multiply(by_row, edit totals)
  for sentence in 0..all.count() {
    expected = plain_similar_to(all, sentence, threshold)
    if matrix.similar_to(sentence) != expected { return false }
    if totals[matrix.rows[sentence]] != expected.sum(other => values[other]) { return false }
  }

  true
}

test "the matrix agrees with the plain version" (seed: u64, count: u8, least: vectors.Fraction) {
  threshold = max(vectors.score_of(least), 1)
  expect agrees_with_plain_version(random_vectors(seed, count % 32), threshold)
}

test "they agree at the edges of stripes" {
  all = random_vectors(7, each(0, 1, 63, 64, 65, 128, 129, 400))
  threshold = each(1, vectors.score_of(0.4), vectors.score_of(1))
  expect agrees_with_plain_version(all, threshold)

  // No two of these share a row.
  chain = List.filled_by(all.count(), at => ["w{at}", "w{at + 1}"].map(word => word))
  expect agrees_with_plain_version(samples.weigh(chain), threshold)
}

test "a pair that's exactly at the threshold is similar" {
  all = vectors_of(["lid leak", "lid crack"])
  score = u32(vectors.similarity(all.at(0), all.at(1)))
  expect Matrix.of(all, every_sentence(all), score).similar_to(0) == [0, 1]
  expect Matrix.of(all, every_sentence(all), score + 1).similar_to(0) == [0]
}

test "a very long sentence doesn't overflow a lane" {
  long = List.filled_by(100_000, at => "w{at}")
  expect agrees_with_plain_version(samples.weigh([long, copy long[1..]]), vectors.score_of(0.99))
}

test "they agree where whole blocks reword a theme" {
  set_time_limit(120s)
  (count, threshold, needs_theme) = each(
    (900, vectors.score_of(0.1), true),
    (700, vectors.score_of(0.35), true),
    (900, vectors.score_of(0.35), false),
    (900, vectors.score_of(0.8), false),
  )
  all = samples.weigh(samples.themed_keywords(5, count))
  expect agrees_with_plain_version(all, threshold)

  // Unless some block has a theme, this only tests the search by words.
  distinct = Columns.of(all, every_sentence(all)).vectors
  themes = Blocks.of(distinct, Reach.of(distinct, 5, threshold)).themes
  expect not needs_theme or themes.any(own => not own.is_empty())
}

test "they agree where a few sentences are very long" {
  var keywords = samples.themed_keywords(6, 400)
  for at in 0..6 {
    keywords[60 * at].extend(List.filled_by(124 + 2 * at, word => "w{word}"))
  }

  threshold = vectors.score_of(each(0.05, 0.35))
  expect agrees_with_plain_version(samples.weigh(keywords), threshold)
}

// Returns the similarities of some pairs, apart from 0 and 1, spread from the lowest to the
// highest.
fn scores_in(all: Vectors, count: Size) -> List<u32> {
  var found = Set<u32>()
  for a in 0..all.count() {
    for b in max(a - 12, 0)..a { found.add(u32(vectors.similarity(all.at(a), all.at(b)))) }
  }

  scores = found.keys().filter(score => 0 < score < vectors.identical_score).sorted()
  scores.chunks(max(scores.size.ceil_div(count), 1)).map(several => several[several.size - 1])
}

fn agrees_at_thresholds(all: Vectors, count: Size) -> Bool {
  scores_in(all, count).all(score => {
    agrees_with_plain_version(all, score) and agrees_with_plain_version(all, score + 1)
  })
}

test "they agree when the threshold is a pair's own similarity, or just above it" (seed: u64) {
  expect agrees_at_thresholds(random_vectors(seed, 16), 3)
}

// Two of these differ only in their rarest words, so the bound in `reach` has no slack for them.
fn same_but_for_rare_words(shared: Size, count: Size) -> List<List<Text>> {
  List.filled_by(count, at => {
    List.filled_by(shared, word => "w{word}") + List.filled_by(1 + at % 7, word => "{at} {word}")
  })
}

// A sentence counts as long from 129 keywords on.
test "they do for pairs that only just meet the bound, in sentences short and long" {
  all = samples.weigh(same_but_for_rare_words(each(1, 2, 9, 40, 121, 125, 128, 1000), 14))
  expect agrees_at_thresholds(all, 8)
}

test "they do for such pairs in blocks that have themes" {
  set_time_limit(120s)
  shared = each(3, 20)
  all = samples.weigh(same_but_for_rare_words(shared, 300))
  expect agrees_at_thresholds(all, 2)

  threshold = scores_in(all, 2)[0]
  distinct = Columns.of(all, every_sentence(all)).vectors
  expect not Blocks.of(distinct, Reach.of(distinct, shared, threshold)).themes[0].is_empty()
}

// The last one or two are too few to have a theme, and so meet the others in the search by words.
test "they do for rows that are left over from such a block" {
  (shared, left_over) = each((2, 1), (5, 1), (9, 1), (5, 2), (9, 2))
  all = samples.weigh(List.filled_by(block_size + left_over, at => {
    List.filled_by(shared, word => "w{word}") + ["{at}"]
  }))

  score = u32(vectors.similarity(all.at(0), all.at(1)))
  at_score = Matrix.of(all, every_sentence(all), score)
  just_above = Matrix.of(all, every_sentence(all), score + 1)
  for sentence in [0, all.count() - 2, all.count() - 1] {
    expect at_score.similar_to(sentence).size == all.count()
    expect just_above.similar_to(sentence) == [sentence]
  }
}

test "a pair of very long sentences is similar at exactly its similarity" {
  long = List.filled_by(each(54_000, 70_000), at => "w{at}")
  expect agrees_at_thresholds(samples.weigh([long, copy long[1000..], ["w1"]]), 2)
}
