import ./samples { every_sentence, random_vectors, vectors_of }

// Returns the sentences that are similar to this one, in order.
fn Matrix.similar_to(self, sentence: Size) -> List<Size> {
  row = @rows[sentence]
  lane = row % 64
  var others = Set<u32>()
  match @stripes[row / 64] {
    :dense(entries, patterns) => {
      var next = 0
      for entry in entries {
        if ((patterns[next - entry.back][lane / 32] >> (lane % 32)) & 1) == 1 {
          others.add(entry.row)
        }

        if entry.back == 0 { next += 1 }
      }
    }
    :sparse(teams, steps) => {
      var done = 0
      for team in teams {
        if team.lanes.find(u8(lane)) is some(place) {
          others.extend(steps[done..done + team.steps].map(rows => rows[place]))
        }

        done += team.steps
      }
    }
  }

  List.filled_by(@rows.size, at => Size(at)).filter(at => others.has(@rows[at]))
}

// The plain version, which compares one pair at a time.
fn plain_similar_to(all: Vectors, sentence: Size, threshold: u32) -> List<Size> {
  var found = List<Size>()
  for other in 0..all.count() {
    if vectors.similarity(all.at(sentence), all.at(other)) >= threshold { found.push(other) }
  }

  found
}

fn agrees_with_plain_version(all: Vectors, threshold: u32) -> Bool {
  matrix = Matrix.of(all, every_sentence(all), threshold)
  values = List.filled_by(all.count(), at => F32(at + 1))  // Whole numbers add up in any order.
  var by_row = List.filled(matrix.row_count(), F32(0))
  var totals = List.filled(matrix.row_count(), F32(0))
  for at, row in matrix.rows { by_row[row] += values[at] }
  matrix.multiply(by_row, edit totals)
  for sentence in 0..all.count() {
    expected = plain_similar_to(all, sentence, threshold)
    if matrix.similar_to(sentence) != expected { return false }
    if totals[matrix.rows[sentence]] != expected.sum(other => values[other]) { return false }
  }

  true
}

test "the matrix agrees with the plain version" (seed: u64, count: u8, least: vectors.Fraction) {
  threshold = max(vectors.score_of(least), 1)
  expect agrees_with_plain_version(random_vectors(seed, count % 32), threshold)
}

test "they agree at the edges of stripes" {
  all = random_vectors(7, each(0, 1, 63, 64, 65, 128, 129, 400))
  threshold = each(1, vectors.score_of(0.4), vectors.score_of(1))
  expect agrees_with_plain_version(all, threshold)

  // No two of these share a row.
  chain = List.filled_by(all.count(), at => ["w{at}", "w{at + 1}"].map(word => word))
  expect agrees_with_plain_version(samples.weigh(chain), threshold)
}

test "a pair that's exactly at the threshold is similar" {
  all = vectors_of(["lid leak", "lid crack"])
  score = u32(vectors.similarity(all.at(0), all.at(1)))
  expect Matrix.of(all, every_sentence(all), score).similar_to(0) == [0, 1]
  expect Matrix.of(all, every_sentence(all), score + 1).similar_to(0) == [0]
}

test "a very long sentence doesn't overflow a lane" {
  long = List.filled_by(100_000, at => "w{at}")
  expect agrees_with_plain_version(samples.weigh([long, copy long[1..]]), vectors.score_of(0.99))
}

test "they agree where whole blocks reword a theme" {
  set_time_limit(120s)
  all = samples.weigh(samples.themed_keywords(5, 900))
  threshold = vectors.score_of(each(0.1, 0.35, 0.8))
  expect agrees_with_plain_version(all, threshold)

  // Unless some block has a theme, this only tests the search by words.
  distinct = Columns.of(all, every_sentence(all)).vectors
  themes = Blocks.of(distinct, Reach.of(distinct, 5, vectors.score_of(0.35))).themes
  expect themes.any(own => not own.is_empty())
}

test "they agree where a few sentences are very long" {
  var keywords = samples.themed_keywords(6, 400)
  for at in 0..6 {
    keywords[60 * at].extend(List.filled_by(124 + 2 * at, word => "w{word}"))
  }

  threshold = vectors.score_of(each(0.05, 0.35))
  expect agrees_with_plain_version(samples.weigh(keywords), threshold)
}
