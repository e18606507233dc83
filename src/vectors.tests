import ./plain
import ./samples { vectors_of }

test "a rare word in common counts for more than a frequent one" {
  all = vectors_of(["mug leak", "lid leak", "mug hot", "mug", "mug", "mug"])
  expect similarity(all.at(0), all.at(1)) > similarity(all.at(0), all.at(2)) > 0
}

test "the same words score 1, and different words or none score 0" {
  all = vectors_of(["lid leak bag", "bag leak leak lid", "hot", ""])
  expect similarity(all.at(0), all.at(1)) == score_of(1)
  expect similarity(all.at(0), all.at(2)) == score_of(0)
  expect similarity(all.at(3), all.at(3)) == 0
}

type Keyword = lid | leak | hot | paint | bag

fn cosine(sentences: [List<Keyword>], a: [Keyword], b: [Keyword]) -> F64 {
  var shared = 0.0, a_squared = 0.0, b_squared = 0.0
  for word in Keyword.all {
    rarity = (1.0 + F64(sentences.size) / F64(sentences.count(words => words.has(word)))).ln()
    if a.has(word) { a_squared += rarity * rarity }
    if b.has(word) { b_squared += rarity * rarity }
    if a.has(word) and b.has(word) { shared += rarity * rarity }
  }

  if shared == 0.0 { 0.0 } else { shared / (a_squared * b_squared).sqrt() }
}

test "a similarity is close to the true cosine, and never below it" (
  sentences: List<List<Keyword>>,
) {
  all = samples.weigh(sentences.map(words => words.map(word => "{word.name}")))
  for i, a in sentences.first_items(8) {
    for j, b in sentences.first_items(8) {
      excess =
        F64(similarity(all.at(i), all.at(j))) / F64(identical_score) - cosine(sentences, a, b)
      expect -1e-12 < excess < 0.0002
      expect similarity(all.at(i), all.at(j)) == similarity(all.at(j), all.at(i))
    }
  }
}

test "the weights are the plain version's, in short sentences and long ones" (seed: u64) {
  keywords =
    samples.random_keywords(seed, 40).chunks(1 + Int(seed % 12)).map(several => several.flatten())
  all = samples.weigh(keywords)
  for at, expected in plain.weigh(keywords) {
    expect all.at(at).is_sorted_by(term => term.word)
    expect all.at(at).map(term => (Size(all.words[term.word].debut), Int(term.weight))).sorted()
      == expected
  }
}

fn terms_of(words: [u32]) -> List<Term> { words.map(word => Term { word, weight: 1 }) }

test "the check of a vector's order refuses a word that's repeated or out of place" {
  expect ascends(terms_of([])) and ascends(terms_of([4])) and ascends(terms_of([0, 4, 5]))
  expect not ascends(terms_of([0, 4, 4])) and not ascends(terms_of([4, 0, 5]))
}
