import ./samples { batch_of }

test "words are counted once in a sentence, and numbered alike in every batch" {
  var second = Batch.new()
  _ = second.number("unused")
  for keyword in ["hot", "leak"] { second.add(second.number(keyword)) }
  second.end_sentence()

  found = Vocabulary.of([batch_of([["lid", "leak", "lid"], ["leak"]]), second])
  expect found.words.map(word => (word.sentences, word.debut)) == [(3, 1), (1, 0), (1, 2)]
  expect found.numbers[0] == [1, 0] and found.numbers[1][1..] == [2, 0]
}
