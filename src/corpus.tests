import ./samples { reviews_of }

test "each sentence keeps its source, and reviews in the middle are left out" {
  found = of(reviews_of([(7, 5, "Très bon. No leaks!"), (8, 3, "Fine."), (9, 1, "Never leaked.")]))
  expect found.map(sentence => sentence.excerpt.text) == ["Très bon.", "No leaks!", "Never leaked."]
  expect found[1].excerpt.span == Span { start: 11, end: 20 }
  expect found[1].excerpt is Excerpt { review: 0, words: 2, reviewer: 7, side: :praise, .. }
  expect found[2].excerpt is Excerpt { review: 2, words: 2, reviewer: 9, side: :complaint, .. }
  expect vectors.similarity(found[1].vector, found[2].vector) == vectors.identical_score
}
