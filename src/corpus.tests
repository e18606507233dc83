import ./samples { reviews_of }

test "each sentence keeps its source, and reviews in the middle are left out" {
  all = reviews_of([(7, 5, "Très bon. No leaks!"), (8, 3, "Fine."), (9, 1, "Never leaked.")])
  found = of(all, each(1, 2, 5))
  expect found.excerpts.map(excerpt => excerpt.text(all))
    == ["Très bon.", "No leaks!", "Never leaked."]
  expect found.excerpts[1] == Excerpt { review: 0, words: 2, span: Span { start: 11, end: 20 } }
  expect found.excerpts[2] is Excerpt { review: 2, words: 2, .. }
  expect found.similarity(1, 2) == vectors.identical_score
}
