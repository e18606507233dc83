// Lemmas about dot products.
part of vectors

proof fn first_term_apart(a: [Term], b: [Term]) {
  require a.size > 0
  claim dot(a, b) == a[0].weight * weight_in(b, a[0].word) + dot(a[1..], b)

  if b.size > 0 { first_term_apart(a, b[1..]) }
}

pub proof fn absent_word(terms: [Term], word: Int) {
  claim if every term in terms { term.word != word } { weight_in(terms, word) == 0 }
}

// The lower of the two first words is nowhere else, so `similarity` can drop it.
proof fn merge_step(a: [Term], b: [Term]) {
  require a.size > 0, b.size > 0
  claim if is_ordered(a) and is_ordered(b) {
    dot(a, b)
      == if a[0].word < b[0].word {
        dot(a[1..], b)
      } else if b[0].word < a[0].word {
        dot(a, b[1..])
      } else {
        a[0].weight * b[0].weight + dot(a[1..], b[1..])
      }
  }

  first_term_apart(a, b)
  absent_word(b[1..], a[0].word)
  absent_word(a[1..], b[0].word)
}
