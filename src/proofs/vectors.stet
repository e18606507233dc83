// Lemmas about dot products.
part of vectors

proof fn first_term_apart(a: [Term], b: [Term]) {
  require a.size > 0
  claim dot(a, b) == a[0].weight * weight_in(b, a[0].word) + dot(a[1..], b)

  if b.size > 0 { first_term_apart(a, b[1..]) }
}

proof fn absent_word(terms: [Term], word: Int) {
  claim if every term in terms { term.word != word } { weight_in(terms, word) == 0 }
}

// The lower of the two first words is nowhere else, so `similarity` can drop it.
proof fn merge_step(a: [Term], b: [Term]) {
  require a.size > 0, b.size > 0
  claim if is_ordered(a) and is_ordered(b) {
    dot(a, b)
      == if a[0].word < b[0].word {
        dot(a[1..], b)
      } else if b[0].word < a[0].word {
        dot(a, b[1..])
      } else {
        a[0].weight * b[0].weight + dot(a[1..], b[1..])
      }
  }

  first_term_apart(a, b)
  absent_word(b[1..], a[0].word)
  absent_word(a[1..], b[0].word)
}

// Each word's part of this is that `(q * x - p * y)` squared isn't negative.
proof fn scaled_bound(a: [Term], b: [Term], p: Int, q: Int) {
  require is_ordered(a), is_ordered(b)
  decreases a.size + b.size
  claim 2 * p * q * dot(a, b) <= q * q * squared_length(a) + p * p * squared_length(b)

  if a.size == 0 or b.size == 0 {
    nothing_in_common(a, b)
  } else {
    merge_step(a, b)
    i = Int(a[0].word <= b[0].word)
    j = Int(b[0].word <= a[0].word)
    x = if i == 1 { Int(a[0].weight) } else { 0 }
    y = if j == 1 { Int(b[0].weight) } else { 0 }
    scaled_bound(a[i..], b[j..], p, q)
    prove dot(a, b) == dot(a[i..], b[j..]) + x * y
    prove squared_length(a) == squared_length(a[i..]) + x * x
    prove squared_length(b) == squared_length(b[j..]) + y * y
    add_word(dot(a[i..], b[j..]), squared_length(a[i..]), squared_length(b[j..]), x, y, p, q)
  }
}

proof fn add_word(product: Int, left: Int, right: Int, x: Int, y: Int, p: Int, q: Int) {
  require 2 * p * q * product <= q * q * left + p * p * right
  claim 2 * p * q * (product + x * y) <= q * q * (left + x * x) + p * p * (right + y * y)
}

proof fn cancel_scales(product: Int, left: Int, right: Int, p: Int, q: Int) {
  require p > 0, q > 0, left <= p * p, right <= q * q
  require 2 * p * q * product <= q * q * left + p * p * right
  claim product <= p * q
}
