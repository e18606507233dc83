// Shows that the scanner's masks count the words of an ASCII sentence.
part of keywords

spec fn is_lower_copy(lower: [u8], text: [u8]) -> Bool {
  lower.size >= text.size and every at, byte in text { lower[at] == byte.lower_ascii() }
}

spec fn is_in_word(bytes: [u8], at: Int) -> Bool {
  0 <= at < bytes.size and bytes[at] != ' ' and not '\t' <= bytes[at] <= '\r'
}

spec fn is_word_start(bytes: [u8], sentence: Int, at: Int) -> Bool {
  is_in_word(bytes, at) and (at == sentence or not is_in_word(bytes, at - 1))
}

// How many words start in `first..end`, of the sentence that starts at `sentence`.
spec fn starts_between(bytes: [u8], sentence: Int, first: Int, end: Int) -> Int {
  range_list(first, end).count(at => is_word_start(bytes, sentence, at))
}

proof fn window_words(bytes: [u8], sentence: Int, at: Int, end: Int, in_word: u64, carry: u64) {
  require sentence <= at < end
  require every k in 0..window {
    has_bit(in_word, k) == (at + k < end and is_in_word(bytes, at + k))
  }

  require carry == Int(at > sentence and is_in_word(bytes, at - 1))
  claim starts_between(bytes, sentence, sentence, min(at + stride, end))
    == starts_between(bytes, sentence, sentence, at) + run_starts(in_word, carry).count_ones()

  starts = run_starts(in_word, carry)

  ones_are_bits(starts)
  first_bits(bytes, sentence, at, min(stride, end - at), starts, window)
}

proof fn ones_are_bits(bits: u64) {
  claim bits.count_ones() == range_list(0, window).count(k => has_bit(bits, k))
}

proof fn first_bits(bytes: [u8], sentence: Int, at: Int, size: Int, starts: u64, n: Int) {
  require sentence <= at, 0 <= size, 0 <= n <= window
  require every k in 0..window {
    has_bit(starts, k) == (k < size and is_word_start(bytes, sentence, at + k))
  }

  claim starts_between(bytes, sentence, sentence, at + min(size, n))
    == starts_between(bytes, sentence, sentence, at)
      + range_list(0, n).count(k => has_bit(starts, k))

  if n > 0 { first_bits(bytes, sentence, at, size, starts, n - 1) }
}

proof fn ascii_chars(text: [u8]) {
  require every byte in text { byte < 128 }
  claim utf8_chars(text) == text.map(byte => Int(byte))
}

proof fn ascii_words(text: [u8], lower: [u8], start: Int, end: Int) {
  require 0 <= start <= end <= text.size, is_lower_copy(lower, text)
  require every byte in text[start..end] { byte < 128 }
  claim words_in(text[start..end]) == starts_between(lower, start, start, end)

  ascii_chars(text[start..end])
}
