// Counts words for the budget. They're what lies between spaces, as in a word processor's count.

// A word starts at each character that isn't a space, and is the first or comes after a space.
pub spec fn words_in(text: [u8]) -> Int {
  chars = utf8_chars(text)
  range_list(0, chars.size).count(at => starts_word(chars, at))
}

pub spec fn starts_word(chars: [Int], at: Int) -> Bool {
  0 <= at < chars.size and not is_space(chars[at]) and (at == 0 or is_space(chars[at - 1]))
}

pub spec fn is_space(code: Int) -> Bool {
  0 <= code <= u32.max_value() and Char.of(u32(code)) is some(c) and c.is_space()
}

pub fn count(text: Str) -> Size {
  claim result == words_in(text)

  var total = 0, after_space = true
  spec chars = utf8_chars(text)
  spec var at = 0
  for c in text.chars {
    invariant 0 <= at <= chars.size and utf8_chars(_rest) == chars[at..]
    invariant total == range_list(0, at).count(each => starts_word(chars, each))
    invariant after_space == (at == 0 or is_space(chars[at - 1]))

    total += Int(after_space and not c.is_space())
    after_space = c.is_space()
    spec at += 1
  }

  total
}
