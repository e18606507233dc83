// Counts words for the budget, and compares texts by their words. They're what lies between spaces,
// as in a word processor's count.

// A word starts at each character that isn't a space, and is the first or comes after a space.
pub spec fn words_in(text: [u8]) -> Int {
  chars = utf8_chars(text)
  range_list(0, chars.size).count(at => starts_word(chars, at))
}

pub spec fn starts_word(chars: [Int], at: Int) -> Bool {
  0 <= at < chars.size and not is_space(chars[at]) and (at == 0 or is_space(chars[at - 1]))
}

pub spec fn is_space(code: Int) -> Bool {
  0 <= code <= u32.max_value() and Char.of(u32(code)) is some(c) and c.is_space()
}

pub fn count(text: Str) -> Size {
  claim result == words_in(text)

  var total = 0, after_space = true
  spec chars = utf8_chars(text)
  spec var at = 0
  for c in text.chars {
    invariant 0 <= at <= chars.size and utf8_chars(_rest) == chars[at..]
    invariant total == range_list(0, at).count(each => starts_word(chars, each))
    invariant after_space == (at == 0 or is_space(chars[at - 1]))

    total += Int(after_space and not c.is_space())
    after_space = c.is_space()
    spec at += 1
  }

  total
}

// A text's wording is its words, with one space between them and none at the ends.
pub spec fn wording_of(text: [u8]) -> [Int] { respaced(utf8_chars(text), utf8_chars(text).size) }

spec fn respaced(chars: [Int], end: Int) -> [Int] {
  if end <= 0 or end > chars.size { return [] }
  before = respaced(chars, end - 1)
  last = chars[end - 1]
  if is_space(last) { return before }
  if starts_word(chars, end - 1) and before.size > 0 {
    before + [Int(' '), last]
  } else {
    before + [last]
  }
}

pub fn wording(text: Str) -> Text {
  claim utf8_chars(result) == wording_of(text)

  var out = "", after_space = true
  out.reserve(text.size)
  spec chars = utf8_chars(text)
  spec var at = 0
  for c in text.chars {
    invariant 0 <= at <= chars.size and utf8_chars(_rest) == chars[at..]
    invariant utf8_chars(out) == respaced(chars, at)
    invariant after_space == (at == 0 or is_space(chars[at - 1]))

    if not c.is_space() {
      if after_space and not out.is_empty() { out.push_char(' ') }
      out.push_char(c)
    }

    after_space = c.is_space()
    spec at += 1
  }

  out
}
