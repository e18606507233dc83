// Small questions about letters, words and lines, which the modules that read English share.
import unicode
import ./spans { Span }

pub fn is_letter_or_digit(c: Char) -> Bool { unicode.is_letter(c) or unicode.is_digit(c) }

// Returns the first letter or digit.
pub inline fn initial(text: Str) -> Char? {
  if text.get(0) is some(byte) and byte.is_letter() { return Char(byte) }  // This only saves time.
  text.chars.first_where(is_letter_or_digit)
}

// Returns where the next word starts, or else the text's size.
pub inline fn skip_spaces(text: Str, from: Int) -> Int {
  var at = from
  if text.get(at) == ' ' { at += 1 }
  if text.get(at) is none | some('!'..='~') { return at }
  text.size - unicode.split_prefix_where(text[at..], c => c.is_space()).1.size
}

// A word runs to the next space, so it includes its punctuation.
pub fn word_at(text: Str, start: Int) -> Str {
  unicode.split_prefix_where(text[start..], c => not c.is_space()).0
}

pub fn word_set(words: Str) -> Set<Text> { Set.of(words.words().map(word => "{word}")) }

pub data Line { first_word: Span, follows_blank: Bool }

// Returns the lines that aren't blank.
pub fn lines_of(text: Str) -> List<Line> {
  var lines = List<Line>(), at = 0
  loop {
    start = skip_spaces(text, at)
    if start == text.size { return lines }
    lines.push(Line {
      first_word: Span { start, end: start + word_at(text, start).size },
      follows_blank: text.bytes[at..start].count(byte => byte == '\n') > 1,
    })

    at = start + text.bytes[start..].find_or_end('\n')
  }
}
