// The plain way to split sentences, a word at a time, which the tests compare the program's with.
import unicode
import ./sentences { Span }

// Words are what lies between spaces, as in a word processor's count.
pub fn word_count(text: Str) -> Size { unicode.words(text).size }

pub fn split(text: Str) -> List<Span> {
  words = find_words(text)
  var sentences = List<Span>()
  for paragraph in paragraphs(words) {
    var first = 0
    for end in sentence_ends(paragraph) {
      sentence = paragraph[first..end]
      if sentence.any(word => word.text.chars.any(is_letter_or_digit)) {
        last = paragraph[end - 1]
        sentences.push(Span { start: sentence[0].start, end: last.start + last.text.size })
      }

      first = end
    }
  }

  sentences
}

// A word with its punctuation, and the number of line breaks between it and the word before.
data Word { text: Str, start: Size, line_breaks: Size }

fn find_words(text: Str) -> List<Word> {
  var words = List<Word>(), rest = text
  loop {
    (gap, after_gap) = unicode.split_prefix_where(rest, c => c.is_space())
    if after_gap.is_empty() { return words }
    (word, after_word) = unicode.split_prefix_where(after_gap, c => not c.is_space())
    line_breaks = gap.bytes.count(byte => byte == '\n')
    words.push(Word { text: word, start: text.size - after_gap.size, line_breaks })
    rest = after_word
  }
}

// A paragraph starts after a blank line, or at an item of a list, whose marker is left out.
fn paragraphs(words: [Word]) -> List<[Word]> {
  markers = list_markers(words)
  var found = List<[Word]>(), first = 0
  for at, word in words {
    is_marker = markers.has(at)
    if is_marker or word.line_breaks > 1 {
      found.push(words[first..at])
      first = if is_marker { at + 1 } else { at }
    }
  }

  found.push(words[first..])
  found
}

// Returns the positions of the bullets and numbers that start a list's items.
fn list_markers(words: [Word]) -> Set<Size> {
  var markers = Set<Size>(), last_number = 0
  for at, word in words {
    if at > 0 and word.line_breaks == 0 { continue }
    if word.text is "-" | "*" | "+" | "•" { markers.add(at) }
    if item_number(word.text) is some(number) and (number == 1 or number - 1 == last_number) {
      markers.add(at)
      last_number = number
    }
  }

  // One by itself may be part of a sentence whose line was wrapped there.
  if markers.size > 1 { markers } else { Set() }
}

fn item_number(word: Str) -> Size? {
  digits = try (word.strip_suffix(".") else word.strip_suffix(")"))
  Size.of(try digits.parse_digits(10))
}

table Enclosure | openers: Str | closers: Str {
  parentheses   | "("          | ")"
  brackets      | "["          | "]"
  double_quotes | "\"“"        | "\"”"
  single_quotes | "'‘"         | "'’"
}

// Returns the position after each sentence's last word.
fn sentence_ends(paragraph: [Word]) -> List<Size> {
  var ends = List<Size>()

  // For each Enclosure that's open, this has the number of sentences that ended before it. Later
  // ends are taken back when it closes, so one that never closes does no harm.
  var ended_before: [Size?; 4] = [none; 4]
  for at, word in paragraph {
    (opening, _) = unicode.split_prefix_where(word.text, c => not is_letter_or_digit(c))
    (_, closing) = unicode.split_suffix_where(word.text, c => not is_letter_or_digit(c))
    for kind, enclosure in Enclosure.all {
      if ended_before[kind] is none and has_any(opening, enclosure.openers) {
        ended_before[kind] = ends.size
      }

      if has_any(closing, enclosure.closers) and ended_before[kind].take() is some(count) {
        ends.truncate(count)
      }
    }

    first = ends.last() else 0
    if at + 1 == paragraph.size or ends_sentence(paragraph[first..=at], paragraph[at + 1..]) {
      ends.push(at + 1)
    }
  }

  ends
}

// These abbreviations lead into another word, so they never end a sentence.
const leading_abbreviations = word_set("""
  mr mrs ms dr prof rev sgt capt lt col gov sen st mt vs e.g i.e eg ie approx appx esp incl
  """)

// These may or may not end one.
const trailing_abbreviations = word_set("""
  etc oz fl lb lbs kg ml qt gal tsp tbsp in ft sq cm mm mi sec min mins max hr hrs wk wks mo mos yr
  yrs a.m p.m no vol pkg pcs qty inc co corp ltd dept jr sr jan feb mar apr jun jul aug sep sept oct
  nov dec temp avg reg med lg sm gen ver ed fig ave
  """)

// With a capital, these words start a sentence, where others might be names. "I" always has one.
const sentence_openers = word_set("""
  a also an and but he however if it my now our she so that the then there these they this we when you
  """)

pub fn word_set(words: Str) -> Set<Text> { Set.of(words.words().map(word => "{word}")) }

// Takes what may be a sentence, and the rest of its paragraph.
fn ends_sentence(sentence: [Word], rest: [Word]) -> Bool {
  last = sentence[sentence.size - 1].text
  (body, closers) = unicode.split_suffix_where(last, c => c is ')' | ']' | '"' | '”' | '\'' | '’')
  if rest[0].text.starts_with(".") or rest[0].text.starts_with("…") { return false }

  // Someone who began this sentence with a capital would have begun the next with one.
  if is_capitalized(first_word(sentence)) and is_lower_case(first_word(rest)) { return false }

  follows_dot = sentence.size > 1 and sentence[sentence.size - 2].text.ends_with(".")
  if body.ends_with("..") or body.ends_with("…") or (body == "." and follows_dot) {
    return opens_sentence(rest)
  }

  if body.bytes.last() is not some('.' | '!' | '?') { return false }
  if not closers.is_empty() { return opens_sentence(rest) }
  if not body.ends_with(".") { return true }

  letters = unicode.trim_where(body, c => not is_letter_or_digit(c))
  name = unicode.trim_where(letters, c => c.is_digit()).lower_ascii()  // "16oz" is "oz".
  if leading_abbreviations.has(name) { return false }
  if trailing_abbreviations.has(name) { return opens_sentence(rest) }
  not is_initials(letters)
}

// Passes over marks that stand by themselves.
fn first_word(words: [Word]) -> Str {
  words.first_where(word => initial(word.text) is not none)?.text else ""
}

// Returns true for the likes of "J" and "U.S".
fn is_initials(letters: Str) -> Bool {
  letters != "I" and letters.split('.').all(part => part.size == 1 and part[0].is_letter())
}

fn opens_sentence(words: [Word]) -> Bool {
  (letters, _) = unicode.split_prefix_where(words[0].text, is_letter_or_digit)
  sentence_openers.any(opener => letters == opener[..1].upper_ascii() + opener[1..])
    and words[1..].first_items(2).any(word => is_lower_case(word.text))
}

fn is_lower_case(word: Str) -> Bool { initial(word) is some(c) and unicode.is_lower(c) }

fn is_capitalized(word: Str) -> Bool { initial(word) is some(c) and unicode.is_upper(c) }

fn initial(word: Str) -> Char? { word.chars.first_where(is_letter_or_digit) }

pub fn is_letter_or_digit(c: Char) -> Bool { unicode.is_letter(c) or unicode.is_digit(c) }

fn has_any(text: Str, marks: Str) -> Bool { text.chars.any(c => marks.chars.has(c)) }
