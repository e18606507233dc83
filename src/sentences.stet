// Splits English text into sentences. Where it's unclear whether a sentence has ended, it goes on,
// since half a sentence would misquote its author and two whole ones wouldn't.
import unicode
import ./enclosures { Tracker, may_open }
import ./prose { initial, is_letter_or_digit, skip_spaces, word_at, word_set }
import ./spans { Span }

pub fn split(text: Str) -> List<Span> {
  var found = List<Span>()
  found.reserve_exact(12)  // This is enough for most reviews.
  numbers = Numbers {
    may_run_on: has_numbered_items(text),
    count_up: not list_numbers(text).is_empty(),
  }

  if not text.has('\n') {
    split_paragraph(text, 0, numbers, edit found)
    return found
  }

  // A paragraph starts after a blank line, or at an item of a list, whose marker is left out.
  lines = lines_of(text)
  has_list = lines.count(line => line.is_item) > 1  // One may be a sentence that was wrapped there.
  items = Set.of(if has_list { unquoted_items(text, lines) } else { [] })
  var start = 0
  for line in lines {
    is_item = items.has(line.first_word.start)
    if is_item or line.follows_blank {
      split_paragraph(text[..line.first_word.start], start, numbers, edit found)
      start = if is_item { line.first_word.end } else { line.first_word.start }
    }
  }

  split_paragraph(text, start, numbers, edit found)
  found
}

data Line { first_word: Span, follows_blank: Bool, is_item: Bool }

// Returns the lines that aren't blank.
fn lines_of(text: Str) -> List<Line> {
  var lines = List<Line>(), at = 0, last_number = 0
  loop {
    start = skip_spaces(text, at)
    if start == text.size { return lines }
    word = word_at(text, start)
    var is_item = word is "-" | "*" | "+" | "•"
    if item_number(word) is some(number) and (number == 1 or number - 1 == last_number) {
      is_item = true
      last_number = number
    }

    follows_blank = text.bytes[at..start].count(byte => byte == '\n') > 1
    lines.push(Line { first_word: Span { start, end: start + word.size }, follows_blank, is_item })
    at = start + text.bytes[start..].find_or_end('\n')
  }
}

// Returns where each item starts, unless it's clearly inside quotation marks.
fn unquoted_items(text: Str, lines: [Line]) -> List<Int> {
  var items = List<Int>(), tracker = Tracker.new()
  for line in lines {
    if line.follows_blank { tracker = Tracker.new() }
    var at = line.first_word.start
    if line.is_item { items.push(at) }
    end = at + text.bytes[at..].find_or_end('\n')
    while at < end {
      word = word_at(text, at)
      quoted_from = tracker.note(word, at).clearly
      while items.last() is some(item) and item > quoted_from { items.pop() }
      at = skip_spaces(text, at + word.size)
    }
  }

  items
}

fn item_number(word: Str) -> Size? {
  digits = try (word.strip_suffix(".)") else word.strip_suffix(".") else word.strip_suffix(")"))
  Size.of(try digits.parse_digits(10))
}

// Returns the number before the period in a word such as "2.", "#2." or "2.)", but not "A2.".
fn final_number(word: Str) -> Str? {
  body = try word.trim_suffix(")").strip_suffix(".")
  (_, last) = unicode.split_suffix_where(body, is_letter_or_digit)
  if last.parse_digits(10) is none { none } else { last }
}

// What a review's numbers show: that an item may run into the next, and that it has a list.
data Numbers { may_run_on: Bool, count_up: Bool }

fn has_numbered_items(text: Str) -> Bool {
  if not text.contains("2.") { return false }
  numbers = unicode.words(text).filter_map(word => final_number(word))
  numbers.has("1") and numbers.has("2")
}

const any_digit = ascii_set("0123456789")

// Returns the digits of each number such as "2." or "(2)" that belongs to a list, in order. A list
// starts at 1, or at a number that follows no word on its line, and goes up by one or two.
pub fn list_numbers(text: Str) -> List<Span> {
  var found = List<Span>(), latest = Map<Int, Span>(), end = 0
  while text.bytes[end..].find_in(any_digit) is some(gap) {
    start = end + gap
    end = text.bytes.skip(start, any_digit)
    if text.get(end) is not some('.' | ')') or text.get(end + 1) is some('0'..='9') { continue }
    before = text[..start].chars.next_back() else ' '
    if not before.is_space() and before is not '#' | '(' | ':' { continue }
    number = text[start..end].to_int() else continue
    span = Span { start, end }
    earlier = latest.get(number - 1) else latest.get(number - 2)
    if earlier is some(other) { found.extend([other, span]) }
    if earlier is not none or number == 1 or not follows_word(text[..start]) {
      latest[number] = span
    }
  }

  found.sort_by_int(span => span.start)
  found.dedup()
  found
}

// Takes the text before a place.
fn follows_word(text: Str) -> Bool {
  (before, _) =
    unicode.split_suffix_where(text, c => c is '#' | '(' or (c.is_space() and c != '\n'))
  before.chars.next_back() is some(c) and is_letter_or_digit(c)
}

// If the sentence starts with an item's number, returns where it goes on after that. A "1." that
// has text after it needs no list to be one.
fn after_item_number(text: Str, sentence: Span, has_list: Bool) -> Int? {
  (marks, rest) =
    unicode.split_prefix_where(text[sentence.start..sentence.end], c => not is_letter_or_digit(c))
  (loose, attached) = unicode.split_suffix_where(marks, c => not c.is_space())
  word = word_at(rest, 0)
  number = try (item_number(word) else item_number(word.replace(").", ")")))
  next = skip_spaces(text, sentence.start + marks.size + word.size)
  if not has_list and (number != 1 or next == text.size) { return none }
  if word.size == rest.size and attached is "" | "#" | "(" { return sentence.end }
  if attached is "" | "#" and not loose.chars.any(may_open) { next } else { none }
}

// A word that has only these bytes can't end a sentence, or open or close an Enclosure.
const unmarked = ascii_set_where(c => c is not '.' | '!' | '?' | '(' | ')' | '[' | ']' | '"' | '\'')

// Adds the sentences from `from` to the end of the text.
fn split_paragraph(text: Str, from: Int, numbers: Numbers, edit found: List<Span>) {
  before = found.size
  var start = skip_spaces(text, from)  // Where the current sentence starts.
  var at = start

  // Ends are taken back when an Enclosure closes, so one that never closes does no harm.
  var tracker = Tracker.new()
  loop {
    at = text.bytes.skip(at, unmarked)
    if at == text.size or (at + 1 == text.size and text[at] is '.' | '!' | '?') { break }
    if is_clear_end(text, at) {
      found.push(Span { start, end: at + 1 })
      at += 2
      start = at
    } else if text[at] == '\'' and is_inside_word(text, at) {
      at += 1
    } else {
      (head, rest) =
        (unicode.split_suffix_where(text[..at], c => not c.is_space()).1, word_at(text, at))
      word = text[at - head.size..at + rest.size]
      end = at + rest.size
      at = skip_spaces(text, end)
      if rest.is_empty() { continue }  // The mark was a space that isn't ASCII.

      enclosed_from = tracker.note(word, end - word.size).possibly
      while found.last() is some(sentence) and sentence.end > enclosed_from {
        start = sentence.start
        found.pop()
      }

      // Where items are numbered, a number that follows any text may belong to the next item.
      if numbers.may_run_on and final_number(word) is not none {
        if end - word.size > start or word.chars.any(unicode.is_letter) { continue }
      }

      if at < text.size and ends_sentence(text, Span { start, end }, word, at) {
        found.push(Span { start, end })
        start = at
      }
    }
  }

  if start < text.size {
    spaces = unicode.split_suffix_where(text, c => c.is_space()).1
    found.push(Span { start, end: text.size - spaces.size })
  }

  for stretch in tracker.unsettled() { join(stretch, edit found) }
  mend(text, before, numbers.count_up, edit found)
}

// Makes one sentence of those that have any part of the stretch.
fn join(stretch: Span, edit found: List<Span>) {
  first = found.partition_point(sentence => sentence.end <= stretch.start)
  last = found.partition_point(sentence => sentence.end <= stretch.end)
  found[first].end = found[last].end
  found.remove_range(first + 1, last + 1)
}

// Goes over the sentences from position `first` on. It leaves out an item's number, removes those
// that have no letter or digit, and joins one that starts in lower case to one before it that has a
// capital, since someone who began that with a capital would have begun the next with one.
fn mend(text: Str, first: Size, has_list: Bool, edit found: List<Span>) {
  var kept = first, follows_capital = false
  for at in first..found.size {
    var span = found[at]
    if text[span.start] is 'A'..='Z' {
      follows_capital = true
    } else {
      while after_item_number(text, span, has_list) is some(start) {
        span.start = start
        follows_capital = false
      }

      letter = initial(text[span.start..span.end]) else continue
      if follows_capital and unicode.is_lower(letter) {
        found[kept - 1].end = span.end
        continue
      }

      follows_capital = unicode.is_upper(letter)
    }

    found[kept] = span
    kept += 1
  }

  found.truncate(kept)
}

inline fn is_inside_word(text: [u8], at: Int) -> Bool {
  0 < at < text.size - 1 and text[at - 1].is_letter() and text[at + 1].is_letter()
}

// A shortcut for the way that most sentences end. It takes a word's first mark, apart from
// apostrophes inside it. Where it returns true, so would `ends_sentence`.
inline fn is_clear_end(text: [u8], at: Int) -> Bool {
  if at < 8 or at + 2 >= text.size or text[at + 1] != ' ' or text[at + 2] is not 'A'..='Z' {
    return false
  }

  if text[at] is not '.' | '!' | '?' { return false }

  // These are the eight bytes before the mark, the nearest first. Setting bit 5 makes a capital
  // lower case, and only a letter then lies from 'a' to 'z'.
  before = text.load_be64(at - 8) | (every_byte * 0x20)
  ascii = before & (every_byte * 0x7f)
  others = (before | ~(ascii +% every_byte * (0x80 - 'a')) | (ascii +% every_byte * (0x7f - 'z')))
    & (every_byte * 0x80)
  letters = before & (((others & (0 -% others)) >> 7) -% 1)
  (text[at] != '.') | ((letters > 0xff) & (not may_be_abbreviation[abbreviation_hash(letters)]))
}

const every_byte: u64 = 0x0101_0101_0101_0101

inline fn abbreviation_hash(letters: u64) -> Int { Int((letters *% 0x9e37_79b9_7f4a_7c15) >> 51) }

const may_be_abbreviation = abbreviation_filter()

fn abbreviation_filter() -> List<Bool> {
  var found = List.filled(1 << 13, false)
  for name in leading_abbreviations.union(trailing_abbreviations) {
    found[abbreviation_hash(name.bytes.reversed().load_le64_padded())] = true
  }

  found
}

// These abbreviations lead into another word, so they never end a sentence.
const leading_abbreviations = word_set("""
  mr mrs ms dr prof rev sgt capt lt col gov sen st mt vs e.g i.e eg ie approx appx esp incl
  """)

// These may or may not end one.
const trailing_abbreviations = word_set("""
  etc oz fl lb lbs kg ml qt gal tsp tbsp in ft sq cm mm mi sec min mins max hr hrs wk wks mo mos yr
  yrs a.m p.m no vol pkg pcs qty inc co corp ltd dept jr sr jan feb mar apr jun jul aug sep sept oct
  nov dec temp avg reg med lg sm gen ver ed fig ave
  """)

// With a capital, these words start a sentence, where others might be names. "I" always has one.
const sentence_openers = word_set("""
  a also an and but he however if it my now our she so that the then there these they this we when you
  """)

// Takes what may be a sentence, its last word, and the start of the word after it.
fn ends_sentence(text: Str, sentence: Span, last: Str, next_start: Int) -> Bool {
  if text[next_start] == '.' or text[next_start..].starts_with("…") { return false }
  (body, closers) = unicode.split_suffix_where(last, c => c is ')' | ']' | '"' | '”' | '\'' | '’')
  if ends_with_ellipsis(text[sentence.start..sentence.end - closers.size]) { return false }
  if body.bytes.last() is not some('.' | '!' | '?') { return false }
  if not closers.is_empty() { return opens_sentence(text, next_start) }
  if not body.ends_with(".") { return true }

  letters = unicode.trim_where(body, c => not is_letter_or_digit(c))
  if ends_with_any(letters, leading_abbreviations) { return false }
  if ends_with_any(letters, trailing_abbreviations) { return opens_sentence(text, next_start) }
  not ends_with_initial(letters)
}

// Its dots may have spaces between them. "…." is one too, as "...." is.
fn ends_with_ellipsis(text: Str) -> Bool {
  before = text.strip_suffix(".") else return text.ends_with("…")
  (unspaced, _) = unicode.split_suffix_where(before, c => c.is_space())
  unspaced.ends_with(".") or unspaced.ends_with("…")
}

// The name may be joined to what's before it, as in "16oz", "16-oz" or "fl.oz".
fn ends_with_any(word: Str, names: Set<Text>) -> Bool {
  dotted = unicode.split_suffix_where(word, c => unicode.is_letter(c) or c == '.').1.lower_ascii()
  names.has(dotted) or names.has(unicode.split_suffix_where(dotted, unicode.is_letter).1)
}

// Returns true for the likes of "J" and "non-U.S", but not "3x" or "don't".
fn ends_with_initial(word: Str) -> Bool {
  (_, last) = unicode.split_suffix_where(word, c => is_letter_or_digit(c) or c is '\'' | '’')
  word != "I" and last.char_count() == 1 and last.chars.all(unicode.is_letter)
}

// A capital only shows that a sentence starts if the writer then goes on in lower case, in the rest
// of that word and in one of the next two.
fn opens_sentence(text: Str, start: Int) -> Bool {
  (letters, _) = unicode.split_prefix_where(text[start..], is_letter_or_digit)
  if not is_capitalized(letters) or not sentence_openers.has(letters.lower_ascii()) { return false }
  second = next_word(text, start)
  letters[1..] == letters[1..].lower_ascii()
    and [second, next_word(text, second)].any(at => is_lower_case(word_at(text, at)))
}

fn next_word(text: Str, start: Int) -> Int { skip_spaces(text, start + word_at(text, start).size) }

fn is_lower_case(word: Str) -> Bool { initial(word) is some(c) and unicode.is_lower(c) }

fn is_capitalized(word: Str) -> Bool { initial(word) is some(c) and unicode.is_upper(c) }
