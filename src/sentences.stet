// Splits English text into sentences. Where it's unclear whether a sentence has ended, it goes on,
// since half a sentence would misquote its author and two whole ones wouldn't.
import unicode
import ./enclosures { Tracker }
import ./lists { Numbers }
import ./prose { initial, is_letter_or_digit, lines_of, skip_spaces, word_at, word_set }
import ./spans { Span }

// A text's sentences, and the digits of the numbers in its lists.
pub data Split { sentences: List<Span>, list_numbers: List<Span> }

pub fn split(text: Str) -> Split {
  numbers = Numbers.of(text)
  sentences = if text.has('\n') {
    paragraphs(text).flat_map(each => split_paragraph(text[..each.end], each.start, numbers))
  } else {
    split_paragraph(text, 0, numbers)
  }

  Split { sentences, list_numbers: numbers.listed }
}

// A paragraph starts after a blank line, or at an item of a list, whose marker is left out.
fn paragraphs(text: Str) -> List<Span> {
  lines = lines_of(text)
  items = lists.item_starts(text, lines)
  var found = List<Span>(), start = 0
  for line in lines {
    is_item = items.has(line.first_word.start)
    if is_item or line.follows_blank {
      found.push(Span { start, end: line.first_word.start })
      start = if is_item { line.first_word.end } else { line.first_word.start }
    }
  }

  found.push(Span { start, end: text.size })
  found
}

// Returns the sentences from `from` to the end of the text.
fn split_paragraph(text: Str, from: Int, numbers: Numbers) -> List<Span> {
  var tracker = Tracker.new()
  var found = cut_at_ends(text, from, numbers, edit tracker)
  for stretch in tracker.unsettled() { join_stretch(stretch, edit found) }
  for edit sentence in found { sentence.start = numbers.start_of_text(text, sentence) }
  found.retain(sentence => initial(text[sentence.start..sentence.end]) is not none)
  join_lower_case(text, edit found)
  found
}

// A word that has only these bytes can't end a sentence, or open or close an Enclosure.
const unmarked = ascii_set_where(c => c is not '.' | '!' | '?' | '(' | ')' | '[' | ']' | '"' | '\'')

// Cuts a paragraph wherever its punctuation ends a sentence, and shows the tracker its marks.
fn cut_at_ends(text: Str, from: Int, numbers: Numbers, edit tracker: Tracker) -> List<Span> {
  var found = List<Span>()
  found.reserve_exact(12)              // This is enough for most reviews.
  var start = skip_spaces(text, from)  // Where the current sentence starts.
  var at = start
  loop {
    at = text.bytes.skip(at, unmarked)
    if at == text.size or (at + 1 == text.size and text[at] is '.' | '!' | '?') { break }
    if is_clear_end(text, at) {
      found.push(Span { start, end: at + 1 })
      at += 2
      start = at
    } else if text[at] == '\'' and is_inside_word(text, at) {
      at += 1
    } else if word_around(text, at) is some(span) {
      word = text[span.start..span.end]
      at = skip_spaces(text, span.end)
      start = take_back_ends(tracker.note(word, span.start).possibly, edit found) else start
      if numbers.may_lead_item(word, starts_sentence: span.start <= start) { continue }
      sentence = Span { start, end: span.end }
      if at < text.size and ends_sentence(text, sentence, word, at) {
        found.push(sentence)
        start = at
      }
    } else {
      at = skip_spaces(text, at)  // It stopped at a space that isn't ASCII.
    }
  }

  if start < text.size {
    spaces = unicode.split_suffix_where(text, c => c.is_space()).1
    found.push(Span { start, end: text.size - spaces.size })
  }

  found
}

// Returns none if there's a space at that place.
inline fn word_around(text: Str, at: Int) -> Span? {
  rest = word_at(text, at)
  if rest.is_empty() { return none }
  (_, head) = unicode.split_suffix_where(text[..at], c => not c.is_space())
  Span { start: at - head.size, end: at + rest.size }
}

// Removes the sentences that ended inside an Enclosure, and returns where the first of them began.
// That waits until it closes, so one that never closes does no harm.
inline fn take_back_ends(opened_at: Int, edit found: List<Span>) -> Size? {
  var start: Size? = none
  while found.last() is some(sentence) and sentence.end > opened_at {
    start = sentence.start
    found.pop()
  }

  start
}

// Makes one sentence of those that have any part of the stretch.
fn join_stretch(stretch: Span, edit found: List<Span>) {
  first = found.partition_point(sentence => sentence.end <= stretch.start)
  last = found.partition_point(sentence => sentence.end <= stretch.end)
  found[first].end = found[last].end
  found.remove_range(first + 1, last + 1)
}

// Joins each sentence that only continues the one before it to that one.
fn join_lower_case(text: Str, edit found: List<Span>) {
  var kept = 0
  for at in 0..found.size {
    if kept > 0 and continues(text, found[kept - 1], found[at]) {
      found[kept - 1].end = found[at].end
    } else {
      found[kept] = found[at]
      kept += 1
    }
  }

  found.truncate(kept)
}

// Someone who began one sentence with a capital would have begun the next with one, unless an
// item's number lies between them.
inline fn continues(text: Str, earlier: Span, later: Span) -> Bool {
  is_lower_case(text[later.start..later.end])
    and is_capitalized(text[earlier.start..earlier.end])
    and initial(text[earlier.end..later.start]) is none
}

inline fn is_inside_word(text: [u8], at: Int) -> Bool {
  0 < at < text.size - 1 and text[at - 1].is_letter() and text[at + 1].is_letter()
}

// A shortcut for the way that most sentences end. It takes a word's first mark, apart from
// apostrophes inside it. Where it returns true, so would `ends_sentence`.
inline fn is_clear_end(text: [u8], at: Int) -> Bool {
  if at < 8 or at + 2 >= text.size or text[at + 1] != ' ' or text[at + 2] is not 'A'..='Z' {
    return false
  }

  if text[at] is not '.' | '!' | '?' { return false }

  // These are the eight bytes before the mark, the nearest first. Setting bit 5 makes a capital
  // lower case, and only a letter then lies from 'a' to 'z'.
  before = text.load_be64(at - 8) | (every_byte * 0x20)
  ascii = before & (every_byte * 0x7f)
  others = (before | ~(ascii +% every_byte * (0x80 - 'a')) | (ascii +% every_byte * (0x7f - 'z')))
    & (every_byte * 0x80)
  letters = before & (((others & (0 -% others)) >> 7) -% 1)
  (text[at] != '.') | ((letters > 0xff) & (not may_be_abbreviation[abbreviation_hash(letters)]))
}

const every_byte: u64 = 0x0101_0101_0101_0101

inline fn abbreviation_hash(letters: u64) -> Int { Int((letters *% 0x9e37_79b9_7f4a_7c15) >> 51) }

const may_be_abbreviation = abbreviation_filter()

fn abbreviation_filter() -> List<Bool> {
  var found = List.filled(1 << 13, false)
  for name in leading_abbreviations.union(trailing_abbreviations) {
    found[abbreviation_hash(name.bytes.reversed().load_le64_padded())] = true
  }

  found
}

// These abbreviations lead into another word, so they never end a sentence.
const leading_abbreviations = word_set("""
  mr mrs ms dr prof rev sgt capt lt col gov sen st mt vs e.g i.e eg ie approx appx esp incl
  """)

// These may or may not end one.
const trailing_abbreviations = word_set("""
  etc oz fl lb lbs kg ml qt gal tsp tbsp in ft sq cm mm mi sec min mins max hr hrs wk wks mo mos yr
  yrs a.m p.m no vol pkg pcs qty inc co corp ltd dept jr sr jan feb mar apr jun jul aug sep sept oct
  nov dec temp avg reg med lg sm gen ver ed fig ave
  """)

// With a capital, these words start a sentence, where others might be names. "I" always has one.
const sentence_openers = word_set("""
  a also an and but he however if it my now our she so that the then there these they this we when you
  """)

// Takes what may be a sentence, its last word, and the start of the word after it.
fn ends_sentence(text: Str, sentence: Span, last: Str, next_start: Int) -> Bool {
  if text[next_start] == '.' or text[next_start..].starts_with("…") { return false }
  (body, closers) = unicode.split_suffix_where(last, c => c is ')' | ']' | '"' | '”' | '\'' | '’')
  if ends_with_ellipsis(text[sentence.start..sentence.end - closers.size]) { return false }
  if body.bytes.last() is not some('.' | '!' | '?') { return false }
  if not closers.is_empty() { return opens_sentence(text, next_start) }
  if not body.ends_with(".") { return true }

  letters = unicode.trim_where(body, c => not is_letter_or_digit(c))
  if ends_with_any(letters, leading_abbreviations) { return false }
  if ends_with_any(letters, trailing_abbreviations) { return opens_sentence(text, next_start) }
  not ends_with_initial(letters)
}

// Its dots may have spaces between them. "…." is one too, as "...." is.
fn ends_with_ellipsis(text: Str) -> Bool {
  before = text.strip_suffix(".") else return text.ends_with("…")
  (unspaced, _) = unicode.split_suffix_where(before, c => c.is_space())
  unspaced.ends_with(".") or unspaced.ends_with("…")
}

// The name may be joined to what's before it, as in "16oz", "16-oz" or "fl.oz".
fn ends_with_any(word: Str, names: Set<Text>) -> Bool {
  dotted = unicode.split_suffix_where(word, c => unicode.is_letter(c) or c == '.').1.lower_ascii()
  names.has(dotted) or names.has(unicode.split_suffix_where(dotted, unicode.is_letter).1)
}

// Returns true for the likes of "J" and "non-U.S", but not "3x" or "don't".
fn ends_with_initial(word: Str) -> Bool {
  (_, last) = unicode.split_suffix_where(word, c => is_letter_or_digit(c) or c is '\'' | '’')
  word != "I" and last.char_count() == 1 and last.chars.all(unicode.is_letter)
}

// A capital only shows that a sentence starts if the writer then goes on in lower case, in the rest
// of that word and in one of the next two.
fn opens_sentence(text: Str, start: Int) -> Bool {
  (letters, _) = unicode.split_prefix_where(text[start..], is_letter_or_digit)
  if not is_capitalized(letters) or not sentence_openers.has(letters.lower_ascii()) { return false }
  second = next_word(text, start)
  letters[1..] == letters[1..].lower_ascii()
    and [second, next_word(text, second)].any(at => is_lower_case(word_at(text, at)))
}

fn next_word(text: Str, start: Int) -> Int { skip_spaces(text, start + word_at(text, start).size) }

fn is_lower_case(word: Str) -> Bool { initial(word) is some(c) and unicode.is_lower(c) }

fn is_capitalized(word: Str) -> Bool { initial(word) is some(c) and unicode.is_upper(c) }
