// The plain way to split sentences, a word at a time, which the tests compare the program's with.
import unicode
import ./spans { Span }

// Words are what lies between spaces, as in a word processor's count.
pub fn word_count(text: Str) -> Size { unicode.words(text).size }

pub fn split(text: Str) -> List<Span> {
  words = find_words(text)
  is_numbered = ["1", "2"].all(number => words.any(word => final_number(word.text) == number))
  has_list = not list_numbers(text).is_empty()
  var sentences = List<Span>()
  for paragraph in paragraphs(words) {
    var first = 0
    for end in sentence_ends(paragraph, is_numbered, has_list) {
      sentence = without_numbers(paragraph[first..end], has_list, end < paragraph.size)
      if sentence.any(word => word.text.chars.any(is_letter_or_digit)) {
        last = paragraph[end - 1]
        sentences.push(Span { start: sentence[0].start, end: last.start + last.text.size })
      }

      first = end
    }
  }

  sentences
}

// A word with its punctuation, and the number of line breaks between it and the word before.
data Word { text: Str, start: Size, line_breaks: Size }

fn find_words(text: Str) -> List<Word> {
  var words = List<Word>(), rest = text
  loop {
    (gap, after_gap) = unicode.split_prefix_where(rest, c => c.is_space())
    if after_gap.is_empty() { return words }
    (word, after_word) = unicode.split_prefix_where(after_gap, c => not c.is_space())
    line_breaks = gap.bytes.count(byte => byte == '\n')
    words.push(Word { text: word, start: text.size - after_gap.size, line_breaks })
    rest = after_word
  }
}

// A paragraph starts after a blank line, or at an item of a list, whose marker is left out.
fn paragraphs(words: [Word]) -> List<[Word]> {
  markers = unquoted(list_markers(words), words)
  var found = List<[Word]>(), first = 0
  for at, word in words {
    is_marker = markers.has(at)
    if is_marker or word.line_breaks > 1 {
      found.push(words[first..at])
      first = if is_marker { at + 1 } else { at }
    }
  }

  found.push(words[first..])
  found
}

// Leaves out the markers that are clearly inside quotation marks.
fn unquoted(take markers: Set<Size>, words: [Word]) -> Set<Size> {
  var first = 0
  for end in 1..=words.size {
    if end < words.size and words[end].line_breaks < 2 { continue }
    for stretch in stretches(words[first..end]).filter(each => each.grounds == :clear_quotation) {
      markers.retain(at => not first + stretch.first < at <= first + stretch.last)
    }

    first = end
  }

  markers
}

// Returns the positions of the bullets and numbers that start a list's items.
fn list_markers(words: [Word]) -> Set<Size> {
  var markers = Set<Size>(), last_number = 0
  for at, word in words {
    if at > 0 and word.line_breaks == 0 { continue }
    if word.text is "-" | "*" | "+" | "•" { markers.add(at) }
    if item_number(word.text) is some(number) and (number == 1 or number - 1 == last_number) {
      markers.add(at)
      last_number = number
    }
  }

  // One by itself may be part of a sentence whose line was wrapped there.
  if markers.size > 1 { markers } else { Set() }
}

fn item_number(word: Str) -> Size? {
  digits = try (word.strip_suffix(".)") else word.strip_suffix(".") else word.strip_suffix(")"))
  Size.of(try digits.parse_digits(10))
}

// Returns the number before the period in a word such as "2.", "#2." or "2.)", but not "A2.".
fn final_number(word: Str) -> Str? {
  body = try word.trim_suffix(")").strip_suffix(".")
  (_, last) = unicode.split_suffix_where(body, is_letter_or_digit)
  if last.parse_digits(10) is none { none } else { last }
}

// Returns the digits of each number that belongs to a list.
pub fn list_numbers(text: Str) -> List<Span> {
  var items = List<(Span, Int)>(), listed = Set<Size>()
  for start in 0..text.size {
    if not text[start].is_digit() { continue }
    (digits, after) = unicode.split_prefix_where(text[start..], c => c is '0'..='9')
    before = "\n{text[..start]}".char_list().reversed()
    if not (before[0].is_space() or before[0] is '#' | '(' | ':') { continue }
    if after.bytes is not ['.' | ')', ..] or after.bytes is [_, '0'..='9', ..] { continue }
    number = digits.to_int() else continue
    previous = before.first_where(c => c == '\n' or not (c.is_space() or c is '#' | '('))
    earlier = items.last_where(item => item.1 == number - 1)
      else items.last_where(item => item.1 == number - 2)
    if earlier is some((span, _)) {
      listed.extend([span.start, start])
    } else if number != 1 and previous is some(c) and is_letter_or_digit(c) {
      continue
    }

    items.push((Span { start, end: start + digits.size }, number))
  }

  items.map(item => item.0).filter(span => listed.has(span.start))
}

// Returns the sentence without the numbers of any items that start inside it.
pub fn said_in(text: Str, sentence: Span) -> Text {
  var said = "{text[sentence.start..sentence.end]}"
  for number in list_numbers(text).reversed() {
    if sentence.start <= number.start and number.end + ".)".size < sentence.end {
      said = said[..number.start - sentence.start] + said[number.end - sentence.start..]
    }
  }

  said
}

// Leaves out the items' numbers that a sentence starts with.
fn without_numbers(sentence: [Word], has_list: Bool, is_followed: Bool) -> [Word] {
  from sentence

  at = sentence.find_where(word => initial(word.text) is not none) else return sentence
  (word, rest) = (sentence[at].text, sentence[at + 1..])
  bare = word.strip_prefix("#") else if rest.is_empty() { word.trim_prefix("(") } else { word }
  number = item_number(bare) else item_number(bare.replace(").", ")")) else return sentence
  is_item = has_list or (number == 1 and (is_followed or not rest.is_empty()))
  openers = Enclosure.all.map(kind => kind.openers).join("")
  is_enclosed = sentence[..at].any(mark => mark.text.chars.any(c => openers.chars.has(c)))
  if not is_item or (is_enclosed and not rest.is_empty()) { return sentence }
  without_numbers(rest, has_list, is_followed)
}

table Enclosure     | openers: Str   | closers: Str {
  parentheses       | "("            | ")"
  brackets          | "["            | "]"
  double_quotes     | "\"\u{ff02}“„" | "\"\u{ff02}”"
  single_quotes     | "'‘‚"          | "'’"
  guillemets        | "«"            | "»"
  single_guillemets | "‹"            | "›"
  corners           | "「『"         | "」』"
}

// The words from `first` to `last` are enclosed. That's `:unsettled` if only the paragraph's end
// shows it.
data Stretch { first: Int, last: Int, grounds: Grounds }
type Grounds = clear_quotation | other_marks | unsettled

fn stretches(paragraph: [Word]) -> List<Stretch> {
  Enclosure.all.flat_map(kind => stretches_of(kind, paragraph))
}

fn stretches_of(kind: Enclosure, paragraph: [Word]) -> List<Stretch> {
  (is_single, is_quote) = (kind == :single_quotes, kind is not :parentheses | :brackets)
  var found = List<Stretch>(), opened = List<Int>(), doubted = List<Int>(), two_way = List<Int>()
  for at, word in paragraph {
    for (place, mark) in unicode.char_indices(word.text) {
      (can_open, can_close) = (kind.openers.chars.has(mark), kind.closers.chars.has(mark))
      if not can_open and not can_close { continue }
      (before, after) = (word.text[..place], word.text[place + mark.utf8_size()..])
      joined = unicode.split_suffix_where(before, is_letter_or_digit).1.lower_ascii()
      leads_text = after.chars.first() is some(c) and is_letter_or_digit(c)
      if is_single and joined != "" and leads_text { continue }
      if mark == '(' and initial(after) is none and has_lone_eyes(before) { continue }

      // As in 7", kids', rockin' and ’90s.
      is_leading = is_quote
        and joined == ""
        and (leads_text or (initial(before) is none and initial(after) is not none))
      may_be_in_word = (is_quote and before.chars.last() is some('0'..='9' | '¼' | '½' | '¾'))
        or (is_single
          and ["s", "in", " o", " ol", " lil", " an"].any(end => " {joined}".ends_with(end)))
        or (is_leading and mark == '’')
        or (is_single and is_elision(after) and not (opened + doubted).is_empty())
      closes = not is_leading and (can_close or (is_quote and before != "" and not leads_text))
      if may_be_in_word {
        if (opened.last() else doubted.first()) is some(first) {
          found.push(Stretch { first, last: at, grounds: :other_marks })
        }

        if opened.pop() is some(first) { doubted.push(first) }
      } else if closes and (opened.last() else doubted.first()) is some(first) {
        found.push(Stretch {
          first,
          last: at,
          grounds: if is_quote { :clear_quotation } else { :other_marks },
        })

        if opened.pop() is none { doubted.pop() }
      } else if can_open or is_leading {
        opened.push(at)
        if can_close { two_way.push(at) }
      }
    }
  }

  if not opened.is_empty() and (opened + doubted).min() is some(first) {
    later = two_way.filter(at => at > first)
    if later.filter(at => at == later[0] or opened.has(at)).last() is some(last) {
      found.push(Stretch { first, last, grounds: :unsettled })
    }
  }

  found
}

// Takes the part of a word before a bracket.
fn has_lone_eyes(before: Str) -> Bool {
  marks = unicode.split_where(before, is_letter_or_digit).last() else ""
  marks.chars.any(c => ":;=".chars.has(c)) and (marks == before or not ":;=".has(marks[0]))
}

fn is_elision(after: Str) -> Bool {
  word = unicode.split_where(after, c => not is_letter_or_digit(c))[0].lower_ascii()
  ["em", "til", "cause"].has(word) or List.filled_by(10, digit => "{digit}0s").has(word)
}

// Returns the position after each sentence's last word.
fn sentence_ends(paragraph: [Word], is_numbered: Bool, has_list: Bool) -> List<Size> {
  var ends = List<Size>()
  enclosed = stretches(paragraph)
  for at, word in paragraph {
    closed = enclosed.filter(stretch => stretch.last == at)
    for stretch in closed.filter(each => each.grounds != :unsettled) {
      ends.retain(end => end <= stretch.first)
    }

    follows_text = at > (ends.last() else 0) or word.text.chars.any(unicode.is_letter)
    for stretch in closed { ends.retain(end => end <= stretch.first) }
    first = ends.last() else 0
    may_lead_item = is_numbered and follows_text and final_number(word.text) is not none
    if at + 1 == paragraph.size
        or (not may_lead_item
          and ends_sentence(paragraph[first..=at], paragraph[at + 1..], has_list)) {
      ends.push(at + 1)
    }
  }

  ends
}

// These abbreviations lead into another word, so they never end a sentence.
const leading_abbreviations = word_set("""
  mr mrs ms dr prof rev sgt capt lt col gov sen st mt vs e.g i.e eg ie approx appx esp incl
  """)

// These may or may not end one.
const trailing_abbreviations = word_set("""
  etc oz fl lb lbs kg ml qt gal tsp tbsp in ft sq cm mm mi sec min mins max hr hrs wk wks mo mos yr
  yrs a.m p.m no vol pkg pcs qty inc co corp ltd dept jr sr jan feb mar apr jun jul aug sep sept oct
  nov dec temp avg reg med lg sm gen ver ed fig ave
  """)

// With a capital, these words start a sentence, where others might be names. "I" always has one.
const sentence_openers = word_set("""
  a also an and but he however if it my now our she so that the then there these they this we when you
  """)

pub fn word_set(words: Str) -> Set<Text> { Set.of(words.words().map(word => "{word}")) }

// Takes what may be a sentence, and the rest of its paragraph.
fn ends_sentence(sentence: [Word], rest: [Word], has_list: Bool) -> Bool {
  last = sentence[sentence.size - 1].text
  (body, closers) = unicode.split_suffix_where(last, c => c is ')' | ']' | '"' | '”' | '\'' | '’')
  if rest[0].text.starts_with(".") or rest[0].text.starts_with("…") { return false }

  // Someone who began this sentence with a capital would have begun the next with one.
  said = without_numbers(sentence, has_list, is_followed: true)
  if is_capitalized(first_word(said)) and is_lower_case(first_word(rest)) { return false }

  // An ellipsis never ends one.
  previous = if sentence.size > 1 { sentence[sentence.size - 2].text } else { "" }
  if "{previous}{body}".replace("…", "...").ends_with("..") { return false }

  if body.bytes.last() is not some('.' | '!' | '?') { return false }
  if not closers.is_empty() { return opens_sentence(rest) }
  if not body.ends_with(".") { return true }

  letters = unicode.trim_where(body, c => not is_letter_or_digit(c))
  if ends_with_any(letters, leading_abbreviations) { return false }
  if ends_with_any(letters, trailing_abbreviations) { return opens_sentence(rest) }
  not ends_with_initial(letters)
}

// Passes over marks that stand by themselves.
fn first_word(words: [Word]) -> Str {
  words.first_where(word => initial(word.text) is not none)?.text else ""
}

fn ends_with_any(word: Str, names: Set<Text>) -> Bool {
  [
    unicode.split_where(word, c => not unicode.is_letter(c)),
    unicode.split_where(word, c => not unicode.is_letter(c) and c != '.'),
  ].any(parts => names.has(parts[parts.size - 1].lower_ascii()))
}

// Returns true for the likes of "J" and "non-U.S", but not "3x" or "don't".
fn ends_with_initial(word: Str) -> Bool {
  [last, before, ..] = " {word}".char_list().reversed() else return false
  word != "I"
    and unicode.is_letter(last)
    and not is_letter_or_digit(before)
    and before is not '\'' | '’'
}

fn opens_sentence(words: [Word]) -> Bool {
  (letters, _) = unicode.split_prefix_where(words[0].text, is_letter_or_digit)
  sentence_openers.any(opener => letters == opener[..1].upper_ascii() + opener[1..])
    and words[1..].first_items(2).any(word => is_lower_case(word.text))
}

fn is_lower_case(word: Str) -> Bool { initial(word) is some(c) and unicode.is_lower(c) }

fn is_capitalized(word: Str) -> Bool { initial(word) is some(c) and unicode.is_upper(c) }

fn initial(word: Str) -> Char? { word.chars.first_where(is_letter_or_digit) }

pub fn is_letter_or_digit(c: Char) -> Bool { unicode.is_letter(c) or unicode.is_digit(c) }
