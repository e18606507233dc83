// Finds the lists in a review. "2." may number an item or end "I bought 2.", and what a mistake
// costs depends on the question. So each question has its own rule for which numbers count:
//
// - Which lines start an item? `item_starts` takes the bullets and numbers that start lines.
// - Is a number's period the end of a sentence? `Numbers.may_lead_item` says that it isn't, on the
//   least sign of a list, since going on misquotes nobody.
// - Which numbers aren't part of what's said? `Numbers.listed` has those that count up.
// - Where does a numbered sentence really start? `Numbers.start_of_text` passes over its number.
import unicode
import ./enclosures { Tracker, may_open }
import ./prose { Line, is_letter_or_digit, skip_spaces, word_at }
import ./spans { Span }

// Returns where each line starts, if its first word is an item's bullet or number.
pub fn item_starts(text: Str, lines: [Line]) -> Set<Int> {
  is_marked = marked_lines(text, lines)

  // One by itself may be part of a sentence that was wrapped there.
  if is_marked.count(each => each) < 2 { return Set() }
  Set.of(unquoted_starts(text, lines, is_marked))
}

// Says of each line whether it starts with a bullet, with 1, or with the number after the last.
fn marked_lines(text: Str, lines: [Line]) -> List<Bool> {
  var is_marked = List.filled(lines.size, false), last_number = 0
  for at, line in lines {
    word = text[line.first_word.start..line.first_word.end]
    is_marked[at] = word is "-" | "*" | "+" | "•"
    if item_number(word) is some(number) and (number == 1 or number - 1 == last_number) {
      is_marked[at] = true
      last_number = number
    }
  }

  is_marked
}

// Returns where each marked line starts, unless it's clearly inside quotation marks.
fn unquoted_starts(text: Str, lines: [Line], is_marked: [Bool]) -> List<Int> {
  var starts = List<Int>(), tracker = Tracker.new()
  for position, line in lines {
    if line.follows_blank { tracker = Tracker.new() }
    var at = line.first_word.start
    if is_marked[position] { starts.push(at) }
    end = at + text.bytes[at..].find_or_end('\n')
    while at < end {
      word = word_at(text, at)
      quoted_from = tracker.note(word, at).clearly
      while starts.last() is some(start) and start > quoted_from { starts.pop() }
      at = skip_spaces(text, at + word.size)
    }
  }

  starts
}

// Reads a word that's only an item's number: "2.", "2)" or "2.)".
fn item_number(word: Str) -> Size? {
  digits = try (word.strip_suffix(".)") else word.strip_suffix(".") else word.strip_suffix(")"))
  Size.of(try digits.parse_digits(10))
}

// What a review's numbers show, wherever they are in their lines.
pub type Numbers {
  pub readonly listed: List<Span>,  // The digits of each that belongs to a list, in order.
  has_one_and_two: Bool,            // One word ends in "1.", and another in "2.".
}

pub fn Numbers.of(text: Str) -> Numbers {
  Numbers { listed: counting_up(text), has_one_and_two: has_one_and_two(text) }
}

// Returns true if the word may number the next item, as "2." does in "1. It leaks 2. It rusts", and
// so mustn't end the sentence. A number that's alone in its sentence has no text to cut short.
pub fn Numbers.may_lead_item(self, word: Str, starts_sentence: Bool) -> Bool {
  @has_one_and_two
    and number_before_period(word) is not none
    and (not starts_sentence or word.chars.any(unicode.is_letter))
}

fn has_one_and_two(text: Str) -> Bool {
  if not text.contains("2.") { return false }
  numbers = unicode.words(text).filter_map(word => number_before_period(word))
  numbers.has("1") and numbers.has("2")
}

// Returns the digits at the end of a word such as "2.", "#2.", "2.)" or "Cons:2.", but not "A2.".
fn number_before_period(word: Str) -> Str? {
  body = try word.trim_suffix(")").strip_suffix(".")
  (_, last) = unicode.split_suffix_where(body, is_letter_or_digit)
  if last.parse_digits(10) is none { none } else { last }
}

const any_digit = ascii_set("0123456789")

// Returns the digits of each number that belongs to a list, in order. A list starts at 1, or at a
// number that follows no word on its line, and goes up by one or two.
fn counting_up(text: Str) -> List<Span> {
  var found = List<Span>(), latest = Map<Int, Span>(), end = 0
  while text.bytes[end..].find_in(any_digit) is some(gap) {
    start = end + gap
    end = text.bytes.skip(start, any_digit)
    digits = Span { start, end }
    if not is_set_off(text, digits) { continue }
    number = text[start..end].to_int() else continue
    earlier = latest.get(number - 1) else latest.get(number - 2)
    if earlier is some(other) { found.extend([other, digits]) }
    if earlier is not none or number == 1 or not follows_word(text[..start]) {
      latest[number] = digits
    }
  }

  found.sort_by_int(digits => digits.start)
  found.dedup()
  found
}

// Returns true for the digits in "2.", "(2)", "#2." and "Cons:2.", but not in "2.5" or "A2.".
inline fn is_set_off(text: Str, digits: Span) -> Bool {
  if text.get(digits.end) is not some('.' | ')') { return false }
  if text.get(digits.end + 1) is some('0'..='9') { return false }
  before = text[..digits.start].chars.next_back() else ' '
  before.is_space() or before is '#' | '(' | ':'
}

// Takes the text before a place.
fn follows_word(text: Str) -> Bool {
  (before, _) =
    unicode.split_suffix_where(text, c => c is '#' | '(' or (c.is_space() and c != '\n'))
  before.chars.next_back() is some(c) and is_letter_or_digit(c)
}

// Returns those of a review's listed numbers that are inside the sentence. One that ends it, with
// at most two marks after it, leads into no item, so it's part of what the sentence says.
pub inline fn numbers_inside(sentence: Span, listed: [Span]) -> [Span] {
  from listed

  later = listed[listed.partition_point(number => number.start < sentence.start)..]
  later[..later.partition_point(number => number.end + 2 < sentence.end)]
}

// Returns the sentence's text, less the digits of these numbers inside it.
pub fn remove_numbers(text: Str, sentence: Span, numbers: [Span]) -> Text {
  var kept = "", start = sentence.start
  for number in numbers {
    kept.add(text[start..number.start])
    start = number.end
  }

  kept + text[start..sentence.end]
}

// Returns where the sentence goes on after any items' numbers that it starts with. That's its end,
// if it has nothing else. The text has to stop where the sentence's paragraph does.
pub inline fn Numbers.start_of_text(self, text: Str, sentence: Span) -> Size {
  if text[sentence.start] is 'A'..='Z' { return sentence.start }  // This only saves time.
  var rest = sentence
  while @after_first_number(text, rest) is some(start) { rest.start = start }
  rest.start
}

// If the review has a list, any number that starts a sentence is an item's, even one that skips.
// Otherwise only a 1 is, and only if some text follows it.
fn Numbers.after_first_number(self, text: Str, sentence: Span) -> Int? {
  (marks, rest) =
    unicode.split_prefix_where(text[sentence.start..sentence.end], c => not is_letter_or_digit(c))
  (loose, attached) = unicode.split_suffix_where(marks, c => not c.is_space())
  word = word_at(rest, 0)
  number = try (item_number(word) else item_number(word.replace(").", ")")))
  next = skip_spaces(text, sentence.start + marks.size + word.size)
  if @listed.is_empty() and (number != 1 or next == text.size) { return none }
  if word.size == rest.size and attached is "" | "#" | "(" { return sentence.end }

  // Where text follows, an opening mark stays with it, as in "(2) It leaks" and "“ 2. It leaks ”".
  if attached is "" | "#" and not loose.chars.any(may_open) { next } else { none }
}
