// Reduces an English sentence to the words that carry its meaning: the stem of each, apart from the
// commonest ones. A negation is joined to each keyword that it covers in its clause, so that "the
// lid doesn't leak" has nothing in common with "the lid leaks".
part proofs/keywords

import masks
import unicode
import ./forms { stem }
import ./prose { is_letter_or_digit, word_set }
import ./spans { Span }
import ./vocabulary { Batch }
import ./words { words_in }

const stop_words = word_set("""
  a about after again all also am an and any are as at be because been before being both but by can
  could did do does doing during each even ever for from get gets got had has have having he her here
  hers him his how i if im in into is it its itself ive just me mine my myself of on only or our ours
  quite really she should so some such than that the their theirs them then there these they this
  those to too us very was we were what when where which while who why will with would you your yours
  """)

const negations = word_set("""
  not never hardly cannot cant dont doesnt didnt isnt wasnt arent werent wont wouldnt couldnt
  shouldnt hasnt havent hadnt aint mustnt neednt
  """)

const pauses = ascii_set(",;:.!?()")

// Takes the text from one token's first byte to another's, with both. A mark between two digits is
// part of a number.
fn has_pause(text: [u8]) -> Bool {
  for at in 1..text.size - 1 {
    if text[at] == '-' and is_dash(text[at - 1], text[at + 1..]) { return true }
    if pauses.has(text[at]) and not (text[at - 1].is_digit() and text[at + 1].is_digit()) {
      return true
    }
  }

  false
}

// Takes what's on either side of a hyphen. It's no dash in a word, in "-20", or where it waits for
// the rest of its word, as in "left- or right-handed" and "5- to 8-year-olds".
fn is_dash(before: u8, after: [u8]) -> Bool {
  if before == ' ' { return not after[0].is_digit() }
  if after.starts_with(" or ") or (before.is_digit() and after.starts_with(" to ")) { return false }
  after[0] is ' ' | '-'
}

// A token is a run of letters, digits and apostrophes. Its code says what it means, and a keyword's
// is `first_keyword` plus its number in the batch.
const ignored: u32 = 0
const negation: u32 = 1         // This covers the keywords on both sides of it.
const onward_negation: u32 = 2  // This only covers those after it.
const conjunction: u32 = 3      // This starts a clause, as a pause does.
const relative: u32 = 4         // No negation reaches back past this.
const first_keyword: u32 = 5

data Token { code: u32, start: Size }

// A token of up to 12 bytes, padded with zeros, and its code. An empty one has a `head` of 0.
data Known { head: u64 = 0, tail: u32 = 0, code: u32 = 0 }

const most_known_bytes = 12
const most_probes = 8

// Text is read through a window of 64 bytes. That moves on by less, so that it always holds the
// whole of a short token that starts in the part that it leaves, and the byte after.
const window = 64
const stride = window - most_known_bytes - 1

pub type Scanner {
  pub readonly batch: Batch,
  known: List<Known>,                      // This only saves working a token's code out again.
  negated: Map<(u32, Size), u32> = Map(),  // The number of "not leak", by that of "leak" and 1.
  lower: List<u8> = [],                    // The text in hand, in lower case, with room after it.
  tokens: List<Token> = [],
  ignores_negation: Bool,  // "Never leaks" is then just "leak", and "No!" has no keyword.
}

// Takes about how many bytes it will be given.
pub fn Scanner.new(bytes: Size, ignores_negation: Bool = false) -> Scanner {
  Scanner {
    batch: Batch.new(),
    known: List.filled((1 << min(bytes.bit_width() * 3 / 4, 16)) + most_probes, Known {}),
    ignores_negation,
  }
}

pub fn Scanner.finish(take self) -> Batch { take @batch }

// Returns a text's keywords, each once, as if it had no negation.
pub fn stems(text: Str) -> List<Text> {
  var scanner = Scanner.new(text.size, ignores_negation: true), word_counts = List<Size>()
  scanner.add(text, [Span { start: 0, end: text.size }], edit word_counts)
  scanner.batch.words.map(word => "{scanner.batch.keyword(word)}")
}

// Adds these sentences of a text to the batch, and the number of words in each to `word_counts`.
// One of the text's `list_numbers` is no keyword, unless it ends its sentence.
pub simd fn Scanner.add(
  edit self,
  text: Str,
  spans: [Span],
  edit word_counts: List<Size>,
  list_numbers: [Span] = [],
) {
  proved require word_counts.is_empty()
  claim word_counts.size == spans.size
  claim every at, span in spans {
    span.is_within(text) and word_counts[at] == words_in(span.bytes_in(text))
  }

  is_ascii = text.is_ascii()
  @lower.grow_to(text.size + 2 * window, 0)
  copy_lower(text, edit @lower[..text.size])
  for done, span in spans {
    invariant is_lower_copy(@lower, text) and word_counts.size == done
    invariant every at in 0..done {
      spans[at].is_within(text) and word_counts[at] == words_in(spans[at].bytes_in(text))
    }

    bytes = text.bytes[span.start..span.end]
    unsaid = numbers_inside(span, list_numbers)
    if unsaid.is_empty() and (is_ascii or bytes.is_ascii()) {
      proof ascii_words(text, @lower, span.start, span.end)
      word_counts.push(@add_sentence(span.start, span.end))
    } else {
      sentence = text[span.start..span.end]
      @lower.truncate(text.size)
      add_folded(without(text, span, unsaid), edit @lower)
      end = @lower.size
      @lower.grow_by(2 * window, 0)
      _ = @add_sentence(text.size, end)
      word_counts.push(words.count(sentence))
    }
  }
}

// A number that ends the sentence has at most two marks after it.
inline fn numbers_inside(sentence: Span, numbers: [Span]) -> [Span] {
  from numbers

  later = numbers[numbers.partition_point(number => number.start < sentence.start)..]
  later[..later.partition_point(number => number.end + 2 < sentence.end)]
}

fn without(text: Str, sentence: Span, parts: [Span]) -> Text {
  var kept = "", start = sentence.start
  for part in parts {
    kept.add(text[start..part.start])
    start = part.end
  }

  kept + text[start..sentence.end]
}

inline fn copy_lower(text: [u8], edit lower: [u8]) {
  require lower.size == text.size
  claim is_lower_copy(lower, text)

  for at, byte in text { lower[at] = byte.lower_ascii() }
}

// Folds case and accents, and leaves no character beyond ASCII that isn't part of a token.
fn add_folded(sentence: Str, edit out: List<u8>) {
  claim (old out).is_prefix_of(out)

  folded = unicode.name_key(sentence)
  var at = 0
  for c in folded.chars {
    match c {
      '’' | '‘' | '´' | 'ʼ' | '′' | '\u{ff07}' => out.push('\'')
      '—' | '–' | '…' => out.push(',')
      _ if Int(c) < 0x80 or is_letter_or_digit(c) =>
        out.extend(folded.bytes[at..at + c.utf8_size()])
      else => out.push(' ')
    }

    at += c.utf8_size()
  }
}

// Some people type ` for an apostrophe, and it comes just before the letters.
inline fn is_in_token(byte: u8) -> Bool {
  ((byte -% '`') < 27) | ((byte -% '0') < 10) | (byte == '\'') | (byte >= 0x80)
}

// Adds the sentence at `start..end` of the text in hand. If it's ASCII, returns its number of
// words.
inline fn Scanner.add_sentence(edit self, start: Size, end: Size) -> Size {
  claim @lower == old @lower
  claim result == starts_between(@lower, start, start, end)

  var count = 0, word_count = 0, after_token: u64 = 0, after_word: u64 = 0
  for at in start..end by stride {
    // The words that start before this window have been counted.
    invariant word_count == starts_between(@lower, start, start, at)

    // The last of them may run on into it.
    invariant after_word == Int(at > start and is_in_word(@lower, at - 1))

    @tokens.grow_to(count + window, Token { code: 0, start: 0 })
    bytes = @lower[at..at + window + 16]
    inside = u64.max_value() >> (window - min(end - at, window))
    in_token = inside & masks.bitmask_x64(k => is_in_token(bytes[k]))
    in_word = inside & masks.bitmask_x64(k => (bytes[k] != ' ') & ((bytes[k] -% '\t') > 4))

    proof window_words(@lower, start, at, end, in_word, after_word)
    word_count += run_starts(in_word, after_word).count_ones()
    var starts = run_starts(in_token, after_token)
    (after_token, after_word) = ((in_token >> (stride - 1)) & 1, (in_word >> (stride - 1)) & 1)

    while starts != 0 {
      offset = masks.first_set_bit(starts) & 63
      starts = masks.clear_first_set_bit(starts)
      size = (~(in_token >> offset)).trailing_zeros()
      code = if size <= most_known_bytes {
        @short_code(at + offset, size)
      } else {
        @long_code(at + offset, end)
      }

      @tokens[count] = Token { code, start: at + offset }
      count += Int(code != ignored)
    }
  }

  @add_keywords(count)
  word_count
}

// Returns the first bit of each run, within the stride. `carry` is the bit before the lowest.
inline fn run_starts(bits: u64, carry: u64) -> u64 {
  bits & ~((bits <<% 1) | carry) & ((1 << stride) - 1)
}

// For each size, the bits of a Known that a token's bytes fill.
const filled = List.filled_by(most_known_bytes + 1, size => {
  ones = List.filled(size, u8(0xff)) + List.filled(most_known_bytes, u8(0))
  Known { head: ones.load_le64(0), tail: ones.load_le32(8) }
})

inline fn Scanner.short_code(edit self, start: Size, size: Size) -> u32 {
  bytes = @lower[start..start + most_known_bytes]
  head = bytes.load_le64(0) & filled[size].head
  tail = bytes.load_le32(8) & filled[size].tail
  hash = (head ^ (u64(tail) << 20)) *% 0x9e37_79b9_7f4a_7c15
  home = Int(hash.mul_high(u64(@known.size - most_probes)))
  known = @known[home]
  if ((known.head ^ head) | u64(known.tail ^ tail)) == 0 { return known.code }
  @learn(Known { head, tail }, home, start, size)
}

// Looks further for a token, and stores it if it's new, in place of another if there's no room.
fn Scanner.learn(edit self, token: Known, home: Int, start: Size, size: Size) -> u32 {
  var at = home
  while at < home + most_probes - 1 and @known[at].head != 0 {
    at += 1
    if @known[at].head == token.head and @known[at].tail == token.tail { return @known[at].code }
  }

  code = code_of(@lower[start..start + size], edit @batch)
  @known[at] = Known { ..token, code }
  code
}

fn Scanner.long_code(edit self, start: Size, end: Size) -> u32 {
  rest = @lower[start..end]
  code_of(rest[..rest.find_where(byte => not is_in_token(byte)) else rest.size], edit @batch)
}

fn code_of(token: [u8], edit batch: Batch) -> u32 {
  respelled = token.replace("`", "'")
  whole = respelled.trim_chars("'").utf8() else panic("a token has whole characters")
  (head, _) = whole.cut('\'')
  if whole.ends_with("n't") or whole.contains("n't'") or negations.has(head) { return negation }
  if head is "no" | "without" { return onward_negation }
  word = uncontracted(whole)
  if word is "and" | "but" | "because" { return conjunction }
  if word is "that" | "which" { return relative }
  if word.is_empty() or stop_words.has(word) { return ignored }
  first_keyword + batch.number(stem(word))
}

// "Lid's" is "lid" and "I'd've" is "I", but "O'Neill" stays whole.
fn uncontracted(word: Str) -> Str {
  from word

  var rest = word
  while rest.cut_last('\'') is (start, some("" | "s" | "d" | "ll" | "m" | "re" | "ve")) {
    rest = start
  }

  rest
}

// Takes the number of tokens in a sentence. Most have no negation, so their clauses don't matter.
inline fn Scanner.add_keywords(edit self, count: Size) {
  if not @ignores_negation
      and @tokens[..count].any(token => token.code == negation or token.code == onward_negation) {
    @add_clauses(count)
  } else {
    for token in @tokens[..count] {
      if token.code >= first_keyword { @batch.add(token.code - first_keyword) }
    }
  }

  @batch.end_sentence()
}

fn Scanner.add_clauses(edit self, count: Size) {
  var first = 0
  for at in 1..count {
    token = @tokens[at]
    if token.code == conjunction or has_pause(@lower[@tokens[at - 1].start..=token.start]) {
      @add_clause(first, at)
      first = at
    }
  }

  @add_clause(first, count)
}

// Adds the clause whose tokens are at `first..end`.
fn Scanner.add_clause(edit self, first: Size, end: Size) {
  counts = negation_counts(@tokens[first..end])
  most = counts[counts.size - 1]

  // A word that's covered in several places has the count of the last. Otherwise "It stays hot
  // without hot water" and its denial would both have "not hot".
  var last_counts = Map<u32, Size>()
  if most > 1 {
    for at, count in counts { last_counts[@tokens[first + at].code] = count }
  }

  var covers_keyword = false
  for at, count in counts {
    code = @tokens[first + at].code
    if code < first_keyword { continue }
    word = code - first_keyword
    covers_keyword = count > 0
    @batch.add(if count == 0 { word } else { @covered(word, last_counts.get(code) else count) })
  }

  // A negation that covers no keyword is one itself, as in "No, it leaks". No stem has a space.
  if most > 0 and not covers_keyword { @batch.add(@batch.number("{negation_name(most)} _")) }
}

// Returns how many negations cover each token. A clause's "no" and "without" count as one between
// them, and so do others that have no keyword in between.
fn negation_counts(clause: [Token]) -> List<Size> {
  var counts = List.filled(clause.size, Size(0)), last_relative = 0, is_repeat = false
  for at, token in clause {
    if token.code == relative { last_relative = at }
    if token.code >= first_keyword { is_repeat = false }
    if token.code == negation and not is_repeat {
      counts[last_relative] += 1
      is_repeat = true
    }
  }

  if clause.find_where(token => token.code == onward_negation) is some(at) { counts[at] += 1 }
  for at in 1..counts.size { counts[at] += counts[at - 1] }  // Each reaches the clause's end.
  counts
}

fn Scanner.covered(edit self, word: u32, times: Size) -> u32 {
  @negated.get_or_insert_by((word, times), () => {
    @batch.number("{negation_name(times)} {@batch.keyword(word)}")
  })
}

// Denying a clause covers each of its words once more, so that has to give other keywords.
fn negation_name(times: Size) -> Text {
  if times == 1 { "not" } else { "not×{times}" }
}
