// Reads sentences quickly, and counts their words. It finds the tokens with vector masks and
// remembers what each one means. The rules that make keywords of them are in grammar.stet.
part proofs/keywords

import masks
import ./grammar { Negated, Token, add_folded, code_of, is_in_token }
import ./lists { numbers_inside, remove_numbers }
import ./spans { Span }
import ./vocabulary { Batch }
import ./words { words_in }

// A token of up to 12 bytes, padded with zeros, and its code. An empty one has a `head` of 0.
data Known { head: u64 = 0, tail: u32 = 0, code: u32 = 0 }

const most_known_bytes = 12
const most_probes = 8

// Text is read through a window of 64 bytes. That moves on by less, so that it always holds the
// whole of a short token that starts in the part that it leaves, and the byte after.
const window = 64
const stride = window - most_known_bytes - 1

pub type Scanner {
  pub readonly batch: Batch,
  known: List<Known>,  // This only saves working a token's code out again.
  negated: Negated = Negated.new(),
  lower: List<u8> = [],  // The text in hand, in lower case, with room after it.
  tokens: List<Token> = [],
}

// Takes about how many bytes it will be given.
pub fn Scanner.new(bytes: Size) -> Scanner {
  Scanner {
    batch: Batch.new(),
    known: List.filled((1 << min(bytes.bit_width() * 3 / 4, 16)) + most_probes, Known {}),
  }
}

pub fn Scanner.finish(take self) -> Batch { take @batch }

// Returns a text's keywords, each once, as if it had no negation.
pub fn stems(text: Str) -> List<Text> {
  var scanner = Scanner.new(text.size)
  scanner.add_stems(text)
  scanner.batch.words.map(word => "{scanner.batch.keyword(word)}")
}

// Adds a text to the batch as one sentence, as if it had no negation.
pub simd fn Scanner.add_stems(edit self, text: Str) {
  var end = text.size
  if text.is_ascii() { @load(text) } else { end = @load_folded(text, 0) }
  counts = @find_tokens(0, end)
  grammar.add_stems(@tokens[..counts.tokens], edit @batch)
}

// Adds these sentences of a text to the batch, and the number of words in each to `word_counts`.
// One of the text's `list_numbers` is no keyword, unless it ends its sentence.
pub simd fn Scanner.add(
  edit self,
  text: Str,
  spans: [Span],
  edit word_counts: List<Size>,
  list_numbers: [Span] = [],
) {
  proved require word_counts.is_empty()
  claim word_counts.size == spans.size
  claim every at, span in spans {
    span.is_within(text) and word_counts[at] == words_in(span.bytes_in(text))
  }

  is_ascii = text.is_ascii()
  @load(text)
  for done, span in spans {
    invariant is_lower_copy(@lower, text) and word_counts.size == done
    invariant every at in 0..done {
      spans[at].is_within(text) and word_counts[at] == words_in(spans[at].bytes_in(text))
    }

    bytes = text.bytes[span.start..span.end]
    unsaid = numbers_inside(span, list_numbers)
    if unsaid.is_empty() and (is_ascii or bytes.is_ascii()) {
      proof ascii_words(text, @lower, span.start, span.end)
      word_counts.push(@add_sentence(span.start, span.end))
    } else {
      end = @load_folded(remove_numbers(text, span, unsaid), text.size)
      _ = @add_sentence(text.size, end)
      word_counts.push(words.count(text[span.start..span.end]))
    }
  }
}

// Makes this the text in hand. Only its ASCII sentences can be read there.
inline fn Scanner.load(edit self, text: Str) {
  claim is_lower_copy(@lower, text)

  @lower.grow_to(text.size + 2 * window, 0)
  copy_lower(text, edit @lower[..text.size])
}

// Puts any sentence in hand, in place of what's there from `start` on, and returns where it ends.
inline fn Scanner.load_folded(edit self, sentence: Str, start: Size) -> Size {
  @lower.truncate(start)
  add_folded(sentence, edit @lower)
  end = @lower.size
  @lower.grow_by(2 * window, 0)
  end
}

inline fn copy_lower(text: [u8], edit lower: [u8]) {
  require lower.size == text.size
  claim is_lower_copy(lower, text)

  for at, byte in text { lower[at] = byte.lower_ascii() }
}

// Adds the sentence at `start..end` of the text in hand. If it's ASCII, returns its number of
// words.
inline fn Scanner.add_sentence(edit self, start: Size, end: Size) -> Size {
  claim @lower == old @lower
  claim result == starts_between(@lower, start, start, end)

  counts = @find_tokens(start, end)
  grammar.add_keywords(@lower, @tokens[..counts.tokens], edit @negated, edit @batch)
  counts.words
}

data Counts { tokens: Size, words: Size }

// Writes the sentence's tokens to the start of `@tokens`, apart from the ignored ones.
inline fn Scanner.find_tokens(edit self, start: Size, end: Size) -> Counts {
  claim @lower == old @lower
  claim result.words == starts_between(@lower, start, start, end)

  var count = 0, word_count = 0, after_token: u64 = 0, after_word: u64 = 0
  for at in start..end by stride {
    // The words that start before this window have been counted.
    invariant word_count == starts_between(@lower, start, start, at)

    // The last of them may run on into it.
    invariant after_word == Int(at > start and is_in_word(@lower, at - 1))

    @tokens.grow_to(count + window, Token { code: 0, start: 0 })
    bytes = @lower[at..at + window + 16]
    inside = u64.max_value() >> (window - min(end - at, window))
    in_token = inside & masks.bitmask_x64(k => is_in_token(bytes[k]))
    in_word = inside & masks.bitmask_x64(k => (bytes[k] != ' ') & ((bytes[k] -% '\t') > 4))

    proof window_words(@lower, start, at, end, in_word, after_word)
    word_count += run_starts(in_word, after_word).count_ones()
    var starts = run_starts(in_token, after_token)
    (after_token, after_word) = ((in_token >> (stride - 1)) & 1, (in_word >> (stride - 1)) & 1)

    while starts != 0 {
      offset = masks.first_set_bit(starts) & 63
      starts = masks.clear_first_set_bit(starts)
      size = (~(in_token >> offset)).trailing_zeros()
      code = if size <= most_known_bytes {
        @short_code(at + offset, size)
      } else {
        @long_code(at + offset, end)
      }

      @tokens[count] = Token { code, start: at + offset }
      count += Int(code != grammar.ignored)
    }
  }

  Counts { tokens: count, words: word_count }
}

// Returns the first bit of each run, within the stride. `carry` is the bit before the lowest.
inline fn run_starts(bits: u64, carry: u64) -> u64 {
  bits & ~((bits <<% 1) | carry) & ((1 << stride) - 1)
}

// For each size, the bits of a Known that a token's bytes fill.
const filled = List.filled_by(most_known_bytes + 1, size => {
  ones = List.filled(size, u8(0xff)) + List.filled(most_known_bytes, u8(0))
  Known { head: ones.load_le64(0), tail: ones.load_le32(8) }
})

inline fn Scanner.short_code(edit self, start: Size, size: Size) -> u32 {
  bytes = @lower[start..start + most_known_bytes]
  head = bytes.load_le64(0) & filled[size].head
  tail = bytes.load_le32(8) & filled[size].tail
  hash = (head ^ (u64(tail) << 20)) *% 0x9e37_79b9_7f4a_7c15
  home = Int(hash.mul_high(u64(@known.size - most_probes)))
  known = @known[home]
  if ((known.head ^ head) | u64(known.tail ^ tail)) == 0 { return known.code }
  @learn(Known { head, tail }, home, start, size)
}

// Looks further for a token, and stores it if it's new, in place of another if there's no room.
fn Scanner.learn(edit self, token: Known, home: Int, start: Size, size: Size) -> u32 {
  var at = home
  while at < home + most_probes - 1 and @known[at].head != 0 {
    at += 1
    if @known[at].head == token.head and @known[at].tail == token.tail { return @known[at].code }
  }

  code = code_of(@lower[start..start + size], edit @batch)
  @known[at] = Known { ..token, code }
  code
}

fn Scanner.long_code(edit self, start: Size, end: Size) -> u32 {
  rest = @lower[start..end]
  code_of(rest[..rest.find_where(byte => not is_in_token(byte)) else rest.size], edit @batch)
}
