// The rules of English that reduce a sentence to its keywords, which are the stems of its words,
// apart from the commonest ones.
//
// A negation is joined to each keyword that it covers, so that "the lid doesn't leak" has "not lid"
// and "not leak", and nothing in common with "the lid leaks". That takes four steps:
// 1. `code_of` tells the negations from the other words.
// 2. `add_clauses` cuts the sentence into clauses, since a negation stays in its own.
// 3. `negation_counts` works out how many negations cover each word of a clause.
// 4. `add_clause` gives a covered word a keyword that has its count.
import unicode
import ./forms { stem }
import ./prose { is_letter_or_digit, word_set }
import ./vocabulary { Batch }

// Folds case and accents, and leaves no character beyond ASCII that isn't part of a token.
pub fn add_folded(sentence: Str, edit out: List<u8>) {
  claim (old out).is_prefix_of(out)

  folded = unicode.name_key(sentence)
  var at = 0
  for c in folded.chars {
    match c {
      '’' | '‘' | '´' | 'ʼ' | '′' | '\u{ff07}' => out.push('\'')
      '—' | '–' | '…' => out.push(',')
      _ if Int(c) < 0x80 or is_letter_or_digit(c) =>
        out.extend(folded.bytes[at..at + c.utf8_size()])
      else => out.push(' ')
    }

    at += c.utf8_size()
  }
}

// A token is a run of letters, digits and apostrophes, in text that has been folded. Some people
// type ` for an apostrophe, and it comes just before the letters.
pub inline fn is_in_token(byte: u8) -> Bool {
  ((byte -% '`') < 27) | ((byte -% '0') < 10) | (byte == '\'') | (byte >= 0x80)
}

// A token's code says what it means, and a keyword's is `first_keyword` plus its number in the
// batch.
pub const ignored: u32 = 0
const negation: u32 = 1         // This covers the keywords on both sides of it.
const onward_negation: u32 = 2  // This only covers those after it.
const conjunction: u32 = 3      // This starts a clause, as a pause does.
const relative: u32 = 4         // No negation reaches back past this.
const first_keyword: u32 = 5

pub data Token { code: u32, start: Size }

const stop_words = word_set("""
  a about after again all also am an and any are as at be because been before being both but by can
  could did do does doing during each even ever for from get gets got had has have having he her here
  hers him his how i if im in into is it its itself ive just me mine my myself of on only or our ours
  quite really she should so some such than that the their theirs them then there these they this
  those to too us very was we were what when where which while who why will with would you your yours
  """)

const negations = word_set("""
  not never hardly cannot cant dont doesnt didnt isnt wasnt arent werent wont wouldnt couldnt
  shouldnt hasnt havent hadnt aint mustnt neednt
  """)

pub fn code_of(token: [u8], edit batch: Batch) -> u32 {
  respelled = token.replace("`", "'")
  whole = respelled.trim_chars("'").utf8() else panic("a token has whole characters")
  (head, _) = whole.cut('\'')
  if whole.ends_with("n't") or whole.contains("n't'") or negations.has(head) { return negation }
  if head is "no" | "without" { return onward_negation }
  word = uncontracted(whole)
  if word is "and" | "but" | "because" { return conjunction }
  if word is "that" | "which" { return relative }
  if word.is_empty() or stop_words.has(word) { return ignored }
  first_keyword + batch.number(stem(word))
}

// "Lid's" is "lid" and "I'd've" is "I", but "O'Neill" stays whole.
fn uncontracted(word: Str) -> Str {
  from word

  var rest = word
  while rest.cut_last('\'') is (start, some("" | "s" | "d" | "ll" | "m" | "re" | "ve")) {
    rest = start
  }

  rest
}

// Adds a sentence to the batch as if it had no negation. "Never leaks" is then just "leak", and
// "No!" has no keyword.
pub inline fn add_stems(tokens: [Token], edit batch: Batch) {
  for token in tokens {
    if token.code >= first_keyword { batch.add(token.code - first_keyword) }
  }

  batch.end_sentence()
}

// Adds a sentence to the batch. Most have no negation, so their clauses don't matter.
pub inline fn add_keywords(text: [u8], tokens: [Token], edit negated: Negated, edit batch: Batch) {
  if tokens.any(token => token.code == negation or token.code == onward_negation) {
    add_clauses(text, tokens, edit negated, edit batch)
  } else {
    add_stems(tokens, edit batch)
  }
}

fn add_clauses(text: [u8], tokens: [Token], edit negated: Negated, edit batch: Batch) {
  var first = 0
  for at in 1..tokens.size {
    token = tokens[at]
    if token.code == conjunction or has_pause(text[tokens[at - 1].start..=token.start]) {
      add_clause(tokens[first..at], edit negated, edit batch)
      first = at
    }
  }

  add_clause(tokens[first..], edit negated, edit batch)
  batch.end_sentence()
}

const pauses = ascii_set(",;:.!?()")

// Takes the text from one token's first byte to another's, with both. A mark between two digits is
// part of a number.
fn has_pause(text: [u8]) -> Bool {
  for at in 1..text.size - 1 {
    if text[at] == '-' and is_dash(text[at - 1], text[at + 1..]) { return true }
    if pauses.has(text[at]) and not (text[at - 1].is_digit() and text[at + 1].is_digit()) {
      return true
    }
  }

  false
}

// Takes what's on either side of a hyphen. It's no dash in a word, in "-20", or where it waits for
// the rest of its word, as in "left- or right-handed" and "5- to 8-year-olds".
fn is_dash(before: u8, after: [u8]) -> Bool {
  if before == ' ' { return not after[0].is_digit() }
  if after.starts_with(" or ") or (before.is_digit() and after.starts_with(" to ")) { return false }
  after[0] is ' ' | '-'
}

// Returns how many negations cover each token. A clause's "no" and "without" count as one between
// them, and so do others that have no keyword in between.
fn negation_counts(clause: [Token]) -> List<Size> {
  var counts = List.filled(clause.size, Size(0)), last_relative = 0, is_repeat = false
  for at, token in clause {
    if token.code == relative { last_relative = at }
    if token.code >= first_keyword { is_repeat = false }
    if token.code == negation and not is_repeat {
      counts[last_relative] += 1
      is_repeat = true
    }
  }

  if clause.find_where(token => token.code == onward_negation) is some(at) { counts[at] += 1 }
  for at in 1..counts.size { counts[at] += counts[at - 1] }  // Each reaches the clause's end.
  counts
}

fn add_clause(clause: [Token], edit negated: Negated, edit batch: Batch) {
  counts = negation_counts(clause)
  most = counts[counts.size - 1]

  // A word that's covered in several places has the count of the last. Otherwise "It stays hot
  // without hot water" and its denial would both have "not hot".
  var last_counts = Map<u32, Size>()
  if most > 1 {
    for at, count in counts { last_counts[clause[at].code] = count }
  }

  var covers_keyword = false
  for at, count in counts {
    code = clause[at].code
    if code < first_keyword { continue }
    var word = code - first_keyword
    covers_keyword = count > 0
    if count > 0 {
      word = negated.number(word, last_counts.get(code) else count, edit batch)
    }

    batch.add(word)
  }

  // A negation that covers no keyword is one itself, as in "No, it leaks". No stem has a space.
  if most > 0 and not covers_keyword { batch.add(batch.number("{negation_name(most)} _")) }
}

// Remembers a batch's number for "not leak", by that of "leak" and a count of 1.
pub type Negated { numbers: Map<(u32, Size), u32> }

pub fn Negated.new() -> Negated { Negated { numbers: Map() } }

fn Negated.number(edit self, word: u32, times: Size, edit batch: Batch) -> u32 {
  @numbers.get_or_insert_by((word, times), () => {
    batch.number("{negation_name(times)} {batch.keyword(word)}")
  })
}

// Denying a clause covers each of its words once more, so that has to give other keywords.
fn negation_name(times: Size) -> Text {
  if times == 1 { "not" } else { "not×{times}" }
}
