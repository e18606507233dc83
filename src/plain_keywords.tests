// The plain way to find a sentence's keywords, which the tests compare the program's with.
import unicode
import ./plain_sentences { is_letter_or_digit, word_set }

const stop_words = word_set("""
  a about after again all also am an and any are as at be because been before being both but by can
  could did do does doing during each even ever for from get gets got had has have having he her here
  hers him his how i if im in into is it its itself ive just me mine my myself of on only or our ours
  quite really she should so some such than that the their theirs them then there these they this
  those to too us very was we were what when where which while who why will with would you your yours
  """)

const negations = word_set("""
  no not never without hardly cannot cant dont doesnt didnt isnt wasnt arent werent wont wouldnt
  couldnt shouldnt hasnt havent hadnt aint mustnt neednt
  """)

// Returns the stem of each word, in order, apart from the commonest ones. A negation is joined to
// the next keyword of its clause, so that "doesn't leak" isn't taken to agree with "leaks".
pub fn of(sentence: Str) -> List<Text> {
  var folded = ""
  for c in unicode.name_key(sentence).chars {
    folded.push_char(
      if "’‘´`ʼ′".chars.has(c) {
        '\''
      } else if Int(c) < 0x80 or is_letter_or_digit(c) or "—–…".chars.has(c) {
        c
      } else {
        ' '
      }
    )
  }

  for dash in ["--", " -", "- "] { folded = folded.replace(dash, "—") }
  var found = List<Text>()
  for clause in unicode.split_where(folded, c => ",;:.!?()—–…".chars.has(c)) {
    var is_negated = false
    for token in unicode.split_where(clause, c => not is_letter_or_digit(c) and c != '\'') {
      whole = token.trim_chars("'")
      (word, _) = whole.cut('\'')  // "lid's" is "lid", and "I've" is "I".
      if whole.ends_with("n't") or negations.has(word) {
        is_negated = true
      } else if word == "but" and is_negated {
        found.push("not")
        is_negated = false
      } else if not word.is_empty() and not stop_words.has(word) {
        found.push(if is_negated { "not {stem(word)}" } else { stem(word) })
        is_negated = false
      }
    }

    if is_negated { found.push("not") }
  }

  found
}

// Gives the regular forms of a word one spelling, which needn't be a word itself.
fn stem(word: Str) -> Text {
  if not word.bytes.all(byte => byte.is_letter()) { return word }
  var base = word
  if not base.ends_with("ss") and not base.ends_with("us") { base = without_ending(base, "s") }
  if not base.ends_with("eed") { base = without_ending(base, "ed") }
  base = without_ending(without_ending(base, "ing"), "e")
  if base.size > 3 and base[base.size - 1] == base[base.size - 2] { base = base[..base.size - 1] }
  if base.strip_suffix("y") is some(start) { "{start}i" } else { base }
}

// A word that would be left with under three letters, such as "red" or "ring", keeps its ending.
fn without_ending(word: Str, ending: Str) -> Str {
  from word

  if word.strip_suffix(ending) is some(base) and base.size >= 3 { base } else { word }
}
