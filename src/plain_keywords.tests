// The plain way to find a sentence's keywords, which the tests compare the program's with.
import unicode
import ./plain_sentences { is_letter_or_digit, word_set }

const stop_words = word_set("""
  a about after again all also am an and any are as at be because been before being both but by can
  could did do does doing during each even ever for from get gets got had has have having he her here
  hers him his how i if im in into is it its itself ive just me mine my myself of on only or our ours
  quite really she should so some such than that the their theirs them then there these they this
  those to too us very was we were what when where which while who why will with would you your yours
  """)

const negations = word_set("""
  no not never without hardly cannot cant dont doesnt didnt isnt wasnt arent werent wont wouldnt
  couldnt shouldnt hasnt havent hadnt aint mustnt neednt
  """)

// Returns the stem of each word, in order, apart from the commonest ones. A negation is joined to
// each keyword that it covers, so that "doesn't leak" isn't taken to agree with "leaks".
pub fn of(sentence: Str) -> List<Text> {
  clauses_of(sentence).flat_map(clause => keywords_of(clause))
}

// The same, but negations are left out like the commonest words.
pub fn stems(sentence: Str) -> List<Text> {
  clauses_of(sentence).flatten().filter(word => is_keyword(word)).map(word => stem(word))
}

fn clauses_of(sentence: Str) -> List<List<Text>> {
  var folded = ""
  for c in unicode.name_key(sentence).chars {
    folded.push_char(
      if "’‘´`ʼ′\u{ff07}".chars.has(c) {
        '\''
      } else if Int(c) < 0x80 or is_letter_or_digit(c) or "—–…".chars.has(c) {
        c
      } else {
        ' '
      }
    )
  }

  folded = without_marks_in_numbers(folded)
  folded = folded.replace("--", "—")
  for digit in 0..10 {
    folded = folded.replace(" -{digit}", " {digit}").replace("{digit}- to ", "{digit} to ")
  }

  folded = folded.replace(" -", "—").replace("- or ", " or ").replace("- ", "—")
  var found = List<List<Text>>()
  for part in unicode.split_where(folded, is_pause) {
    tokens = unicode.split_where(part, c => not is_letter_or_digit(c) and c != '\'')
    for clause in tokens.map(word_of).split_where(word => word is "and" | "but" | "because") {
      found.push(copy clause)
    }
  }

  found
}

fn is_pause(c: Char) -> Bool { ",;:.!?()—–…".chars.has(c) }

// The dot in "1.5" is no pause, so it becomes a space.
fn without_marks_in_numbers(text: Str) -> Text {
  chars = " {text} ".char_list()
  var kept = ""
  for at in 1..chars.size - 1 {
    is_in_number = chars[at - 1] is '0'..='9' and chars[at + 1] is '0'..='9'
    kept.push_char(if is_in_number and is_pause(chars[at]) { ' ' } else { chars[at] })
  }

  kept
}

// "lid's" is "lid", "I've" is "I", and "doesn't" and "shouldn't've" are "not".
fn word_of(token: Str) -> Text {
  whole = token.trim_chars("'")
  if "{whole}'".contains("n't'") { return "not" }
  parts = whole.split('\'').list()
  if negations.has(parts[0]) { return parts[0] }
  endings = ["", "s", "d", "ll", "m", "re", "ve"]
  parts[..=parts.find_last_where(part => not endings.has(part)) else 0].join("'")
}

fn is_keyword(word: Str) -> Bool {
  not (word.is_empty() or stop_words.has(word) or negations.has(word))
}

fn keywords_of(clause: [Text]) -> List<Text> {
  var found = List<Text>(), covers_keyword = false
  for at, word in clause {
    if not is_keyword(word) { continue }
    if times_covered(clause, at) == 0 {
      found.push(stem(word))
    } else {
      last =
        clause.find_last_where(other => is_keyword(other) and stem(other) == stem(word)) else at
      found.push("{negation_name(times_covered(clause, last))} {stem(word)}")
      covers_keyword = true
    }
  }

  if clause.any(word => negations.has(word)) and not covers_keyword {
    found.push("{negation_name(times_covered(clause, clause.size))} _")
  }

  found
}

fn negation_name(times: Int) -> Text {
  if times == 1 { "not" } else { "not×{times}" }
}

fn times_covered(clause: [Text], at: Int) -> Int {
  onward = clause[at..].split_where(word => word is "that" | "which")[0]
  between_keywords = clause[..at + onward.size].split_where(word => is_keyword(word))
  between_keywords.count(run => run.any(word => negations.has(word) and not is_onward(word)))
    + Int(clause[..at].any(word => is_onward(word)))
}

fn is_onward(word: Str) -> Bool { word is "no" | "without" }

const whole_words = word_set("""
  ace add app odd seed bled bred fled shed sled sped bling bring cling fling sling sting swing thing
  base browse case chinese cleanse corpse curse dense diverse dose erase false goose guise hose
  japanese lapse lease loose moose parse please praise prose pulse purse raise rose sparse tease
  tense worse brass hiss mass miss moss pass toss truss
  """)

// Gives the regular forms of a word one spelling, which needn't be a word itself.
fn stem(word: Str) -> Text {
  var base = "{word}"
  while not whole_words.has(base) and shortened(base) is some(shorter) { base = shorter }
  if base == "sautee" { return "saut" }
  for start in "l kni li wi lea loa scar dwar hoo thie".words() {
    if base.ends_with("{start}v") { return "{base.trim_suffix("v")}f" }
  }

  if base.size > 2 and base.ends_with("y") { "{base.trim_suffix("y")}i" } else { base }
}

// Takes one ending off, or undoes one change of spelling, if that leaves enough.
fn shortened(word: Str) -> Text? {
  if word.bytes is [first, 'y', 'i', 'n', 'g'] and not "aeiou".has(first) {
    return word.replace("ying", "i")
  }

  if word.ends_with("ee") or (word.ends_with("ess") and word.size > 4) { return none }
  if word.ends_with("eed") { return word.trim_suffix("d") }
  for ending in ["s", "e", "'", "ed", "ing"] {
    base = word.strip_suffix(ending) else continue
    if base.size < 2 { return none }
    return if ending.size > 1 and whole_words.has("{base}e") { "{base}e" } else { base }
  }

  match word.bytes.reversed()[..] {
    ['k', 'c', _, _, _, _, ..] => word.trim_suffix("k")
    ['a' | 'i' | 'o' | 'u', _, _] => none
    [last, before, _, ..] if last == before and last.is_letter() => word[..word.size - 1]
    else => none
  }
}
