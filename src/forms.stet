// Gives a word and its regular forms one spelling, which needn't be a word itself.
//
// Spelling can't tell "lens" from a plural, or "shred" from a past tense. So endings come off until
// none is left, which takes "lenses" and "lens" to the same place.
import ./prose { word_set }

// Takes a word in lower case.
pub fn stem(word: Str) -> Text {
  var base = word
  while not is_whole(base) {
    ending = ending_of(base) else break
    base = base[..base.size - ending.size]
    if ending == "ing" and base.bytes is [first, 'y'] and not is_vowel(first) {
      return "{base[..1]}i"  // "Dying" is from "die", and not from "dye".
    }

    if ending is "ed" | "ing" and base.size < longest_whole_word and is_whole("{base}e") {
      return "{base}e"
    }
  }

  respelled(base)
}

// Returns what an ending or a change of spelling may have added. At least two bytes are left, so
// "go", "red" and "ring" have none.
fn ending_of(word: Str) -> Str? {
  from word

  if word.size <= 2 { return none }

  // "Employee" isn't a form of "employ".
  if word.ends_with("ee") { return none }

  // Nor is "princess" one of "prince". But the "yess" that's left of "yessed" has to reach "yes".
  if word.size > 4 and word.ends_with("ess") { return none }

  last = word[word.size - 1]
  is_doubled = last == word[word.size - 2] and last.is_letter()
  size = if word.ends_with("eed") {
    1  // "Agreed" only adds a "d" to "agree".
  } else if last is 's' | 'e' | '\'' {
    1  // "Love" has to meet what's left of "loving", and there's an apostrophe in "OK'ed".
  } else if word.size > 3 and word.ends_with("ed") {
    2
  } else if word.size > 4 and word.ends_with("ing") {
    3
  } else if is_doubled and (word.size > 3 or not is_vowel(last)) {
    1  // "Chipped" and "upped" double a letter, but "AAA" isn't "AA".
  } else if word.size > 5 and word.ends_with("ck") {
    1  // "Panicked" adds a "k" to "panic", but "pick" isn't "pic", and "block" isn't "bloc".
  } else {
    return none
  }

  word[word.size - size..]
}

fn is_vowel(byte: u8) -> Bool { byte is 'a' | 'e' | 'i' | 'o' | 'u' }

// Undoes the changes in "batteries", "knives" and "sauteed".
fn respelled(base: Str) -> Text {
  if base.size > 2 and base.strip_suffix("y") is some(start) { return "{start}i" }
  if from_f.any(end => base.ends_with(end)) { return "{base[..base.size - 1]}f" }
  if base == "sautee" { "saut" } else { base }
}

const from_f = ["lv", "kniv", "liv", "wiv", "leav", "loav", "scarv", "dwarv", "hoov", "thiev"]

// These only look like forms of shorter words, as "tease" does of "tea". One that's missing here is
// joined to that word, but its own forms are still found.
const whole_words = word_set("""
  ace add app odd seed bled bred fled shed sled sped bling bring cling fling sling sting swing thing
  base browse case chinese cleanse corpse curse dense diverse dose erase false goose guise hose
  japanese lapse lease loose moose parse please praise prose pulse purse raise rose sparse tease
  tense worse brass hiss mass miss moss pass toss truss
  """)

const longest_whole_word = whole_words.map(word => word.size).max() else 0

fn is_whole(word: Str) -> Bool { word.size <= longest_whole_word and whole_words.has(word) }
