// These tests reach the rules through the scanner.
import sim
import ./keywords { of, stems }

expect of("The lid's seal LEAKS, and it's 100% 'plastic'!")
  == ["lid", "seal", "leak", "100", "plastic"]

expect of("It is what it is.").is_empty()
expect of("The red ring, the bus") == ["red", "ring", "bu"]
expect of("CAFE\u{301}") == of("café")

test "the forms of a word share a stem" {
  forms = each(
    "leak leaks leaked leaking",
    "love loves loved loving",
    "chip chips chipped chipping",
    "battery batteries",
    "glass glasses",
    "fill fills filled",
    "speed speeds speeding",
    "quiz quizzes quizzed",
    "panic panics panicked panicking",
    "knife knives knifed",
    "ad ads",
    "yes yeses yessed",
    "OK OK'ed",
    "shelf shelves",
    "leaf leaves",
    "saute sautes sauteed sauteing",
  )
  expect Set.of(of(forms)).size == 1
}

// Spells a word's regular forms by the schoolbook's rules, in both ways where there are two.
fn forms_of(word: Str) -> List<Text> {
  [last, before, ..] = word.char_list().reversed() else panic("a word has two letters")
  start = word[..word.size - last.utf8_size()]
  (ends_in_vowel, follows_vowel) = ("aeioué".chars.has(last), "aeiouyé".chars.has(before))
  var forms: List<Text> = if last == 's' { [] } else { ["{word}s"] }
  if "sxzho".chars.has(last) { forms.push("{word}es") }
  if word.ends_with("ee") { return forms + ["{word}d", "{word}ing"] }
  if word.strip_suffix("ie") is some(head) and head.bytes.last() is not some('i' | 'y') {
    return forms + ["{word}d", "{head}ying"]
  }

  if last == 'e' and before == 'y' { return forms + ["{word}d", "{word}ing"] }
  if last == 'e' { return forms + ["{word}d", "{word}ing", "{start}ing"] }
  if last == 'y' and not follows_vowel { return forms + ["{start}ies", "{start}ied", "{word}ing"] }
  if follows_vowel
      and not ends_in_vowel
      and "bdglmnprst".chars.has(last)
      and not word.ends_with("es") {
    forms.extend(["{word}{last}ed", "{word}{last}ing"])
  }

  forms + ["{word}ed", "{word}ing"]
}

fn is_one_with_its_forms(word: Str) -> Bool {
  text = "{word} {forms_of(word).join(" ")}"
  of(text).size == 1 and stems(text).size == 1
}

test "a word is one keyword with all its regular forms" {
  words = """
    guarantee agree free use ice age sue dye eye die tie untie go up TV PC lens canvas gas bus
    focus bias menu ski shred embed bed need feed ring string café sauté PS5 747 try play echo box
    """
  for word in words.words() { expect is_one_with_its_forms(word) }
}

// The letters are those that endings and changes of spelling are made of, and a few others.
test "so is any word of up to five letters" {
  var words: List<Text> = ["z"]
  for _ in 0..4 {
    words = words.flat_map(word => "sedingyué5".chars.map(c => "{word}{c}"))

    // No keyword of two letters loses its last.
    for word in words.filter(each => each != "ze" and each != "zy") {
      expect is_one_with_its_forms(word)
    }
  }
}

test "words that only look like forms of one word stay apart" {
  words = """
    red ring bed wed wing sing king sled sling bred bring fled fling shed thing 10 100 AA AAA
    tea tease plea please pray praise fall false pull pulse ten tense wore worse chin Chinese
    bra brass stress string prince princess needle needless employ employee pure puree
    ad add ape app see seed die dye pic pick bloc block safe save hot hotel
    """
  expect of(words).size == words.words().count()
}

expect of("can us") == [] and of("cans canned").size == 1

const apostrophes = ["'", "’", "‘", "´", "`", "ʼ", "′", "\u{ff07}"]

test "a word with an apostrophe counts whole, however that's typed, less its endings" {
  (heads, tails) =
    (["O", "L", "d", "I", "a", "Ka", "rock'n"], ["Neill", "clock", "Oréal", "Shea", "mon", "Ver"])
  names = heads.flat_map(head => tails.map(tail => "{head}'{tail}"))
  ending = each("", "'", "s", "'s", "'d", "'ll", "'m", "'re", "'ve", "'d've", "'S", "'ed", "'ing")
  apostrophe = each(apostrophes)
  for name in names {
    expect of("{name}{ending}".replace("'", apostrophe)) == of(name)
  }

  // Each is one keyword, which no other name or part of one has.
  expect of(names.join(" ")).size == names.size
  expect not of(names.join(" ")).any(keyword => of((heads[..] + tails).join(" ")).has(keyword))
}

expect of("I'm sure they'd've said it's what we're on, and you'll agree") == of("sure said agree")

test "a negated word differs from the word" {
  sentence = each("It doesn't leak.", "It doesn’t leak.", "It has never ever leaked.", "No leaks!")
  expect of(sentence) == ["not leak"]
}

test "a negation ends with its clause" {
  expect of("No, it leaks.") == ["not _", "leak"]
  expect of("It shouldn't but it leaks.") == ["not _", "leak"]
}

test "a contraction negates, however its apostrophe is typed" {
  apostrophe = each(apostrophes[..] + [""])
  verbs = "ai are ca could did does do had has have is must need should was were wo would"
  for verb in verbs.words() { expect of("It {verb}n{apostrophe}t leak.") == ["not leak"] }
}

test "any pause ends a negation, but a hyphen inside a word doesn't" {
  pause = each(",", ";", ":", ".", "...", "…", "!", "?", "—", "–", "--", "- ", " -")
  expect of("No{each("", " ")}{pause}{each("", " ")}it leaks.") == ["not _", "leak"]
  expect of("A no-leak lid.") == ["not leak", "not lid"]
}

test "a negation reaches across a number in both directions, but not a pause beside one" {
  number = each("1.5", "$24.99", "1,000", "6:30", "5–6", "5-6", "1/2", "1,234.5.6")
  for sentence in ["It never holds {number} cups.", "The {number} cups never fit."] {
    expect of(sentence).all(keyword => keyword.starts_with("not "))
  }

  for pause in [", 2", ",or", " ,2", "...2"] {
    expect of("Not {number}{pause} cups.").last() == "cup"
  }
}

// In these, NOT is any negation that reaches back, NO is one that doesn't, and THAT is a word that
// stops it.
table Clause      | words: Str                            | keywords: Str {
  empty           | "it is"                               | ""
  affirmed        | "the lid THAT leaks"                  | "lid,leak"
  denied          | "the red lid NOT keeps it hot"        | "not red,not lid,not keep,not hot"
  denied_last     | "the lid leaks NOT"                   | "not lid,not leak"
  denied_twice    | "the lid NOT NOT leaks"               | "not lid,not leak"
  denied_onward   | "the seal NOT stays THAT clean"       | "not seal,not stai,not clean"
  qualified       | "a lid THAT the café NOT sells"       | "lid,not café,not sel"
  qualified_twice | "a lid THAT fits a cup THAT NOT tips" | "lid,fit,cup,not tip"
  lacking         | "keeps hot NO leaks THAT drip"        | "keep,hot,not leak,not drip"
  lacking_denied  | "a mug NO a lid NOT sells"            | "not mug,not×2 lid,not×2 sel"
  lacking_twice   | "NO leaks NO drips"                   | "not leak,not drip"
  denied_apart    | "it NOT leaks if NOT shut"            | "not×2 leak,not×2 shut"
  both_ways       | "hot tea THAT is NOT hot"             | "hot,tea,not hot"
  bare            | "it is NOT"                           | "not _"
  bare_qualified  | "a lid THAT is NOT"                   | "lid,not _"
  bare_lacking    | "a lid NO"                            | "lid,not _"
  bare_denied     | "it is NOT NO it"                     | "not×2 _"
  bare_second     | "a lid NOT leaks THAT is NOT"         | "not lid,not leak"
}

const clause_breaks = [" and ", " BUT ", " because ", ", ", ";", ": ", " (", ") ", " - ", "—", "… "]

fn any_wording(clause: Clause) -> Text {
  clause.words.words()
    .map(word => match word {
      "NOT" => sim.one_of(["not", "never", "hardly", "cannot", "won't", "doesn’t", "isnt"])
      "NO" => sim.one_of(["no", "Without"])
      "THAT" => sim.one_of(["that", "that's", "which"])
      else => word
    })
    .join(" ")
}

test "a negation covers just what it should, among any other clauses" (clauses: List<Clause>) {
  sentence = clauses.map(clause => any_wording(clause) + sim.one_of(clause_breaks)).join("")
  expected = clauses.flat_map(clause => clause.keywords.split(',').filter(word => word != ""))
  expect of(sentence) == Set.of(expected.map(word => "{word}")).keys()
}

test "no word has a keyword that a negation makes" (clause: Clause) {
  sentence = any_wording(clause)
  for made in of(sentence).filter(keyword => not stems(sentence).has(keyword)) {
    expect not stems("{made} {made}e {forms_of(made).join(" ")}").has(made)
  }
}
